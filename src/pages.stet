// What the scanner says about each side of a sheet.
import ./forms { PageNumber }
import ./names { Name }
import ./wholeness

pub const max_run_pages = 4_000

// A page's place in its run, in the order that it went through the scanner.
pub type Position = Int where 1 <= it <= max_run_pages

pub type SheetCount = Int where 1 <= it <= 3_999

// What a cover sheet says of the document after it.
pub data Cover { name: Name, count: SheetCount }

pub type Label =
  | printed(form: Name, number: PageNumber)
  | unlabeled  // It has content but no form name and page number, as a pay stub does.
  | blank
  | separator
  | cover(Cover)

// The label as the protocol writes it.
pub fn Label.word(self) -> Text {
  match self {
    :printed(form, number) => "{form}:{number}"
    :unlabeled => "unlabeled"
    :blank => "blank"
    :separator => "separator"
    :cover(cover) => "cover={cover.name}:{cover.count}"
  }
}

// Whether there's something on the page for an analyst to read.
pub fn Label.is_content(self) -> Bool { self is :printed(_, _) | :unlabeled }

pub fn Label.is_cover(self) -> Bool { self is :cover(_) }

// A divider is what ends a document: a plain separator, or a cover.
pub fn Label.is_divider(self) -> Bool { self is :separator | :cover(_) }

// A page that has arrived whole. Its run and position say where its image is stored.
pub data Page { run: Name, position: Position, label: Label }

pub type Side = front | back

// What's known of one sheet of paper.
pub type Sides =
  | both(front: Page, back: Page)
  | single(front: Page)  // Its back has nothing on it.
  | lone_front(Page)     // Nothing says which back is its own.
  | lone_back(Page)

// How much paper this is, in half sheets: one for each front, and one for each back.
pub spec fn half_sheets(sheets: [Sides]) -> Int {
  sheets.count(sides => sides is not :lone_back(_))
    + sheets.count(sides => sides is not :lone_front(_))
}

// The sides that were scanned, front first.
pub fn Sides.pages(self) -> List<Page> {
  match self {
    :both(front, back) => [front, back]
    :single(page) | :lone_front(page) | :lone_back(page) => [page]
  }
}

// The sheet as the protocol writes it.
pub fn Sides.word(self) -> Text {
  match self {
    :both(front, back) => "{front.label.word()}/{back.label.word()}"
    :single(front) => front.label.word()
    :lone_front(front) => "{front.label.word()}/?"
    :lone_back(back) => "?/{back.label.word()}"
  }
}

pub fn Sides.is_unpaired(self) -> Bool { self is :lone_front(_) | :lone_back(_) }

pub fn Sides.is_divider(self) -> Bool { @pages().any(page => page.label.is_divider()) }

// A sheet is a cover only if both of its sides have the same cover label.
pub fn Sides.cover(self) -> Cover? {
  :both(front, back) = self else return none
  if front.label is :cover(cover) and back.label == front.label { cover } else { none }
}

// The form and page number of each side that has them.
pub fn Sides.printed(self) -> List<(Name, PageNumber)> {
  claim every page: (Name, PageNumber) {
    result.count_of(page) == wholeness.copies_on(self, page.0, page.1)
  }

  claim match result.first() {
    some((form, _)) => wholeness.form_on(self) == form[..]
    none => wholeness.form_on(self) is none
  }

  @pages()
    .filter_map(page => if page.label is :printed(form, number) { (form, number) } else { none })
}

// The paper that the model branch scans, and what an analyst should get from it. Each page's
// position is that of its paper sheet, so a test can tell where any page came from.
import ./forms { PageNumber, Requirement }
import ./names { Name }
import ./pages { Cover, Label, Page, Position, SheetCount, Side }

// ## Printing an application

pub type Printing =
  | two_pages
  | one_page
  | annotated  // One page, with a note on its back.
  | handwritten
  | pay_stub
  | separator
  | two_sided_separator

pub fn Printing.is_separator(self) -> Bool { self is :separator | :two_sided_separator }

pub data Paper { front: Page, back: Page }

pub fn Paper.page(self, side: Side) -> Page {
  if side is :front { @front } else { @back }
}

pub fn pages_on(papers: [Paper]) -> List<Page> {
  papers.flat_map(paper => [paper.front, paper.back])
}

pub data Application { required: List<Requirement> = [], papers: List<Paper> = [] }

pub fn Application.requires_any(self, pages: [Page]) -> Bool {
  pages.any(page => page.label is :printed(form, _) and @required.any(one => one.form == form))
}

pub fn print_application(printings: [Printing]) -> Application {
  var application = Application {}, printed = 0
  for at, printing in printings {
    form = Name("form-{application.required.size}")
    next = Label.printed(form, PageNumber(printed + 1))
    (front, back): (Label, Label) = match printing {
      :two_pages => (next, :printed(form, PageNumber(printed + 2)))
      :one_page => (next, :blank)
      :annotated => (next, :unlabeled)
      :handwritten => (:unlabeled, :unlabeled)
      :pay_stub => (:unlabeled, :blank)
      :separator => (:separator, :blank)
      :two_sided_separator => (:separator, :separator)
    }

    position = Position(at + 1)
    application.papers.push(Paper {
      front: Page { run: "f", position, label: front },
      back: Page { run: "b", position, label: back },
    })

    printed += [front, back].count(label => label is :printed(_, _))
    if printed > 0 and (printing.is_separator() or at == printings.size - 1) {
      application.required.push(Requirement { form, page_count: PageNumber(printed) })
      printed = 0
    }
  }

  application
}

// Each document has a separator ahead of it, and none inside. The first is a required form.
pub fn separated_application(drawn: [List<Printing>]) -> Application {
  bodies = drawn.first_items(4).map(body => body.filter(each => not each.is_separator()))
  printings = ([[Printing.one_page]] + bodies)
    .filter(body => not body.is_empty())
    .flat_map(body => [Printing.two_sided_separator] + body.first_items(5))
  print_application(printings)
}

pub fn covered_application(drawn: [List<Printing>]) -> Application {
  separated_application(drawn).with_covers()
}

// ## Variations

// Each two-sided separator that has a document after it becomes a cover with the right count.
pub fn Application.with_covers(self) -> Application {
  var papers = copy @papers
  for at, paper in @papers {
    rest = @papers[at + 1..]
    count = rest.find_where(later => later.front.label is :separator) else rest.size
    if paper.back.label is :separator and count > 0 {
      label = Label.cover(Cover { name: Name("cover-{at}"), count: SheetCount(count) })
      papers[at].front.label = label
      papers[at].back.label = label
    }
  }

  Application { required: @required, papers }
}

pub fn Application.with_and_without_covers(self) -> List<Application> {
  covered = @with_covers()
  if covered == self { [covered] } else { [self, covered] }
}

// Drops requirements: of each that many forms, only the first stays required. The paper is the
// same.
pub fn Application.requiring_one_form_in(self, count: Size) -> Application {
  Application { required: @required.chunks(count).map(group => group[0]), papers: @papers }
}

// Gives one name to all the forms that aren't required, as monthly statements have.
pub fn Application.with_statements(self) -> Application {
  papers = @papers.map(paper => Paper {
    front: as_statement(paper.front, @required),
    back: as_statement(paper.back, @required),
  })

  Application { required: @required, papers }
}

fn as_statement(page: Page, required: [Requirement]) -> Page {
  :printed(form, number) = page.label else return page
  if forms.is_required(required, form) { return page }
  Page { ..page, label: :printed("statement", number) }
}

// Turns over the chosen sheets, apart from dividers and the sheets of required forms.
pub fn Application.upside_down(self, chosen: [Bool]) -> Application {
  var papers = copy @papers
  for at, paper in @papers {
    is_chosen = chosen.get(at) else false
    if is_chosen and not (paper.front.label.is_divider() or @requires_any([paper.front])) {
      papers[at].front.label = paper.back.label
      papers[at].back.label = paper.front.label
    }
  }

  Application { required: @required, papers }
}

// ## What should be released

// What an analyst should get: all that's between each two dividers, with the required forms
// first.
pub fn documents_in(application: Application) -> List<List<Page>> {
  application.papers
    .split_where(paper => paper.front.label.is_divider())
    .map(between => pages_on(between).filter(page => page.label is not :blank))
    .filter(pages => not pages.is_empty())
    .sorted_by(pages => not application.requires_any(pages))
}

// What the scanner says about each side of a sheet.
import ./forms { PageNumber }
import ./names { Name }

pub const max_run_pages = 4_000

// A page's place in its run, in the order that it went through the scanner.
pub type Position = Int where 1 <= it <= max_run_pages

pub type Label =
  | printed(form: Name, number: PageNumber)
  | unlabeled  // It has content but no form name and page number, as a pay stub does.
  | blank
  | separator

// The label as the protocol writes it.
pub fn Label.word(self) -> Text {
  match self {
    :printed(form, number) => "{form}:{number}"
    :unlabeled => "unlabeled"
    :blank => "blank"
    :separator => "separator"
  }
}

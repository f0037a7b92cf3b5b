// The notation for paper that all the tests use. It's the protocol's own, with two short forms: `u`
// is the label "unlabeled", and "[x:2]" is a cover, which has "cover=x:2" on both sides.
//
// - A run is its labels in the order that they were scanned, such as "a:1 a:3 u". So a run of backs
//   has the last sheet's back first.
// - A sheet is written as `SHEETS` lists it. "a:1/blank" has a blank back, "a:1/?" is an unpaired
//   front, and "a:1" is a front that was kept with no back. Paper that's still to be scanned has
//   both of its sides.
import ./forms { Checklist }
import ./names { Name }
import ./pages { Page, Position, Sides }
import ./protocol
import ./stacks { Stack }

pub type ScanKind = duplex | flipped

// The run or the sheets as the protocol writes them.
pub fn in_full(paper: Str) -> Text {
  paper.words()
    .map(word => match word.strip_prefix("[")?.strip_suffix("]") {
      some(cover) => "cover={cover}/cover={cover}"
      none => word.split('/').map(label => if label == "u" { "unlabeled" } else { label }).join("/")
    })
    .join(" ")
}

pub fn run_of(run: Name, labels: Str) -> List<Page> {
  var found = List<Page>()
  for word in in_full(labels).words() {
    label = protocol.parse_label(word) catch _ { panic("a test has a bad label") }
    found.push(Page { run, position: Position(found.size + 1), label })
  }

  found
}

pub fn sheets_of(text: Str) -> List<Sides> {
  in_full(text).words().map(word => match word.cut('/') {
    (front, none) => Sides.single(run_of("f", front)[0])
    (front, some("?")) => :lone_front(run_of("f", front)[0])
    ("?", some(back)) => :lone_back(run_of("b", back)[0])
    (front, some(back)) => :both(run_of("f", front)[0], run_of("b", back)[0])
  })
}

// The labels that a scanner would read from this paper, with each front and then its back.
pub fn labels_of(paper: Str) -> List<Text> {
  in_full(paper).words().list().flat_map(sheet => {
    (front, some(back)) = sheet.cut('/') else panic("a test's paper has a sheet with no back")
    [Text(front), Text(back)]
  })
}

pub fn write_run(pages: [Page]) -> Text {
  pages.map(page => page.label.word()).join(" ").replace("unlabeled", "u")
}

pub fn write_sheets(sheets: [Sides]) -> Text {
  sheets
    .map(sides => match sides.cover() {
      some(cover) => "[{cover.name}:{cover.count}]"
      none => sides.word().replace("unlabeled", "u")
    })
    .join(" ")
}

// Its sheets are numbered from 1.
pub fn stack_of(text: Str) -> Stack {
  var stack = Stack.new()
  _ = stack.fit(:end, sheets_of(text)) catch _ { panic("a test has too many sheets") }
  stack
}

// As in "app:4 w2:1".
pub fn checklist_of(text: Str) -> Checklist {
  protocol.parse_checklist(text.words().list()) catch _ { panic("a test has a bad checklist") }
}

// A short notation for tests. A run is its pages' labels, such as "app:1 app:3 separator", and a
// sheet is written as `Sides.word` writes it, or as "[stubs:2]" if it's a cover.
import ./forms { Checklist }
import ./names { Name }
import ./pages { Page, Position, Sides }
import ./protocol
import ./stacks { Stack }

pub fn run_of(run: Name, labels: Str) -> List<Page> {
  var found = List<Page>()
  for word in labels.words() {
    label = protocol.parse_label(word) catch _ { panic("a test has a bad label") }
    found.push(Page { run, position: Position(found.size + 1), label })
  }

  found
}

// The sheet as `Sides.word` writes it.
pub fn in_full(sheet: Str) -> Text {
  cover = sheet.strip_prefix("[")?.strip_suffix("]") else return sheet
  "cover={cover}/cover={cover}"
}

pub fn sheets_of(text: Str) -> List<Sides> {
  text.words().map(word => match in_full(word).cut('/') {
    (front, none) => Sides.single(run_of("f", front)[0])
    (front, some("?")) => :lone_front(run_of("f", front)[0])
    ("?", some(back)) => :lone_back(run_of("b", back)[0])
    (front, some(back)) => :both(run_of("f", front)[0], run_of("b", back)[0])
  })
}

// Its sheets are numbered from 1.
pub fn stack_of(text: Str) -> Stack {
  var stack = Stack.new()
  _ = stack.fit(:end, sheets_of(text)) catch _ { panic("a test has too many sheets") }
  stack
}

// As in "app:4 w2:1".
pub fn checklist_of(text: Str) -> Checklist {
  protocol.parse_checklist(text.words().list()) catch _ { panic("a test has a bad checklist") }
}

// A short notation for tests. A run is its pages' labels, such as "app:1 app:3 separator". A sheet
// is "front/back", with "?" for a side that isn't known, or just "front" if its back is empty.
import ./names { Name }
import ./pages { Page, Position, Sides }
import ./protocol

pub fn run_of(run: Name, labels: Str) -> List<Page> {
  var found = List<Page>()
  for word in labels.words() {
    label = protocol.parse_label(word) catch _ { panic("a test has a bad label") }
    found.push(Page { run, position: Position(found.size + 1), label })
  }

  found
}

pub fn notation(sides: Sides) -> Text {
  match sides {
    :both(front, back) => "{front.label.word()}/{back.label.word()}"
    :single(front) => front.label.word()
    :lone_front(front) => "{front.label.word()}/?"
    :lone_back(back) => "?/{back.label.word()}"
  }
}

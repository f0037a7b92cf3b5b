import ./pairing
import ./samples { run_of, sheets_of, stack_of }

fn after_fit(place: Place, scanned: Str) -> Text {
  var stack = stack_of("a:1 a:2 a:3")
  _ = stack.fit(place, sheets_of(scanned))
  stack.sheets.map(sheet => "{sheet.number}={sheet.sides.word()}").join(" ")
}

test "new sheets go where they're told to, and get new numbers" {
  expect after_fit(:end, "b:1") == "1=a:1 2=a:2 3=a:3 4=b:1"
  expect after_fit(:before(1), "b:1") == "4=b:1 1=a:1 2=a:2 3=a:3"
  expect after_fit(:after(1), "b:1 b:2") == "1=a:1 4=b:1 5=b:2 2=a:2 3=a:3"
  expect after_fit(:replace([2]), "b:1 b:2") == "1=a:1 4=b:1 5=b:2 3=a:3"
  expect after_fit(:replace([2, 3]), "b:1") == "1=a:1 4=b:1"
  expect after_fit(:replace([1]), "") == "2=a:2 3=a:3"
}

test "the named sheets have to exist and be next to each other, in order" {
  expect after_fit(:after(4), "b:1") fails :stale
  expect after_fit(:replace([3, 4]), "b:1") fails :stale
  (first, second) = each((1, 3), (2, 1), (2, 2), (3, 3))
  expect after_fit(:replace([first, second]), "b:1") fails :apart
}

test "a replaced sheet's number isn't used again" {
  var stack = stack_of("a:1 a:2")
  expect stack.fit(:replace([2]), []) == []
  expect stack.fit(:end, sheets_of("a:2")) == [3]
  expect stack.fit(:replace([2]), []) fails :stale
}

test "a full stack takes replacements but no more sheets" {
  var stack = stack_of("blank ".repeat(max_sheets))
  expect stack.fit(:end, sheets_of("a:1")) fails :full
  expect stack.fit(:replace([1]), sheets_of("a:1")) == [max_sheets + 1]
}

test "a long one-sided scan that's short of one back is fitted" {
  fronts = run_of("f", "u ".repeat(2_001))
  backs = run_of("b", "blank ".repeat(2_000))
  var stack = Stack.new()
  expect stack.fit(:end, pairing.pair_flipped(samples.checklist_of("a:1"), fronts, backs)).size
    == 4_001
}

test "an unpaired side takes half the room of a sheet" {
  side = each("a:1/?", "?/blank")
  var stack = stack_of("{side} ".repeat(7_997) + each("a:1", "a:1/a:2"))
  expect stack.fit(:end, sheets_of("a:1")) fails :full
  expect stack.fit(:end, sheets_of(side)) == [7_999]
  expect stack.fit(:end, sheets_of(side)) fails :full
  expect stack.fit(:replace([1]), sheets_of("a:1")) fails :full
  expect stack.fit(:replace([1, 2]), sheets_of("a:1")) == [8_000]
}

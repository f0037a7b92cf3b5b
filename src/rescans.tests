import ./samples { checklist_of, stack_of }

fn asked(required: Str, stack: Str) -> Text {
  needed(checklist_of(required), stack_of(stack).sheets).map(rescan => rescan.line()).join("; ")
}

test "nothing is asked of a whole packet, even if it's shuffled or has extras" {
  expect asked("a:3 b:1", "a:1/a:2 a:3/blank separator/separator b:1") == ""
  expect asked("a:4", "separator a:4/a:3 unlabeled blank a:1/a:2 separator") == ""
  expect asked("a:2", "a:1 separator c:7 c:7 separator unlabeled separator a:2") == ""
}

test "sheets that stuck together are found by their two sides" {
  expect asked("a:8", "a:1/a:2 a:3/a:6 a:7/a:8") == "replace:2 stuck a:4-5"
  expect asked("a:2 b:2", "a:1/a:2 separator/b:2") == "replace:2 stuck b:1-1"
  expect asked("a:2 b:2", "a:1/b:2") == "replace:1 stuck a:2-2 b:1-1"
  expect asked("a:1", "a:1 separator/unlabeled") == "replace:2 stuck"
}

test "a stretch of unpaired sides is one rescan" {
  expect asked("a:6", "a:1/a:2 a:3/? a:5/a:6") == "replace:2 unpaired a:4-4"
  expect asked("a:3", "a:1/a:2 separator/? ?/blank ?/blank") == "replace:2,3,4 unpaired a:3-3"
  expect asked("a:2", "unlabeled/? a:1/a:2 ?/blank") == "replace:1 unpaired; replace:3 unpaired"
}

test "whole sheets that were left out are inserted, and their neighbors aren't rescanned" {
  expect asked("a:10", "a:3/a:4 a:7/a:8")
    == "before:1 missing a:1-2; after:1 missing a:5-6; after:2 missing a:9-10"
  expect asked("a:2 b:3", "a:1/a:2") == "end missing b:1-3"
  expect asked("a:1", "") == "end missing a:1-1"
}

test "a side that could have stuck to missing pages, or be one of them, is rescanned" {
  expect asked("a:4", "a:1 a:4/a:3") == "replace:1,2 missing a:2-2"
  expect asked("a:5", "a:1/a:2 a:3/blank") == "replace:2 missing a:4-5"
  expect asked("a:4", "a:1 a:2 a:4") == "replace:2 missing a:3-3"
  expect asked("a:2", "unlabeled/a:2") == "replace:1 missing a:1-1"
  expect asked("a:6", "a:1/a:2 unlabeled/unlabeled a:5/a:6") == "replace:2 missing a:3-4"
  expect asked("a:2", "unlabeled separator unlabeled a:2") == "replace:3 missing a:1-1"
}

test "the document after one that's missing its last pages isn't asked for" {
  expect asked("a:4", "a:1/a:2 separator/blank unlabeled/blank") == "after:1 missing a:3-4"
}

test "a form that wasn't seen is asked for once the sheets that could hide it are sorted out" {
  expect asked("a:2 b:1", "a:1/a:2 separator ?/blank") == "replace:3 unpaired"
}

test "every copy of a repeated page is asked for, and so is a page past its form's end" {
  expect asked("a:4", "a:1/a:2 a:3/a:4 a:3/a:4") == "replace:2,3 duplicate"
  expect asked("a:3", "a:3 a:2 a:3") == "replace:1 duplicate a:1-1; replace:3 duplicate"
  expect asked("a:2", "a:1 a:2 a:3") == "replace:3 unexpected"
}

test "two forms need a separator between them" {
  expect asked("a:1 b:1", "a:1 b:1") == "before:2 separator"
  expect asked("a:1 b:1", "a:1 unlabeled b:1") == "replace:2 separator"
  expect asked("a:2 b:4", "a:1/a:2 b:3/b:4") == "before:2 separator; before:2 missing b:1-2"
}

// ## Sheets that are fed again

test "a repeat keeps its other faults, and the other copies of its pages" {
  expect asked("a:4", "a:1/a:4 unlabeled a:1/a:4 unlabeled") == "replace:1,2,3,4 stuck a:2-3"
  expect asked("a:1", "a:1 a:2 separator a:1 a:2 separator") == "replace:1,2,3,4,5,6 unexpected"
  expect asked("a:1 b:1", "a:1 unlabeled b:1 a:1 unlabeled b:1") == "replace:1,2,3,4,5,6 duplicate"
  expect asked("a:1", "a:1 a:1 separator a:1") == "replace:1,2 duplicate; replace:4 duplicate"
}

test "a repeat needs a page within its required form, and the same labels on both sides" {
  expect asked("a:1", "a:1 a:2 unlabeled a:2 unlabeled")
    == "replace:2 unexpected; replace:4 unexpected"
  back = each("unlabeled/unlabeled", "unlabeled/blank", "blank/unlabeled")
  expect asked("a:1", "a:1 unlabeled a:1 {back}") == "replace:1 duplicate; replace:3 duplicate"
}

// Whether the sheet is in a stretch with a required page that's listed twice in a row.
fn is_in_repeat(at: Int, words: [Str], has_required_page: fn(Str) -> Bool) -> Bool {
  for from in 0..=at {
    for length in 1..=(words.size - from) / 2 {
      stretch = words[from..from + length]
      if at < from + 2 * length
          and stretch == words[from + length..from + 2 * length]
          and stretch.any(word => has_required_page(word)) {
        return true
      }
    }
  }

  false
}

// The numbers of the sheets that the list replaces.
fn named_by(list: [Rescan]) -> List<Int> {
  list.flat_map(rescan => if rescan.place is :replace(numbers) { copy numbers } else { [] })
}

// Every stack of up to that many of these sheets.
fn stacks_from(sheets: [Str], max_size: Int) -> List<Text> {
  var all: List<Text> = [""]
  for _ in 0..max_size {
    all = [Text("")] + all.flat_map(stack => sheets.map(sheet => "{stack} {sheet}"))
  }

  all
}

test "the duplicates are the copies of required pages, and the stretches that repeat with one" {
  form = "a:1/a:2"
  for stack in stacks_from([form, "unlabeled", "separator"], 8) {
    words = stack.words().list()
    expected = List.filled_by(words.size, at => at).filter(at => {
      (words[at] == form and words.count(word => word == form) > 1)
        or is_in_repeat(at, words, word => word == form)
    })

    list = needed(checklist_of("a:2"), stack_of(stack).sheets)
    expect (stack, named_by(list)) == (stack, expected.map(at => at + 1))
  }
}

// ## Only where something is wrong

// Sheets of the required forms `a:4` and `b:1`, and of one that isn't required.
const odd_sheets: List<Text> = """
  a:1/a:2 a:3/a:4 a:4/a:3 a:1/a:4 a:2/blank a:3 unlabeled/a:2 a:5 a:1/? ?/blank
  b:1/blank s:1/s:2 unlabeled/blank blank separator/unlabeled separator/blank
  """.words()
  .map(word => "{word}")

fn drawn_sheets(picks: [u8]) -> List<Text> {
  picks.map(pick => odd_sheets[Int(pick) % odd_sheets.size])
}

test "whatever is wrong with one document, the good ones around it aren't asked for" (
  picks: List<u8>,
) {
  good = ["unlabeled blank", "unlabeled/unlabeled t:1 t:3 unlabeled"]
  (before, after) =
    each((good[0], "unlabeled c:1/c:2"), ("c:1/c:2 unlabeled", good[1]), (good[1], "c:2 c:1"))
  bad = drawn_sheets(picks.first_items(6)).filter(word => not word.contains("separator"))
  stack = stack_of("{before} separator {bad.join(" ")} separator {after}")
  first = before.words().count() + 2
  for number in named_by(needed(checklist_of("a:4 b:1 c:2"), stack.sheets)) {
    expect first <= number < first + bad.size
  }
}

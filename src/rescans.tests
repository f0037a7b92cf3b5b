import ./names { Name }
import ./samples { checklist_of, stack_of }

fn asked(required: Str, stack: Str) -> Text {
  needed(checklist_of(required), stack_of(stack).sheets).map(rescan => rescan.line()).join("; ")
}

test "nothing is asked of a whole packet, even if it's shuffled or has extras" {
  expect asked("a:3 b:1", "a:1/a:2 a:3/blank separator/separator b:1") == ""
  expect asked("a:4", "separator a:4/a:3 u blank a:1/a:2 separator") == ""
  expect asked("a:2", "a:1 separator c:7 c:7 separator u separator a:2") == ""
}

test "sheets that stuck together are found by their two sides" {
  expect asked("a:8", "a:1/a:2 a:3/a:6 a:7/a:8") == "replace:2 stuck a:4-5"
  expect asked("a:2 b:2", "a:1/a:2 separator/b:2") == "replace:2 stuck b:1-1"
  expect asked("a:2 b:2", "a:1/b:2") == "replace:1 stuck a:2-2 b:1-1"
  expect asked("a:1", "a:1 separator/u") == "replace:2 stuck"
}

test "a stretch of unpaired sides is one rescan" {
  expect asked("a:6", "a:1/a:2 a:3/? a:5/a:6") == "replace:2 unpaired a:4-4"
  expect asked("a:3", "a:1/a:2 separator/? ?/blank ?/blank") == "replace:2,3,4 unpaired a:3-3"
  expect asked("a:2", "u/? a:1/a:2 ?/blank") == "replace:1 unpaired; replace:3 unpaired"
}

test "whole sheets that were left out are inserted, and their neighbors aren't rescanned" {
  expect asked("a:10", "a:3/a:4 a:7/a:8")
    == "before:1 missing a:1-2; after:1 missing a:5-6; after:2 missing a:9-10"
  expect asked("a:2 b:3", "a:1/a:2") == "end missing b:1-3"
  expect asked("a:1", "") == "end missing a:1-1"
}

test "a side that could have stuck to missing pages, or be one of them, is rescanned" {
  expect asked("a:4", "a:1 a:4/a:3") == "replace:1,2 missing a:2-2"
  expect asked("a:5", "a:1/a:2 a:3/blank") == "replace:2 missing a:4-5"
  expect asked("a:4", "a:1 a:2 a:4") == "replace:2 missing a:3-3"
  expect asked("a:2", "u/a:2") == "replace:1 missing a:1-1"
  expect asked("a:6", "a:1/a:2 u/u a:5/a:6") == "replace:2 missing a:3-4"
  expect asked("a:2", "u separator u a:2") == "replace:3 missing a:1-1"
}

test "missing pages bring in other forms' sheets, up to a cover or any required form's label" {
  for (stop, lines) in [
    ("[x:1]", "replace:2,3 missing a:3-4"),
    ("b:1", "before:5 separator; replace:2,3 missing a:3-4"),
    ("b:2", "replace:2,3,4 unexpected a:3-4"),
    ("s:1/b:1", "replace:2,3,4 stuck a:3-4"),
  ] {
    expect asked("a:4 b:1", "a:1/a:2 s:3 t:1/t:2 {stop} s:1") == lines
  }
}

test "the document after one that's missing its last pages isn't asked for" {
  expect asked("a:4", "a:1/a:2 separator/blank u/blank") == "after:1 missing a:3-4"
}

test "a form that wasn't seen is asked for once the sheets that could hide it are sorted out" {
  expect asked("a:2 b:1", "a:1/a:2 separator ?/blank") == "replace:3 unpaired"
  expect asked("a:2 b:1", "a:1/blank") == "replace:1 missing a:2-2"
  expect asked("a:2 b:1", "a:1/a:2 u s:1") == "replace:2 separator"
  expect asked("a:2 b:1", "a:1/a:2 s:1") == "before:2 separator; end missing b:1-1"
}

test "every copy of a repeated page is asked for, and so is a page past its form's end" {
  expect asked("a:4", "a:1/a:2 a:3/a:4 a:3/a:4") == "replace:2,3 duplicate"
  expect asked("a:3", "a:3 a:2 a:3") == "replace:1 duplicate a:1-1; replace:3 duplicate"
  expect asked("a:2", "a:1 a:2 a:3") == "replace:3 unexpected"
}

test "with half a sheet of room, the lines that could add a sheet come last" {
  stack = "a:1/a:2 a:5/a:6 a:7/a:7 separator b:1/? separator ?/blank ?/blank "
  expect asked("a:7 b:2", stack + "separator ".repeat(3_992))
    == "after:1 missing a:3-4; replace:3 stuck; replace:5 unpaired b:2-2; replace:7,8 unpaired"
  expect asked("a:7 b:2", stack + "separator ".repeat(3_993))
    == "replace:3 stuck; replace:5 unpaired b:2-2; replace:7,8 unpaired; after:1 missing a:3-4"
}

test "two forms need a separator between them" {
  expect asked("a:1 b:1", "a:1 b:1") == "before:2 separator"
  expect asked("a:1 b:1", "a:1 u b:1") == "replace:2 separator"
  expect asked("a:2 b:4", "a:1/a:2 b:3/b:4") == "before:2 separator; before:2 missing b:1-2"
}

// ## Sheets that are fed again

test "a repeat keeps its other faults, and the other copies of its pages" {
  expect asked("a:4", "a:1/a:4 u a:1/a:4 u") == "replace:1,2,3,4 stuck a:2-3"
  expect asked("a:1", "a:1 a:2 separator a:1 a:2 separator") == "replace:1,2,3,4,5,6 unexpected"
  expect asked("a:1 b:1", "a:1 u b:1 a:1 u b:1") == "replace:1,2,3,4,5,6 duplicate"
  expect asked("a:1", "a:1 a:1 separator a:1") == "replace:1,2 duplicate; replace:4 duplicate"
}

test "a repeat needs a page within its required form, and the same labels on both sides" {
  expect asked("a:1", "a:1 a:2 u a:2 u") == "replace:2 unexpected; replace:4 unexpected"
  back = each("u/u", "u/blank", "blank/u")
  expect asked("a:1", "a:1 u a:1 {back}") == "replace:1 duplicate; replace:3 duplicate"
}

test "a repeat is found however long it is" {
  half = "a:1 " + "u ".repeat(1_999)
  expect named_by(needed(checklist_of("a:1"), stack_of(half + half).sheets)).size == 4_000
}

// Whether the sheet is in a stretch with a required page that's listed twice in a row.
fn is_in_repeat(at: Int, words: [Str], has_required_page: fn(Str) -> Bool) -> Bool {
  for from in 0..=at {
    for length in 1..=(words.size - from) / 2 {
      stretch = words[from..from + length]
      if at < from + 2 * length
          and stretch == words[from + length..from + 2 * length]
          and stretch.any(word => has_required_page(word)) {
        return true
      }
    }
  }

  false
}

// The numbers of the sheets that the list replaces.
fn named_by(list: [Rescan]) -> List<Int> {
  list.flat_map(rescan => if rescan.place is :replace(numbers) { copy numbers } else { [] })
}

// Every stack of up to that many of these sheets.
fn stacks_from(sheets: [Str], max_size: Int) -> List<Text> {
  var all: List<Text> = [""]
  for _ in 0..max_size {
    all = [Text("")] + all.flat_map(stack => sheets.map(sheet => "{stack} {sheet}"))
  }

  all
}

test "the duplicates are the copies of required pages, and the stretches that repeat with one" {
  form = "a:1/a:2"
  for stack in stacks_from([form, "u", "separator"], 8) {
    words = stack.words().list()
    expected = List.filled_by(words.size, at => at).filter(at => {
      (words[at] == form and words.count(word => word == form) > 1)
        or is_in_repeat(at, words, word => word == form)
    })

    list = needed(checklist_of("a:2"), stack_of(stack).sheets)
    expect (stack, named_by(list)) == (stack, expected.map(at => at + 1))
  }
}

// ## Covers

test "a sheet with a cover label is a divider, and is stuck unless both sides have that label" {
  expect asked("a:1 b:1", "[x:1] a:1 [y:1] b:1") == ""
  expect asked("a:4", "a:1/a:2 [x:1] u") == "after:1 missing a:3-4"
  other = each("blank", "separator", "u", "s:1", "cover=x:2", "cover=y:1")
  for sheet in ["cover=x:1/{other}", "{other}/cover=x:1", "cover=x:1"] {
    expect asked("a:1", "a:1 {sheet} u") == "replace:2 stuck"
  }
}

test "a cover's document has its blank sheets too, and ends at any separator" {
  expect asked("a:1", "[x:3] blank a:1 blank/blank separator u [y:1] blank") == ""
  expect asked("a:1", "[x:1] a:1 blank") == "replace:1,2,3 miscount"
  expect asked("a:2", "[x:2] a:1 separator a:2") == "replace:1,2 miscount"
  expect asked("a:1", "[x:1] [y:1] a:1") == "replace:1 miscount"
}

test "a cover waits for any line that names it, its document or the separator that ends that" {
  expect asked("a:1", "a:1 [x:2] a:1 [x:2] u") == "replace:1,2,3,4 duplicate"
  expect asked("a:4", "[x:2] a:3/a:4") == "before:2 missing a:1-2"
  expect asked("a:1", "[x:3] a:1 s:1/s:3") == "replace:3 stuck"
  expect asked("a:1", "[x:2] a:1 ?/cover=y:1") == "replace:3 unpaired"
  expect asked("a:1", "?/blank [x:2] a:1 separator ?/blank")
    == "replace:1 unpaired; replace:5 unpaired; replace:2,3 miscount"
}

test "two forms under a cover get the cover's line, which is a separator only as a last resort" {
  expect asked("a:1", "[x:2] a:1 s:1") == "replace:1,2,3 separator"
  expect asked("a:1", "[x:3] a:1 s:1") == "replace:1,2,3 miscount"
  expect asked("a:1", "[x:2] a:1 s:1 [x:1] blank")
    == "replace:1,2,3 duplicate; replace:4,5 duplicate"
  expect asked("a:1 b:1", "[x:2] a:1 s:1 separator s:1 t:1")
    == "before:6 separator; replace:1,2,3 separator"
}

test "two forms need a separator ahead of the first cover, and after a sheet that's half a cover" {
  expect asked("a:1", "a:1 s:1 [x:1] t:1") == "before:2 separator"
  expect asked("a:1", "cover=x:2/blank a:1 s:1") == "before:3 separator; replace:1 stuck"
}

test "a name is a duplicate if another cover has it, whatever the counts are" {
  expect asked("a:1", "[x:1] a:1 [x:2] blank") == "replace:1,2 duplicate; replace:3,4 duplicate"
  expect asked("a:1", "[x:1] a:1 [x:1] ?/blank") == "replace:4 unpaired; replace:1,2 duplicate"
  expect asked("a:1", "[x:1] a:1 separator cover=x:1/blank") == "replace:4 stuck"
}

test "the covers' lines come last even with half a sheet of room" {
  stack = "[x:2] u separator a:1/a:2 separator ?/blank " + "separator ".repeat(3_994)
  expect asked("a:4", stack) == "replace:6 unpaired; after:4 missing a:3-4; replace:1,2 miscount"
}

// ## Only where something is wrong

// Sheets of the required forms `a:4` and `b:1`, and of one that isn't required.
const odd_sheets: List<Text> = """
  a:1/a:2 a:3/a:4 a:4/a:3 a:1/a:4 a:2/blank a:3 u/a:2 a:5 a:1/? ?/blank
  b:1/blank s:1/s:2 u/blank blank separator/u separator/blank
  """.words()
  .map(word => "{word}")

fn drawn_sheets(picks: [u8]) -> List<Text> {
  picks.map(pick => odd_sheets[Int(pick) % odd_sheets.size])
}

test "whatever is wrong with one document, the good ones around it aren't asked for" (
  picks: List<u8>,
) {
  good = ["u blank", "u/u t:1 t:3 u"]
  (before, after) = each((good[0], "u c:1/c:2"), ("c:1/c:2 u", good[1]), (good[1], "c:2 c:1"))
  bad = drawn_sheets(picks.first_items(6)).filter(word => not word.contains("separator"))
  stack = stack_of("{before} separator {bad.join(" ")} separator {after}")
  first = before.words().count() + 2
  for number in named_by(needed(checklist_of("a:4 b:1 c:2"), stack.sheets)) {
    expect first <= number < first + bad.size
  }
}

// A slow model of which sheets are faulty. It asks of each sheet in turn what's wrong with it, and
// knows only what `SHEETS` lists. `wanted` has the label of each required page.
data Model { wanted: List<Text>, words: List<Text> }

fn labels_on(word: Str) -> List<Text> { word.split('/').map(label => "{label}") }

fn is_cover_label(label: Str) -> Bool { label.starts_with("cover=") }

fn form_in(label: Str) -> Str? {
  if label.has(':') and not is_cover_label(label) { label.cut(':').0 } else { none }
}

fn form_of(word: Str) -> Text? {
  labels_on(word).filter_map(label => form_in(label).map(form => "{form}")).first()
}

fn number_in(label: Str) -> Int {
  label.cut(':').1?.to_int() else panic("a test has a bad label")
}

// The label of the page that many later in the same form.
fn shifted(label: Str, pages: Int) -> Text {
  (form, some(digits)) = label.cut(':') else return ""
  "{form}:{(digits.to_int() else panic("a test has a bad label")) + pages}"
}

// The last sheet that has this page, if it's a required one.
fn Model.holder(self, label: Str) -> Int? {
  if not @wanted.has(label) { return none }
  Int(try @words.find_last_where(word => labels_on(word).has(label)))
}

fn Model.is_unseen(self, label: Str) -> Bool { @wanted.has(label) and @holder(label) is none }

fn Model.is_of_required_form(self, label: Str) -> Bool {
  @wanted.any(page => form_in(page) == form_in(label))
}

fn Model.fault_alone(self, word: Str) -> Fault? {
  labels = labels_on(word)
  if labels.has("?") { return :unpaired }
  if labels.any(label => is_cover_label(label)) {
    return if cover_on(word) is none { :stuck } else { none }
  }

  if labels.has("separator") and labels.any(label => label != "separator" and label != "blank") {
    return :stuck
  }

  if labels[..] is [front, back] and front.has(':') and back.has(':') {
    if back != shifted(front, 1) and back != shifted(front, -1) { return :stuck }
  }

  if labels.any(label => @is_of_required_form(label) and not @wanted.has(label)) {
    return :unexpected
  }

  none
}

fn Model.is_duplicate(self, at: Int) -> Bool {
  sound = @words.filter(word => @fault_alone(word) is none).flat_map(word => labels_on(word))
  labels_on(@words[at])
      .any(label => @wanted.has(label) and sound.count(other => other == label) > 1)
    or is_in_repeat(
      at,
      @words.map(word => word[..]),
      word => labels_on(word).any(label => @wanted.has(label)),
    )
}

// The required pages that this sheet is the last to have, and whose neighbor on that side is
// unseen.
fn Model.edges(self, at: Int?, side: Int) -> List<Text> {
  index = at else return []
  labels_on(@words[index])
    .filter(label => @holder(label) == index and @is_unseen(shifted(label, side)))
}

fn has_landmark(word: Str) -> Bool { word.has(':') or word.contains("separator") }

// The nearest such sheets on each side.
fn Model.nearest(self, at: Int, is_such: fn(Str) -> Bool) -> (Int?, Int?) {
  (
    @words[..at].find_last_where(word => is_such(word)).map(found => Int(found)),
    @words[at + 1..].find_where(word => is_such(word)).map(found => at + 1 + found),
  )
}

// Missing pages bring in the sheets beside them, up to one of these.
fn Model.is_stop(self, word: Str) -> Bool {
  is_divider_word(word) or labels_on(word).any(label => @is_of_required_form(label))
}

fn Model.may_hide_pages(self, at: Int) -> Bool {
  if not @is_stop(@words[at]) {
    (previous, next) = @nearest(at, word => @is_stop(word))
    return not @edges(previous, 1).is_empty() or not @edges(next, -1).is_empty()
  }

  labels = labels_on(@words[at])
  @edges(at, 1).any(label => labels[1..] != [label])
    or @edges(at, -1).any(label => labels[0] != label)
}

fn Model.page_fault(self, at: Int) -> Fault? {
  if @fault_alone(@words[at]) is some(fault) { return fault }
  if @is_duplicate(at) { return :duplicate }
  if @may_hide_pages(at) { :missing } else { none }
}

fn is_divider_word(word: Str) -> Bool { word.contains("separator") or word.contains("cover=") }

fn Model.is_under_cover(self, at: Int) -> Bool {
  @words[..at].last_where(word => is_divider_word(word)) is some(ahead)
    and cover_on(ahead) is not none
}

// The sheets are of two forms and under no cover, and neither they nor any between them has another
// fault.
fn Model.needs_separator(self, one: Int, other: Int) -> Bool {
  not @is_under_cover(other)
    and form_of(@words[one]) is some(form)
    and form_of(@words[other]) is some(other_form)
    and form != other_form
    and List.filled_by(other + 1 - one, at => @page_fault(one + at)).all(fault => fault is none)
}

fn Model.fault(self, at: Int) -> Fault? {
  if @page_fault(at) is some(fault) { return fault }
  (some(previous), some(next)) = @nearest(at, word => has_landmark(word)) else return none
  if not has_landmark(@words[at]) and @needs_separator(previous, next) { :separator } else { none }
}

// The sheets are numbered in another order than their own, as they are after rescans.
fn number_at(at: Int) -> Int { 1_000 - at }

// Each line's place and fault, apart from the insertions of missing pages.
fn Model.lines(self) -> List<(Place, Fault)> {
  all = List.filled_by(@words.size, at => at)
  var lines = all
    .filter(at => at > 0 and @needs_separator(at - 1, at))
    .map(at => (Place.before(number_at(at)), Fault.separator))
  faults = all.map(at => @fault(at))
  for stretch in all.chunks_by(at => faults[at] is none) {
    first = Fault.all.first_where(fault => stretch.any(at => faults[at] == fault))
    if first is some(fault) {
      lines.push((:replace(stretch.map(at => number_at(at))), fault))
    }
  }

  lines
}

// Unseen pages come with a faulty sheet beside their gap, or else go into the gap.
fn Model.place_for(self, range: PageRange) -> Place {
  previous = @holder("{range.form}:{range.first - 1}")
  next = @holder("{range.form}:{range.last + 1}")
  lines = @lines()
  for beside in [previous, previous.map(at => at + 1), next, next.map(at => at - 1)] {
    at = beside else continue
    for (place, _) in lines {
      if place is :replace(numbers) and numbers.has(number_at(at)) { return place }
    }
  }

  match (previous, next) {
    (some(at), _) => :after(number_at(at))
    (none, some(at)) => :before(number_at(at))
    (none, none) => :end
  }
}

// What follows "cover=", if both sides have it.
fn cover_on(word: Str) -> Str? {
  (front, back) = word.cut('/')
  if back == front { front.strip_prefix("cover=") } else { none }
}

// Each run of required pages that weren't seen.
fn Model.gaps(self) -> List<PageRange> {
  @wanted
    .chunks_by(label => (@is_unseen(label), form_of(label)))
    .filter(labels => @is_unseen(labels[0]))
    .map(labels => {
      first = number_in(labels[0])
      PageRange { form: Name(labels[0].cut(':').0), first, last: first + labels.size - 1 }
    })
}

fn Model.is_in_a_place(self, at: Int) -> Bool {
  places = @lines().map(line => line.0) + @gaps().map(gap => @place_for(gap))
  places.any(place => place.word().cut(':').1?.split(',').has("{number_at(at)}") else false)
}

fn Model.cover_lines(self) -> List<(Place, Fault)> {
  all = List.filled_by(@words.size, at => at)
  dividers = all.filter(at => is_divider_word(@words[at]))
  all.filter_map(at => {
    cover = try cover_on(@words[at])
    end = dividers.first_where(other => other > at) else all.size
    if all.any(other => at <= other <= end and @is_in_a_place(other)) { return none }

    place = Place.replace(all[at..end].map(other => number_at(other)))
    name = cover.cut(':').0
    if all.any(other => other != at and cover_on(@words[other])?.cut(':').0 == name) {
      return (place, Fault.duplicate)
    }

    if number_in(cover) != end - at - 1 { return (place, Fault.miscount) }
    forms_under = Set.of(@words[at..end].filter_map(word => form_of(word)))
    if forms_under.size > 1 { (place, Fault.separator) } else { none }
  })
}

fn expect_model_agrees(stack: Str) {
  model = Model {
    wanted: ["a:1", "a:2", "a:3", "a:4", "b:1"],
    words: samples.in_full(stack).words().map(word => "{word}"),
  }

  scanned = samples.sheets_of(stack)
  sheets = List.filled_by(scanned.size, at => Sheet { number: number_at(at), sides: scanned[at] })
  list = needed(checklist_of("a:4 b:1"), sheets)
  lines = list.filter(rescan => rescan.place is :replace(_) or rescan.missing.is_empty())
  cover_lines = model.cover_lines()
  expect (stack, lines.map(rescan => (rescan.place, rescan.fault)))
    == (stack, model.lines() + cover_lines)
  expect list.last_items(cover_lines.size).all(rescan => rescan.missing.is_empty())

  var asked_pages = List<Text>()
  for rescan in list {
    for range in rescan.missing {
      expect (stack, rescan.place) == (stack, model.place_for(range))
      for number in range.first..=range.last { asked_pages.push("{range.form}:{number}") }
    }
  }

  // Each unseen page is asked for once, but a form that wasn't seen at all may have to wait.
  is_waiting = lines.any(rescan => rescan.place is :replace(_))
  seen = model.wanted.filter(label => not model.is_unseen(label))
  unseen = model.wanted.filter(label => {
    not seen.has(label) and (not is_waiting or seen.any(page => form_in(page) == form_in(label)))
  })

  expect (stack, asked_pages.sorted()) == (stack, unseen)
}

test "every short stack is asked for just what's wrong with it" {
  set_time_limit(120s)
  for stack in stacks_from(odd_sheets.map(word => word[..]), 4) { expect_model_agrees(stack) }
}

const cover_sheets: List<Text> = ["[x:1]", "[x:2]", "[y:1]", "cover=x:1/blank", "?/cover=y:1"]

test "every short stack with covers is asked for just what's wrong with it" {
  set_time_limit(120s)
  others: List<Text> = ["a:1/a:2", "a:3/a:4", "b:1/blank", "blank", "?/blank", "separator/blank"]
  for stack in stacks_from((cover_sheets + others).map(word => word[..]), 4) {
    expect_model_agrees(stack)
  }
}

type Slip = lose(u8) | add(at: u8, sheet: u8) | feed_again(from: u8, count: u8)

test "a packet with a few slips is asked for just what's wrong with it" (slips: List<Slip>) {
  packet = """
    u separator blank u a:1/a:2 u u/blank a:3/a:4 u blank
    separator/separator u b:1 u separator u s:1 s:1 u separator s:3
    """
  expect_model_agrees_after(slips, packet, odd_sheets)
}

test "a packet with covers and a few slips is asked for just what's wrong with it" (
  slips: List<Slip>,
) {
  packet = """
    u [w:2] blank u [a:3] a:1/a:2 u a:3/a:4 [x:2] u u
    separator u [y:1] b:1 [z:3] s:1 s:1 u
    """
  expect_model_agrees_after(slips, packet, cover_sheets + odd_sheets)
}

fn expect_model_agrees_after(slips: [Slip], packet: Str, strays: [Text]) {
  var words = packet.words().map(word => "{word}")
  for slip in slips.first_items(6) {
    match slip {
      :lose(at) => _ = words.remove(Int(at) % words.size)
      :add(at, sheet) => words.insert(Int(at) % words.size, strays[Int(sheet) % strays.size])
      :feed_again(from, count) => {
        start = Int(from) % words.size
        words = words.first_items(start + Int(count) % 8) + words[start..]
      }
    }

    expect_model_agrees(words.join(" "))
  }
}

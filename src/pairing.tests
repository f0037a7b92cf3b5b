import ./forms { PageNumber }
import ./pages { Position }
import ./samples { run_of, sheets_of, write_sheets }

// The form `s` isn't required.
const required_forms: List<Requirement> = [
  Requirement { form: "a", page_count: 1_000 },
  Requirement { form: "b", page_count: 4 },
]

fn paired(fronts: Str, flipped: Str) -> Text {
  write_sheets(pair_flipped(required_forms, run_of("f", fronts), run_of("b", flipped)))
}

test "a duplex run needs a back for every front" {
  expect write_sheets(pair_duplex(run_of("d", "a:1 a:2 a:3 blank"))) == "a:1/a:2 a:3/blank"
  expect pair_duplex(run_of("d", "a:1 a:2 a:3")) fails :odd
}

test "runs that agree are paired by position, with the backs reversed" {
  expect paired("a:1 separator u", "u blank a:2") == "a:1/a:2 separator/blank u/u"
}

test "when a run is short, the labels find the sheet that it missed" {
  expect paired("a:1 a:3 a:5", "a:6 a:2") == "a:1/a:2 a:3/? a:5/a:6"
  expect paired("a:1 a:5", "a:6 a:4 a:2") == "a:1/a:2 ?/a:4 a:5/a:6"
}

test "runs of one length aren't paired by position if the labels show that they're out of step" {
  expect paired("a:1 a:5 a:7", "a:6 a:4 a:2") == "a:1/a:2 ?/a:4 a:5/a:6 a:7/?"
  expect paired("a:2 a:4", "a:3 blank") == "a:2/? a:4/? ?/blank ?/a:3"
  expect paired("a:1 a:1", "blank a:2") == "a:1/? a:1/? ?/a:2 ?/blank"
  expect paired("a:1 u", "a:2 a:2") == "a:1/? u/? ?/a:2 ?/a:2"
}

test "runs of one length aren't paired by position if a separator's two sides have come apart" {
  expect paired("u separator a:1", "separator blank blank")
    == "u/? separator/? a:1/? ?/blank ?/blank ?/separator"
  expect paired("a:1 separator u", "blank blank separator")
    == "a:1/? separator/? u/? ?/separator ?/blank ?/blank"
  expect paired("separator blank", "separator u") == "separator/? blank/? ?/u ?/separator"
}

test "a separator that's upside down or stuck to a sheet doesn't put the runs out of step" {
  expect paired("separator a:1 blank", "separator blank blank")
    == "separator/blank a:1/blank blank/separator"
  expect paired("separator a:1 b:1", "blank separator separator")
    == "separator/separator a:1/separator b:1/blank"
  expect paired("separator a:1 separator", "u blank blank")
    == "separator/blank a:1/blank separator/u"
}

test "when a run is short, pages without labels or with repeated labels stay unpaired" {
  expect paired("u u", "u") == "u/? u/? ?/u"
  expect paired("a:1 a:1", "a:2") == "a:1/? a:1/? ?/a:2"
  expect paired("a:1", "a:2 a:2") == "a:1/? ?/a:2 ?/a:2"
  expect paired("a:2 a:4", "a:3") == "a:2/? a:4/? ?/a:3"
  expect paired("a:1 a:3", "b:2") == "a:1/? a:3/? ?/b:2"
  expect paired("a:1 a:2", "blank") == "a:1/? a:2/? ?/blank"
}

test "when a run is short, page numbers pair only a required form, even past its last page" {
  expect paired("s:1 b:5 b:7", "b:6 s:2") == "s:1/? ?/s:2 b:5/b:6 b:7/?"
}

test "a stretch that has an empty back for each front isn't spoiled by a miss elsewhere" {
  expect paired("a:1 a:3 separator b:1 b:3", "b:2 separator blank a:2")
    == "a:1/a:2 a:3 separator b:1/b:2 b:3/?"
}

test "backs that weren't reversed aren't paired by position" {
  expect paired("a:1 a:3", "a:2 a:4") == "?/a:4 a:1/a:2 a:3/?"
}

test "a sheet that went from the top to the bottom between the runs is the only one unpaired" {
  expect paired("a:1 a:3 a:5 a:7", "a:2 a:8 a:6 a:4") == "a:1/? a:3/a:4 a:5/a:6 a:7/a:8 ?/a:2"
}

test "no more sheets are left unpaired than were moved between the runs" (moves: List<(u8, u8)>) {
  sheet_count = 20
  fronts = run_of("f", List.filled_by(sheet_count, at => "a:{2 * at + 1}").join(" "))
  var backs = run_of("b", List.filled_by(sheet_count, at => "a:{2 * at + 2}").join(" "))
  for done, (from, to) in moves.first_items(sheet_count) {
    moved = backs.remove(Int(from) % sheet_count)
    backs.insert(Int(to) % sheet_count, moved)
    sheets = pair_flipped(required_forms, fronts, backs.reversed())
    expect sheet_count - sheets.count(sides => sides is :both(_, _)) <= done + 1
  }
}

// ## Covers

test "runs that agree are paired by position, whatever their covers say" {
  expect paired("cover=x:5 u cover=x:5 u", "u cover=x:5 blank cover=x:5")
    == "[x:5] u/blank [x:5] u/u"
}

test "runs of one length disagree if a cover label isn't opposite the same label" {
  expect paired("cover=x:1 u", "u cover=x:2") == "cover=x:1/? u/? ?/cover=x:2 ?/u"
  expect paired("u u", "u cover=x:1") == "u/? u/? ?/cover=x:1 ?/u"
  expect paired("u cover=x:1 u", "u u cover=x:1") == "u/? [x:1] u/? ?/u ?/u"
}

test "a stretch with a cover label never counts as having only empty backs" {
  expect paired("cover=x:1 u", "blank blank") == "cover=x:1/? u/? ?/blank ?/blank"
}

test "there's no cut at a label that's repeated, and none at all if the covers changed order" {
  expect paired("cover=x:1 cover=x:1 u cover=y:1 u", "u cover=y:1 u cover=x:1")
    == "cover=x:1/? cover=x:1/? u/? ?/cover=x:1 ?/u [y:1] u/u"
  expect paired("cover=x:1 u", "u cover=x:1 cover=x:1")
    == "cover=x:1/? u/? ?/cover=x:1 ?/cover=x:1 ?/u"
  expect paired("cover=w:1 a:1 cover=x:1 cover=y:1", "cover=x:1 cover=y:1 a:2 cover=w:1")
    == "cover=w:1/? ?/cover=w:1 a:1/a:2 cover=x:1/? cover=y:1/? ?/cover=y:1 ?/cover=x:1"
}

test "a part is paired by position only if it has its cover's count, no separator, and is in step" {
  for (fronts, flipped, sheets) in [
    ("u u", "blank u", "u/u u/blank"),
    ("u", "u", "u/? ?/u"),
    ("u u u", "u u u", "u/? u/? u/? ?/u ?/u ?/u"),
    ("u u", "u", "u/? u/? ?/u"),
    ("u", "u u", "u/? ?/u ?/u"),
    ("u separator", "blank u", "u/? separator/? ?/u ?/blank"),
    ("u blank", "separator u", "u/? blank/? ?/u ?/separator"),
    ("u a:1", "u a:2", "u/? a:1/a:2 ?/u"),
    ("u u u", "blank blank blank", "u u u"),
  ] {
    expect paired("u cover=x:2 {fronts}", "{flipped} cover=x:2") == "u/? [x:2] {sheets}"
  }

  expect paired("u cover=x:2 cover=y:1 cover=y:1", "cover=y:1 cover=y:1 cover=x:2")
    == "u/? [x:2] cover=y:1/? cover=y:1/? ?/cover=y:1 ?/cover=y:1"
}

test "a label that's repeated only in another part leaves no doubt" {
  expect paired("cover=x:2 a:1 a:3 cover=y:2 a:1 a:3", "a:4 a:2 cover=y:2 a:2 cover=x:2")
    == "[x:2] a:1/a:2 a:3/? [y:2] a:1/a:2 a:3/a:4"
}

test "a form that isn't required is paired by its cover's count, and not by its page numbers" {
  expect paired("cover=x:2 s:1 s:3 cover=y:2 s:1 s:3", "s:4 s:2 cover=y:2 s:2 cover=x:2")
    == "[x:2] s:1/? s:3/? ?/s:2 [y:2] s:1/s:2 s:3/s:4"
}

type Face = x | y | z | other_x | unlabeled | blank

fn Face.word(self) -> Text {
  match self {
    :x | :y | :z => "cover={@name}:1"
    :other_x => "cover=x:2"
    :unlabeled | :blank => @name
  }
}

test "runs of two lengths are cut at every cover label that each has once, or else at none" (
  fronts: List<Face>,
  backs: List<Face>,
) {
  // The blank backs make sure that the lengths differ.
  runs = [
    fronts.first_items(6).map(face => face.word()),
    backs.first_items(6).map(face => face.word()) + List.filled(7, Text("blank")),
  ]
  sole = runs.map(run => run.filter(word => {
    word.starts_with("cover=") and runs.all(each => each.count(other => other == word) == 1)
  }))

  sheets = pair_flipped(
    required_forms,
    run_of("f", runs[0].join(" ")),
    run_of("b", runs[1].join(" ")).reversed(),
  )
  expect sheets.filter_map(sides => sides.cover().map(cover => Label.cover(cover).word()))
    == if sole[0] == sole[1] { sole[0] } else { [] }
}

// ## Rescans of one side

fn with_new(side: Side, named: Str, run: Str) -> Text {
  write_sheets(pair_new_side(required_forms, sheets_of(named), side, run_of("r", run)))
}

test "new backs take the place of the named backs, wherever those are among the fronts" {
  expect with_new(:back, "a:1/? ?/blank u/? ?/a:4", "blank a:2") == "a:1/a:2 u/blank"
  expect with_new(:back, "?/a:4", "a:2") == "?/a:2"
}

test "new backs that disagree with the kept fronts are paired only by their labels" {
  expect with_new(:back, "a:1/? a:3/? u/?", "blank a:4") == "a:1/? a:3/a:4 u"
  expect with_new(:back, "u/?", "blank blank") == "u/? ?/blank ?/blank"
  expect with_new(:back, "u/? a:1/?", "u a:2") == "u/? a:1/a:2 ?/u"
}

test "new fronts take the place of the named fronts, and are paired by the same rules" {
  expect with_new(:front, "?/a:2 a:3/? ?/blank", "a:1 u") == "a:1/a:2 u/blank"
  expect with_new(:front, "a:3/?", "a:1") == "a:1/?"
  expect with_new(:front, "?/u ?/a:4", "a:3") == "?/u a:3/a:4"
  expect with_new(:front, "?/a:2 ?/blank", "u a:1") == "u/? a:1/a:2 ?/blank"
}

test "a new run that disagrees with the kept sides pairs no form that isn't required" {
  expect with_new(:back, "s:1/? s:3/?", "s:2") == "s:1/? s:3/? ?/s:2"
  expect with_new(:front, "?/s:2 ?/s:4", "s:3") == "s:3/? ?/s:2 ?/s:4"
}

test "a cover among the kept sides confines a new miss to its own document" {
  expect with_new(:front, "?/u ?/cover=x:1 ?/u", "cover=x:1 u") == "?/u [x:1] u/u"
}

test "only unpaired sides can get new backs or new fronts" {
  named = "a:1/? {each("a:3/a:4", "a:3", "[x:1]")}"
  expect with_new(:back, named, "a:4 a:2") fails :paired
  expect with_new(:front, named, "a:1 a:3") fails :paired
}

// ## Any misses

type Printing = two_pages | one_page | handwritten | separator
type Miss = neither | front | back | both
data Paper { printing: Printing, miss: Miss }

// Both sides of a sheet get that sheet's position, so the test knows which belong together.
test "whatever the runs miss, no content is lost, and uneven runs never mix two sheets" (
  stack: List<Paper>,
) {
  var fronts = List<Page>(), backs = List<Page>(), printed = 0
  for at, paper in stack.first_items(400) {
    next = Label.printed("a", PageNumber(printed + 1))
    (front, back): (Label, Label) = match paper.printing {
      :two_pages => (next, :printed("a", PageNumber(printed + 2)))
      :one_page => (next, :blank)
      :handwritten => (:unlabeled, :unlabeled)
      :separator => (:separator, :blank)
    }

    printed += [front, back].count(label => label is :printed(_, _))
    position = Position(at + 1)
    if paper.miss is :neither | :back { fronts.push(Page { run: "f", position, label: front }) }
    if paper.miss is :neither | :front { backs.push(Page { run: "b", position, label: back }) }
  }

  sheets = pair_flipped(required_forms, fronts, backs.reversed())
  kept = sheets.flat_map(sides => sides.pages())
  expect kept.filter(page => page.run == "f") == fronts
  expect kept.filter(page => page.run == "b" and page.label is not :blank)
    == backs.filter(page => page.label is not :blank)

  for sides in sheets {
    if fronts.size != backs.size and sides is :both(front, back) {
      expect front.position == back.position
    }
  }
}

import ./forms { PageNumber }
import ./pages { Position }
import ./samples { run_of, sheets_of }

// The form `s` isn't required.
const required_forms: List<Requirement> = [
  Requirement { form: "a", page_count: 1_000 },
  Requirement { form: "b", page_count: 4 },
]

fn paired(fronts: Str, flipped: Str) -> Text {
  pair_flipped(required_forms, run_of("f", fronts), run_of("b", flipped))
    .map(sides => sides.word())
    .join(" ")
}

test "a duplex run needs a back for every front" {
  expect pair_duplex(run_of("d", "a:1 a:2 a:3 blank")).map(sides => sides.word())
    == ["a:1/a:2", "a:3/blank"]
  expect pair_duplex(run_of("d", "a:1 a:2 a:3")) fails :odd
}

test "runs that agree are paired by position, with the backs reversed" {
  expect paired("a:1 separator unlabeled", "unlabeled blank a:2")
    == "a:1/a:2 separator/blank unlabeled/unlabeled"
}

test "when a run is short, the labels find the sheet that it missed" {
  expect paired("a:1 a:3 a:5", "a:6 a:2") == "a:1/a:2 a:3/? a:5/a:6"
  expect paired("a:1 a:5", "a:6 a:4 a:2") == "a:1/a:2 ?/a:4 a:5/a:6"
}

test "runs of one length aren't paired by position if the labels show that they're out of step" {
  expect paired("a:1 a:5 a:7", "a:6 a:4 a:2") == "a:1/a:2 ?/a:4 a:5/a:6 a:7/?"
  expect paired("a:2 a:4", "a:3 blank") == "a:2/? a:4/? ?/blank ?/a:3"
  expect paired("a:1 a:1", "blank a:2") == "a:1/? a:1/? ?/a:2 ?/blank"
  expect paired("a:1 unlabeled", "a:2 a:2") == "a:1/? unlabeled/? ?/a:2 ?/a:2"
}

test "runs of one length aren't paired by position if a separator's two sides have come apart" {
  expect paired("unlabeled separator a:1", "separator blank blank")
    == "unlabeled/? separator/? a:1/? ?/blank ?/blank ?/separator"
  expect paired("a:1 separator unlabeled", "blank blank separator")
    == "a:1/? separator/? unlabeled/? ?/separator ?/blank ?/blank"
  expect paired("separator blank", "separator unlabeled")
    == "separator/? blank/? ?/unlabeled ?/separator"
}

test "a separator that's upside down or stuck to a sheet doesn't put the runs out of step" {
  expect paired("separator a:1 blank", "separator blank blank")
    == "separator/blank a:1/blank blank/separator"
  expect paired("separator a:1 b:1", "blank separator separator")
    == "separator/separator a:1/separator b:1/blank"
  expect paired("separator a:1 separator", "unlabeled blank blank")
    == "separator/blank a:1/blank separator/unlabeled"
}

test "when a run is short, pages without labels or with repeated labels stay unpaired" {
  expect paired("unlabeled unlabeled", "unlabeled") == "unlabeled/? unlabeled/? ?/unlabeled"
  expect paired("a:1 a:1", "a:2") == "a:1/? a:1/? ?/a:2"
  expect paired("a:1", "a:2 a:2") == "a:1/? ?/a:2 ?/a:2"
  expect paired("a:2 a:4", "a:3") == "a:2/? a:4/? ?/a:3"
  expect paired("a:1 a:3", "b:2") == "a:1/? a:3/? ?/b:2"
  expect paired("a:1 a:2", "blank") == "a:1/? a:2/? ?/blank"
}

test "when a run is short, page numbers pair only a required form, even past its last page" {
  expect paired("s:1 b:5 b:7", "b:6 s:2") == "s:1/? ?/s:2 b:5/b:6 b:7/?"
}

test "a stretch that has an empty back for each front isn't spoiled by a miss elsewhere" {
  expect paired("a:1 a:3 separator b:1 b:3", "b:2 separator blank a:2")
    == "a:1/a:2 a:3 separator b:1/b:2 b:3/?"
}

test "backs that weren't reversed aren't paired by position" {
  expect paired("a:1 a:3", "a:2 a:4") == "?/a:4 a:1/a:2 a:3/?"
}

test "a sheet that went from the top to the bottom between the runs is the only one unpaired" {
  expect paired("a:1 a:3 a:5 a:7", "a:2 a:8 a:6 a:4") == "a:1/? a:3/a:4 a:5/a:6 a:7/a:8 ?/a:2"
}

test "no more sheets are left unpaired than were moved between the runs" (moves: List<(u8, u8)>) {
  sheet_count = 20
  fronts = run_of("f", List.filled_by(sheet_count, at => "a:{2 * at + 1}").join(" "))
  var backs = run_of("b", List.filled_by(sheet_count, at => "a:{2 * at + 2}").join(" "))
  for done, (from, to) in moves.first_items(sheet_count) {
    moved = backs.remove(Int(from) % sheet_count)
    backs.insert(Int(to) % sheet_count, moved)
    sheets = pair_flipped(required_forms, fronts, backs.reversed())
    expect sheet_count - sheets.count(sides => sides is :both(_, _)) <= done + 1
  }
}

// ## Covers

// Takes the backs in the paper's order. `u` stands for "unlabeled", and "=x:1" for "cover=x:1".
fn paired_in_order(fronts: Str, backs: Str) -> Text {
  runs = [fronts.words().list(), backs.words().list().reversed()].map(run => {
    run.map(word => if word == "u" { "unlabeled" } else { word.replace("=", "cover=") }).join(" ")
  })

  paired(runs[0], runs[1]).replace("unlabeled", "u").replace("cover=", "=")
}

test "runs that agree are paired by position, whatever their covers say" {
  expect paired_in_order("=x:5 u =x:5 u", "=x:5 blank =x:5 u") == "=x:5/=x:5 u/blank =x:5/=x:5 u/u"
}

test "runs of one length disagree if a cover label isn't opposite the same label" {
  expect paired_in_order("=x:1 u", "=x:2 u") == "=x:1/? u/? ?/=x:2 ?/u"
  expect paired_in_order("u u", "=x:1 u") == "u/? u/? ?/=x:1 ?/u"
  expect paired_in_order("u =x:1 u", "=x:1 u u") == "u/? =x:1/=x:1 u/? ?/u ?/u"
}

test "a stretch with a cover label never counts as having only empty backs" {
  expect paired_in_order("=x:1 u", "blank blank") == "=x:1/? u/? ?/blank ?/blank"
}

test "there's no cut at a label that's repeated, and none at all if the covers changed order" {
  expect paired_in_order("=x:1 =x:1 u =y:1 u", "=x:1 u =y:1 u")
    == "=x:1/? =x:1/? u/? ?/=x:1 ?/u =y:1/=y:1 u/u"
  expect paired_in_order("=x:1 u", "=x:1 =x:1 u") == "=x:1/? u/? ?/=x:1 ?/=x:1 ?/u"
  expect paired_in_order("=w:1 a:1 =x:1 =y:1", "=w:1 a:2 =y:1 =x:1")
    == "=w:1/? ?/=w:1 a:1/a:2 =x:1/? =y:1/? ?/=y:1 ?/=x:1"
}

test "a part is paired by position only if it has its cover's count, no separator, and is in step" {
  for (fronts, backs, sheets) in [
    ("u u", "u blank", "u/u u/blank"),
    ("u", "u", "u/? ?/u"),
    ("u u u", "u u u", "u/? u/? u/? ?/u ?/u ?/u"),
    ("u u", "u", "u/? u/? ?/u"),
    ("u", "u u", "u/? ?/u ?/u"),
    ("u separator", "u blank", "u/? separator/? ?/u ?/blank"),
    ("u blank", "u separator", "u/? blank/? ?/u ?/separator"),
    ("u a:1", "a:2 u", "u/? a:1/a:2 ?/u"),
    ("u u u", "blank blank blank", "u u u"),
  ] {
    expect paired_in_order("u =x:2 {fronts}", "=x:2 {backs}") == "u/? =x:2/=x:2 {sheets}"
  }

  expect paired_in_order("u =x:2 =y:1 =y:1", "=x:2 =y:1 =y:1")
    == "u/? =x:2/=x:2 =y:1/? =y:1/? ?/=y:1 ?/=y:1"
}

test "a label that's repeated only in another part leaves no doubt" {
  expect paired_in_order("=x:2 a:1 a:3 =y:2 a:1 a:3", "=x:2 a:2 =y:2 a:2 a:4")
    == "=x:2/=x:2 a:1/a:2 a:3/? =y:2/=y:2 a:1/a:2 a:3/a:4"
}

test "a form that isn't required is paired by its cover's count, and not by its page numbers" {
  expect paired_in_order("=x:2 s:1 s:3 =y:2 s:1 s:3", "=x:2 s:2 =y:2 s:2 s:4")
    == "=x:2/=x:2 s:1/? s:3/? ?/s:2 =y:2/=y:2 s:1/s:2 s:3/s:4"
}

type Face = x | y | z | other_x | unlabeled | blank

fn Face.word(self) -> Text {
  match self {
    :x | :y | :z => "cover={@name}:1"
    :other_x => "cover=x:2"
    :unlabeled | :blank => @name
  }
}

test "runs of two lengths are cut at every cover label that each has once, or else at none" (
  fronts: List<Face>,
  backs: List<Face>,
) {
  // The blank backs make sure that the lengths differ.
  runs = [
    fronts.first_items(6).map(face => face.word()),
    backs.first_items(6).map(face => face.word()) + List.filled(7, Text("blank")),
  ]
  sole = runs.map(run => run.filter(word => {
    word.starts_with("cover=") and runs.all(each => each.count(other => other == word) == 1)
  }))

  sheets = pair_flipped(
    required_forms,
    run_of("f", runs[0].join(" ")),
    run_of("b", runs[1].join(" ")).reversed(),
  )
  expect sheets.filter_map(sides => sides.cover().map(cover => Label.cover(cover).word()))
    == if sole[0] == sole[1] { sole[0] } else { [] }
}

// ## Rescans of one side

fn with_new(side: Side, named: Str, run: Str) -> Text {
  pair_new_side(required_forms, sheets_of(named), side, run_of("r", run))
    .map(sides => sides.word())
    .join(" ")
}

test "new backs take the place of the named backs, wherever those are among the fronts" {
  expect with_new(:back, "a:1/? ?/blank unlabeled/? ?/a:4", "blank a:2")
    == "a:1/a:2 unlabeled/blank"
  expect with_new(:back, "?/a:4", "a:2") == "?/a:2"
}

test "new backs that disagree with the kept fronts are paired only by their labels" {
  expect with_new(:back, "a:1/? a:3/? unlabeled/?", "blank a:4") == "a:1/? a:3/a:4 unlabeled"
  expect with_new(:back, "unlabeled/?", "blank blank") == "unlabeled/? ?/blank ?/blank"
  expect with_new(:back, "unlabeled/? a:1/?", "unlabeled a:2") == "unlabeled/? a:1/a:2 ?/unlabeled"
}

test "new fronts take the place of the named fronts, and are paired by the same rules" {
  expect with_new(:front, "?/a:2 a:3/? ?/blank", "a:1 unlabeled") == "a:1/a:2 unlabeled/blank"
  expect with_new(:front, "a:3/?", "a:1") == "a:1/?"
  expect with_new(:front, "?/unlabeled ?/a:4", "a:3") == "?/unlabeled a:3/a:4"
  expect with_new(:front, "?/a:2 ?/blank", "unlabeled a:1") == "unlabeled/? a:1/a:2 ?/blank"
}

test "a new run that disagrees with the kept sides pairs no form that isn't required" {
  expect with_new(:back, "s:1/? s:3/?", "s:2") == "s:1/? s:3/? ?/s:2"
  expect with_new(:front, "?/s:2 ?/s:4", "s:3") == "s:3/? ?/s:2 ?/s:4"
}

test "a cover among the kept sides confines a new miss to its own document" {
  expect with_new(:front, "?/unlabeled ?/cover=x:1 ?/unlabeled", "cover=x:1 unlabeled")
    == "?/unlabeled cover=x:1/cover=x:1 unlabeled/unlabeled"
}

test "only unpaired sides can get new backs or new fronts" {
  named = "a:1/? {each("a:3/a:4", "a:3", "[x:1]")}"
  expect with_new(:back, named, "a:4 a:2") fails :paired
  expect with_new(:front, named, "a:1 a:3") fails :paired
}

// ## Any misses

type Printing = two_pages | one_page | handwritten | separator
type Miss = neither | front | back | both
data Paper { printing: Printing, miss: Miss }

// Both sides of a sheet get that sheet's position, so the test knows which belong together.
test "whatever the runs miss, no content is lost, and uneven runs never mix two sheets" (
  stack: List<Paper>,
) {
  var fronts = List<Page>(), backs = List<Page>(), printed = 0
  for at, paper in stack.first_items(400) {
    next = Label.printed("a", PageNumber(printed + 1))
    (front, back): (Label, Label) = match paper.printing {
      :two_pages => (next, :printed("a", PageNumber(printed + 2)))
      :one_page => (next, :blank)
      :handwritten => (:unlabeled, :unlabeled)
      :separator => (:separator, :blank)
    }

    printed += [front, back].count(label => label is :printed(_, _))
    position = Position(at + 1)
    if paper.miss is :neither | :back { fronts.push(Page { run: "f", position, label: front }) }
    if paper.miss is :neither | :front { backs.push(Page { run: "b", position, label: back }) }
  }

  sheets = pair_flipped(required_forms, fronts, backs.reversed())
  kept = sheets.flat_map(sides => sides.pages())
  expect kept.filter(page => page.run == "f") == fronts
  expect kept.filter(page => page.run == "b" and page.label is not :blank)
    == backs.filter(page => page.label is not :blank)

  for sides in sheets {
    if fronts.size != backs.size and sides is :both(front, back) {
      expect front.position == back.position
    }
  }
}

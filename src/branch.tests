// Plays a branch with a paper stack and an unreliable scanner, which does just what it's asked.
// Each page's position is that of its paper sheet, so the test can tell where any page came from.
import ./documents
import ./forms { PageNumber, Requirement }
import ./names { Name }
import ./pages { Cover, Label, Page, Position, SheetCount, Side, Sides }
import ./pairing
import ./rescans { Rescan }
import ./samples { ScanKind }
import ./stacks { Stack }

type Printing =
  | two_pages
  | one_page
  | annotated  // One page, with a note on its back.
  | handwritten
  | pay_stub
  | separator
  | two_sided_separator

fn Printing.is_separator(self) -> Bool { self is :separator | :two_sided_separator }

data Paper { front: Page, back: Page }

fn Paper.page(self, side: Side) -> Page {
  if side is :front { @front } else { @back }
}

data Application { required: List<Requirement> = [], papers: List<Paper> = [] }

fn print_application(printings: [Printing]) -> Application {
  var application = Application {}, printed = 0
  for at, printing in printings {
    form = Name("form-{application.required.size}")
    next = Label.printed(form, PageNumber(printed + 1))
    (front, back): (Label, Label) = match printing {
      :two_pages => (next, :printed(form, PageNumber(printed + 2)))
      :one_page => (next, :blank)
      :annotated => (next, :unlabeled)
      :handwritten => (:unlabeled, :unlabeled)
      :pay_stub => (:unlabeled, :blank)
      :separator => (:separator, :blank)
      :two_sided_separator => (:separator, :separator)
    }

    position = Position(at + 1)
    application.papers.push(Paper {
      front: Page { run: "f", position, label: front },
      back: Page { run: "b", position, label: back },
    })

    printed += [front, back].count(label => label is :printed(_, _))
    if printed > 0 and (printing.is_separator() or at == printings.size - 1) {
      application.required.push(Requirement { form, page_count: PageNumber(printed) })
      printed = 0
    }
  }

  application
}

// Each two-sided separator that has a document after it becomes a cover with the right count.
fn Application.with_covers(self) -> Application {
  var papers = copy @papers
  for at, paper in @papers {
    rest = @papers[at + 1..]
    count = rest.find_where(later => later.front.label is :separator) else rest.size
    if paper.back.label is :separator and count > 0 {
      label = Label.cover(Cover { name: Name("cover-{at}"), count: SheetCount(count) })
      papers[at].front.label = label
      papers[at].back.label = label
    }
  }

  Application { required: @required, papers }
}

fn Application.with_and_without_covers(self) -> List<Application> {
  covered = @with_covers()
  if covered == self { [covered] } else { [self, covered] }
}

type Slip =
  | missed
  | fed_again(from: Size)  // After this sheet, the stretch from that one to it is fed again.
  | misread(Label)

// What goes wrong with one side of one sheet. Sheets are given by their indexes.
data Misfeed { side: Side, at: Size, slip: Slip }

fn on_both_sides(at: Size, slip: Slip) -> List<Misfeed> {
  Side.all.map(side => Misfeed { side, at, slip })
}

// Each way to miss just one side.
fn Application.missed_sides(self) -> List<Misfeed> {
  List.filled_by(@papers.size, at => on_both_sides(at, :missed)).flat_map(both => both)
}

// Returns what the scanner sees of that side, in the order of the paper.
fn scan_side(papers: [Paper], side: Side, misfeeds: [Misfeed]) -> List<Page> {
  printed = papers.map(paper => paper.page(side))
  var seen: List<List<Page>> = printed.map(page => [page])
  for Misfeed { at, slip, .. } in misfeeds.filter(misfeed => misfeed.side == side) {
    match slip {
      :missed => seen[at].clear()
      :fed_again(from) => seen[at].extend(printed[from..=at])
      :misread(label) => seen[at][0].label = label
    }
  }

  seen.flat_map(run => run)
}

// In a duplex scan, a sheet that's missed or fed again has to be so on both sides.
fn first_scan(application: Application, misfeeds: [Misfeed], kind: ScanKind = :flipped) -> Stack {
  fronts = scan_side(application.papers, :front, misfeeds)
  backs = scan_side(application.papers, :back, misfeeds)
  var stack = Stack.new()
  _ = stack.fit(:end, match kind {
    :flipped => pairing.pair_flipped(application.required, fronts, backs.reversed())
    :duplex => {
      expect fronts.size == backs.size
      pairing.pair_duplex(pages_on(List.filled_by(fronts.size, at => Paper {
        front: fronts[at],
        back: backs[at],
      })))
    }
  })

  stack
}

// The pages on the sheets that a rescan replaces.
fn named_pages(rescan: Rescan, stack: Stack) -> List<Page> {
  :replace(numbers) = rescan.place else return []
  stack.sheets.filter(sheet => numbers.has(sheet.number)).flat_map(sheet => sheet.sides.pages())
}

// The page as it is on the paper, even if its label was misread.
fn as_printed(page: Page, papers: [Paper]) -> Page {
  pages_on(papers).first_where(real => real.run == page.run and real.position == page.position)
    else page
}

fn is_wanted(page: Page, rescan: Rescan, named: [Page]) -> Bool {
  (page.label is not :blank and named.has(page)) or rescan.missing.any(range => {
    page.label is :printed(form, number)
      and form == range.form
      and range.first <= number <= range.last
  })
}

// A repeated stretch may begin with a cover too, but then it has that cover twice.
fn is_for_cover(rescan: Rescan, named: [Page]) -> Bool {
  rescan.fault is :duplicate | :separator | :miscount
    and named.first()?.label is some(:cover(_))
    and not named[2..].any(page => page.label.is_divider())
}

// A cover's line asks for its whole document. If its sheets run on into the next document, they're
// scanned too, with the cover or the separator that was missed. Sheets of an earlier one are spare.
fn is_recounted(paper: Paper, named: [Page], seen: [Page]) -> Bool {
  :cover(cover) = named[0].label else panic("a cover's line begins with its cover")
  behind_cover = paper.front.position - named[0].position
  is_named = named.has(paper.front) or named.has(paper.back)
  is_missed_divider = paper.front.label.is_divider()
    and not (seen.has(paper.front) or seen.has(paper.back))
    and named.any(page => page.position > paper.front.position)
  behind_cover >= 0 and (behind_cover <= cover.count or is_named or is_missed_divider)
}

// Whether a printed page comes ahead of this sheet in its own document.
fn follows_its_form(paper: Paper, papers: [Paper]) -> Bool {
  papers.last_where(other => {
    other.front.position < paper.front.position and other.front.label is not :unlabeled
  })?.front.label is some(:printed(_, _))
}

const spare_separator = Sides.single(Page { run: "s", position: 1, label: :separator })

// Works through one list as README.md says to: each rescan has the named sheets and the missing
// pages, and no sheet of paper is scanned twice. A named blank is a sheet to look for only if that
// sheet's other side was never seen.
fn carry_out(list: [Rescan], papers: [Paper], edit stack: Stack) {
  var waiting = copy papers
  for rescan in list {
    named = named_pages(rescan, stack).map(page => as_printed(page, papers))
    seen = stack.sheets.flat_map(sheet => sheet.sides.pages())
    for_cover = is_for_cover(rescan, named)
    wanted = waiting.filter(paper => {
      if for_cover { return is_recounted(paper, named, seen) }
      is_wanted(paper.front, rescan, named)
        or is_wanted(paper.back, rescan, named)
        or (named.has(paper.back) and not seen.has(paper.front))
        or (named.has(paper.front) and not seen.has(paper.back))
    })

    waiting.retain(paper => not wanted.has(paper))

    var scanned = wanted.map(paper => Sides.both(paper.front, paper.back))
    if rescan.place is :end { scanned.insert(0, spare_separator) }
    if rescan.fault is :separator and not for_cover {
      scanned.insert(wanted.count(paper => follows_its_form(paper, papers)), spare_separator)
    }

    _ = stack.fit(rescan.place, scanned)
  }
}

// Returns each released document's pages. One list has to be enough, unless a test says why its
// faults can hide others.
fn released_from(take stack: Stack, application: Application, lists: Int = 1) -> List<List<Page>> {
  Application { required, papers } = application
  for _ in 0..lists {
    carry_out(rescans.needed(required, stack.sheets), papers, edit stack)
  }

  release(stack, required)
}

// The stack has to have nothing left to rescan.
fn release(stack: Stack, required: [Requirement]) -> List<List<Page>> {
  expect rescans.needed(required, stack.sheets) == []
  documents.assemble(required, stack.sheets).map(document => document.pages)
}

fn pages_on(papers: [Paper]) -> List<Page> { papers.flat_map(paper => [paper.front, paper.back]) }

fn in_paper_order(pages: [Page]) -> List<Page> {
  pages.sorted_by(page => (page.position, page.run == "b"))
}

fn printed_pages(pages: [Page]) -> List<Page> { pages.filter(page => page.label is :printed(_, _)) }

fn Application.requires_any(self, pages: [Page]) -> Bool {
  pages.any(page => page.label is :printed(form, _) and @required.any(one => one.form == form))
}

// What an analyst should get: all that's between each two dividers, with the required forms
// first.
fn documents_in(application: Application) -> List<List<Page>> {
  application.papers
    .split_where(paper => paper.front.label.is_divider())
    .map(between => pages_on(between).filter(page => page.label is not :blank))
    .filter(pages => not pages.is_empty())
    .sorted_by(pages => not application.requires_any(pages))
}

// After this scan and one list, each page is released once, in its place in its document.
fn expect_mended(application: Application, misfeeds: [Misfeed], kind: ScanKind = :flipped) {
  stack = first_scan(application, misfeeds, kind)
  expect released_from(stack, application) == documents_in(application)
}

table Feed | copies: Int {
  once     | 1
  missed   | 0
  twice    | 2
}

fn Feed.misfeeds(self, side: Side, at: Size) -> List<Misfeed> {
  match self {
    :once => []
    :missed => [Misfeed { side, at, slip: :missed }]
    :twice => [Misfeed { side, at, slip: :fed_again(at) }]
  }
}

// Sheets that stick together are one whose back is missed, and then one whose front is.
data Mishap { front: Feed, back: Feed }

// A sheet along with how it feeds, so that the two can be generated together.
data Plan { printing: Printing, mishap: Mishap? }

fn clean(printings: [Printing]) -> List<Plan> {
  printings.map(printing => Plan { printing, mishap: none })
}

fn misfed(printing: Printing, front: Feed, back: Feed) -> Plan {
  Plan { printing, mishap: Mishap { front, back } }
}

// Returns the paper, and the misfeeds of its first scan.
fn planned(plans: [Plan]) -> (Application, List<Misfeed>) {
  var misfeeds = List<Misfeed>()
  for at, plan in plans {
    mishap = plan.mishap else continue
    misfeeds.append(mishap.front.misfeeds(:front, at) + mishap.back.misfeeds(:back, at))
  }

  (print_application(plans.map(plan => plan.printing)), misfeeds)
}

fn is_every_form_seen(required: [Requirement], stack: Stack) -> Bool {
  seen = stack.sheets.flat_map(sheet => sheet.sides.printed())
  required.all(wanted => seen.any(((form, _)) => form == wanted.form))
}

// Many misfeeds can take three lists: unpaired sides, then a miscount, and then the miscount of a
// cover that its rescan brought in. A note that was paired with the wrong front brings its own
// sheet into that front's rescan. The sheet is then in the stack twice, which takes one more list.
// So does a form that wasn't seen, since it waits for all the sheets that are to be replaced.
fn expect_printed_pages_in_order(plans: [Plan]) {
  lists = 3 + plans.count(plan => plan.printing is :annotated)
  (printed, misfeeds) = planned(plans)
  for application in printed.with_and_without_covers() {
    stack = first_scan(application, misfeeds)
    for_unseen = if is_every_form_seen(application.required, stack) { 0 } else { 1 }
    released = released_from(stack, application, lists + for_unseen).flat_map(pages => pages)
    expect printed_pages(released) == printed_pages(pages_on(application.papers))
  }
}

test "doing what the lists ask releases every printed page once, in order" (plans: List<Plan>) {
  expect_printed_pages_in_order(plans.first_items(60))
}

test "rescans that each show up another duplicate come to an end" {
  expect_printed_pages_in_order([
    misfed(:handwritten, :once, :missed),
    misfed(:annotated, :twice, :missed),
    misfed(:annotated, :once, :twice),
    Plan { printing: :separator, mishap: none },
    misfed(:annotated, :missed, :twice),
    misfed(:handwritten, :twice, :once),
    misfed(:annotated, :once, :twice),
  ])
}

test "a form that wasn't seen is asked for after rescans that each show up another miscount" {
  expect_printed_pages_in_order(
    clean([:two_sided_separator, :pay_stub]) + [
      misfed(:two_sided_separator, :missed, :missed),
      misfed(:pay_stub, :once, :missed),
      misfed(:pay_stub, :missed, :missed),
      Plan { printing: :separator, mishap: none },
      misfed(:two_pages, :missed, :missed),
    ]
  )
}

// How many more fronts than backs the mishap gives.
fn Mishap.drift(self) -> Int { @front.copies - @back.copies }

// Drops the mishaps that could leave the runs looking as if they were in step. Those are one that
// hits both runs alike, and one that offsets another with no landmark between the two. A landmark
// is a sheet that fed properly, and whose sides can be told to belong together.
fn without_offsetting_mishaps(plans: [Plan]) -> List<Plan> {
  are_separators_landmarks = plans.all(plan => {
    not plan.printing.is_separator()
      or (plan.printing is :two_sided_separator and plan.mishap is none)
  })

  var kept = List<Plan>(), direction = 0
  for plan in plans {
    drift = plan.mishap?.drift() else 0
    if drift != 0 and drift.sign() != -direction {
      kept.push(plan)
      direction = drift.sign()
    } else {
      kept.push(Plan { ..plan, mishap: none })
      if plan.printing is :two_pages
          or (plan.printing.is_separator() and are_separators_landmarks) {
        direction = 0
      }
    }
  }

  kept
}

test "after misfeeds that put the runs out of step, every page is released once, in its document" (
  plans: List<Plan>,
) {
  (printed, misfeeds) = planned(without_offsetting_mishaps(plans.first_items(60)))
  for application in printed.with_and_without_covers() { expect_mended(application, misfeeds) }
}

// Generated misfeeds seldom leave the runs with one length, so this builds such runs.
test "nothing is lost or doubled when each run has one misfeed, with a landmark between them" (
  before: List<Printing>,
  after: List<Printing>,
) {
  feed = each(Feed.missed, :twice)
  (first, second) = each((feed, Feed.once), (Feed.once, feed))
  printing = each(Printing.pay_stub, :handwritten, :one_page)
  landmark = each(Printing.two_pages, :two_sided_separator)
  between = before.first_items(6) + [landmark] + after.first_items(6)
  plans = [misfed(printing, first, second)]
    + clean(between.filter(other => other is not :separator))
    + [misfed(printing, second, first)]

  (application, misfeeds) = planned(plans)
  expect_mended(application, misfeeds)
}

test "nothing is doubled when one run repeats a side of a two-page sheet, and the other a note" {
  (first, second) = each((Feed.once, Feed.twice), (Feed.twice, Feed.once))
  (application, misfeeds) =
    planned([misfed(:two_pages, first, second), misfed(:handwritten, second, first)])
  expect_mended(application, misfeeds)
}

type Accident = stuck_to_the_next | left_out | fed_twice

// An accident that hits both runs alike shows only by the printed pages that it hides or repeats.
test "nothing is lost or doubled when both runs hide or repeat a page of a form that was seen" (
  before: List<Printing>,
  next: Printing,
  after: List<Printing>,
) {
  (printing, accident) = (each(Printing.all), each(Accident.all))
  middle: List<Plan> = match accident {
    :stuck_to_the_next => [misfed(printing, :once, :missed), misfed(next, :missed, :once)]
    :left_out => [misfed(printing, :missed, :missed)]
    :fed_twice => [misfed(printing, :twice, :twice)]
  }

  plans = clean(before.first_items(6)) + middle + clean(after.first_items(6))
  (application, misfeeds) = planned(plans)
  on_paper = printed_pages(pages_on(application.papers))
  stack = first_scan(application, misfeeds)
  scanned = printed_pages(stack.sheets.flat_map(sheet => sheet.sides.pages()))
  if scanned != on_paper and is_every_form_seen(application.required, stack) {
    expect_mended(application, misfeeds)
  }
}

test "after a stretch is fed twice in a row, one list gets each page released once, in its document" (
  printings: List<Printing>,
) {
  set_time_limit(120s)
  application = print_application(printings.first_items(10)).requiring_one_form_in(2)
  for variant in application.with_and_without_covers() {
    for last in 0..variant.papers.size {
      for first in 0..=last {
        if variant.requires_any(pages_on(variant.papers[first..=last])) {
          expect_jam_is_mended(variant, first, last)
        }
      }
    }
  }
}

// That stretch is fed twice in a row in a duplex scan, in both runs of a flipped one, and in each.
fn expect_jam_is_mended(application: Application, first: Size, last: Size) {
  jam = on_both_sides(last, :fed_again(first))
  for kind in ScanKind.all { expect_mended(application, jam, kind) }
  for in_one_run in jam { expect_mended(application, [in_one_run]) }
}

// The papers come after enough separators to make the most sheets that a packet may have.
fn expect_room_for_rescans(application: Application, missed: Misfeed) {
  papers = application.papers
  var stack = Stack.new()
  _ = stack.fit(:end, List.filled(stacks.max_sheets - papers.size, spare_separator))
  _ = stack.fit(:end, first_scan(application, [missed]).sheets.map(sheet => sheet.sides))
  released = released_from(stack, application)
  expect in_paper_order(released.flat_map(pages => pages))
    == pages_on(papers.sorted_by(paper => paper.front.position))
      .filter(page => page.label.is_content())
}

test "the thickest packet has room for its rescan when a sheet that's out of order loses its front" {
  var application = print_application([:two_pages, :one_page])
  application.papers.reverse()
  expect_room_for_rescans(application, Misfeed { side: :front, at: 0, slip: :missed })
}

// Each document's sheets are in any order.
test "the thickest packet has room for its rescans, whichever one side is missed" (
  sheets: List<(Printing, u8)>,
  missed: u8,
  side: Side,
) {
  set_time_limit(120s)
  drawn = sheets.first_items(8) + [(Printing.two_pages, missed)]
  Application { required, papers } = print_application(drawn.map(sheet => sheet.0))
  shuffled = papers
    .chunks_by(paper => paper.front.label is :separator)
    .flat_map(document => document.sorted_by(paper => drawn[paper.front.position - 1].1))
  for variant in Application { required, papers: shuffled }.with_and_without_covers() {
    expect_room_for_rescans(variant, Misfeed { side, at: Int(missed) % papers.size, slip: :missed })
  }
}

test "a clean scan is released at once, with nothing left out but blanks and separators" (
  printings: List<Printing>,
) {
  application = print_application(printings.first_items(60))
  Application { required, papers } = application
  stack = first_scan(application, [])
  released = release(stack, required).flat_map(pages => pages)
  content = pages_on(papers).filter(page => page.label is not :blank | :separator)
  expect released.sorted_by(page => page.position) == content
}

test "a sheet with an odd page and the next is never asked for if it fed properly" (
  plans: List<Plan>,
) {
  (application, misfeeds) = planned(plans.first_items(60))
  stack = first_scan(application, misfeeds)
  for rescan in rescans.needed(application.required, stack.sheets) {
    named = named_pages(rescan, stack)
    for at, paper in application.papers {
      if misfeeds.any(misfeed => misfeed.at == at) { continue }
      if paper.back.label is :printed(_, number) and number % 2 == 0 {
        expect not is_wanted(paper.front, rescan, named)
          and not is_wanted(paper.back, rescan, named)
      }
    }
  }
}

// ## A cover ahead of each document

// Each document has a separator ahead of it, and none inside. The first is a required form.
fn separated_application(drawn: [List<Printing>]) -> Application {
  bodies = drawn.first_items(4).map(body => body.filter(each => not each.is_separator()))
  printings = ([[Printing.one_page]] + bodies)
    .filter(body => not body.is_empty())
    .flat_map(body => [Printing.two_sided_separator] + body.first_items(5))
  print_application(printings)
}

fn covered_application(drawn: [List<Printing>]) -> Application {
  separated_application(drawn).with_covers()
}

// The positions of the paper that a line asks for, or that its place is beside.
fn positions_asked(rescan: Rescan, stack: Stack, papers: [Paper]) -> List<Position> {
  numbers: List<Int> = match rescan.place {
    :end => panic("no form went unseen")
    :before(number) | :after(number) => [number]
    :replace(replaced) => replaced
  }

  named = named_pages(Rescan { ..rescan, place: :replace(numbers) }, stack)
  pages_on(papers)
    .filter(page => named.has(page) or is_wanted(page, rescan, named))
    .map(page => page.position)
}

test "one missed side costs only its document, or a cover and the documents on either side" (
  drawn: List<List<Printing>>,
) {
  application = covered_application(drawn)
  Application { required, papers } = application
  for missed in application.missed_sides() {
    // The covers around the missed side, by their positions, which count from 1.
    ahead = papers[..missed.at].last_where(paper => paper.front.label.is_cover())?.front.position
    behind =
      papers[missed.at + 1..].first_where(paper => paper.front.label.is_cover())?.front.position
    stack = first_scan(application, [missed])
    for rescan in rescans.needed(required, stack.sheets) {
      for position in positions_asked(rescan, stack, papers) {
        expect (ahead else 0) < position < (behind else papers.size + 1)
      }
    }

    expect_mended(application, [missed])
  }
}

test "with covers, any one sheet that's left out or fed twice is released once, in its document" (
  drawn: List<List<Printing>>,
) {
  application = covered_application(drawn)
  for at in 0..application.papers.size {
    for slip in [Slip.missed, :fed_again(at)] {
      expect_mended(application, on_both_sides(at, slip))
    }
  }
}

test "with covers, any stretch that's fed twice in a row is released once, in its documents" (
  drawn: List<List<Printing>>,
) {
  set_time_limit(120s)
  covered = covered_application(drawn.first_items(3).map(body => copy body.first_items(3)))
    .requiring_one_form_in(3)
  for application in [covered, covered.with_statements()] {
    for last in 0..application.papers.size {
      for first in 0..=last { expect_jam_is_mended(application, first, last) }
    }
  }
}

test "a document whose cover was left out is found by the count of the one before it" {
  left_out = misfed(:two_sided_separator, :missed, :missed)
  plans = clean([:two_sided_separator, :handwritten]) + [left_out] + clean([:handwritten])
  (application, misfeeds) = planned(plans)
  expect_mended(application.with_covers(), misfeeds)
}

test "a cover that was left out between two forms comes back with the line of the one before it" {
  left_out = misfed(:two_sided_separator, :missed, :missed)
  plans = clean([:two_sided_separator, :annotated, :handwritten]) + [left_out] + clean([:annotated])
  (application, misfeeds) = planned(plans)
  expect_mended(application.with_covers(), misfeeds)
}

// ## Forms that aren't required

// Drops requirements: of each that many forms, only the first stays required. The paper is the
// same.
fn Application.requiring_one_form_in(self, count: Size) -> Application {
  Application { required: @required.chunks(count).map(group => group[0]), papers: @papers }
}

// Gives one name to all the forms that aren't required, as monthly statements have.
fn Application.with_statements(self) -> Application {
  papers = @papers.map(paper => Paper {
    front: as_statement(paper.front, @required),
    back: as_statement(paper.back, @required),
  })

  Application { required: @required, papers }
}

fn as_statement(page: Page, required: [Requirement]) -> Page {
  :printed(form, number) = page.label else return page
  if forms.is_required(required, form) { return page }
  Page { ..page, label: :printed("statement", number) }
}

// Turns over the chosen sheets, apart from dividers and the sheets of required forms.
fn Application.upside_down(self, chosen: [Bool]) -> Application {
  var papers = copy @papers
  for at, paper in @papers {
    is_chosen = chosen.get(at) else false
    if is_chosen and not (paper.front.label.is_divider() or @requires_any([paper.front])) {
      papers[at].front.label = paper.back.label
      papers[at].back.label = paper.front.label
    }
  }

  Application { required: @required, papers }
}

test "statements keep their own pages, whichever way up they are and whichever side is missed" (
  drawn: List<List<Printing>>,
  turned: List<Bool>,
) {
  set_time_limit(120s)
  printed =
    separated_application(drawn).requiring_one_form_in(3).with_statements().upside_down(turned)
  for application in printed.with_and_without_covers() {
    expect_mended(application, [])
    for missed in application.missed_sides() { expect_mended(application, [missed]) }
  }
}

// ## Misread labels

// Where an unlabeled sheet may be after a misread. The last two are the two cases that README.md
// gives under "Misread labels".
type Leeway = in_place | out_of_order_in_its_document | in_another_document

fn leeway_after(application: Application, misread: Misfeed) -> Leeway {
  flipped = first_scan(application, [misread]).sheets
  is_out_of_step = flipped != first_scan(application, [misread], :duplex).sheets
  has_another_required_name = misread.slip is :misread(:printed(form, _))
    and application.papers[misread.at].page(misread.side).label is :printed(own_form, _)
    and form != own_form
    and forms.is_required(application.required, form)
  pairs_two_sheets =
    flipped.any(sheet => sheet.sides is :both(front, back) and front.position != back.position)

  if is_out_of_step and has_another_required_name { return :in_another_document }
  if pairs_two_sheets { :out_of_order_in_its_document } else { :in_place }
}

// The first scan reads this side with that label, and any rescan reads it properly.
fn expect_misread_is_mended(application: Application, side: Side, at: Size, label: Label) {
  misread = Misfeed { side, at, slip: :misread(label) }
  expect_mended(application, [misread], :duplex)

  // A flipped scan can take four lists: unpaired sides, then the misread page's twin that they hid,
  // then a sheet that its rescan doubled, and then a separator that was put in the wrong place.
  released = released_from(first_scan(application, [misread]), application, lists: 4)
  expected = documents_in(application)
  match leeway_after(application, misread) {
    :in_place => expect released == expected
    :out_of_order_in_its_document => expect released.map(pages => in_paper_order(pages)) == expected
    :in_another_document => {
      expect in_paper_order(released.flat_map(pages => pages))
        == in_paper_order(expected.flat_map(pages => pages))
      expect printed_documents(released) == printed_documents(expected)
    }
  }
}

fn printed_documents(all: [List<Page>]) -> List<List<Page>> {
  all.map(pages => printed_pages(pages)).filter(pages => not pages.is_empty())
}

// Tries each required page with each wrong label that `misreadings` gives for it.
fn expect_misreads_are_mended(
  drawn: [List<Printing>],
  misreadings: fn(Requirement, PageNumber) -> List<Label>,
) {
  printed = separated_application(drawn.first_items(3))
  for application in [printed, printed.requiring_one_form_in(3)].flat_map(
    each => each.with_and_without_covers()
  ) {
    for at, paper in application.papers {
      for side in Side.all {
        :printed(form, number) = paper.page(side).label else continue
        wanted = application.required.first_where(one => one.form == form) else continue
        for label in misreadings(wanted, number) {
          expect_misread_is_mended(application, side, at, label)
        }
      }
    }
  }
}

test "whichever required page's number is misread, each page is released once, in its document" (
  drawn: List<List<Printing>>,
) {
  set_time_limit(120s)
  expect_misreads_are_mended(drawn, (wanted, _) => {
    List.filled_by(wanted.page_count + 2, at => Label.printed(wanted.form, PageNumber(at + 1)))
  })
}

// A one-page form leaves no page beside the gap, so README.md says that it can go unnoticed.
test "whichever page's name is misread in a longer form, each page is released once, in its document" (
  drawn: List<List<Printing>>,
) {
  set_time_limit(120s)
  expect_misreads_are_mended(drawn, (wanted, number) => {
    if wanted.page_count == 1 { return [] }
    [Label.printed("misread", number), :printed("form-0", number), :printed("form-2", number)]
  })
}

test "a misread name that pairs sheets of two documents loses and doubles no page" {
  application = separated_application([[:one_page, :one_page, :pay_stub], [:two_pages]])
  expect_misread_is_mended(application, :back, at: 7, :printed("form-1", 2))
}

test "a misread name whose twin is unpaired loses and doubles no page" {
  application =
    separated_application([[:two_pages, :one_page, :pay_stub], [:two_pages, :two_pages]])
  expect_misread_is_mended(application, :front, at: 4, :printed("form-2", 3))
}

// ## Rescans of one side

// Scans one side of each line's paper again, as a run with this name and with these misfeeds, which
// count from the line's first sheet. `application` keeps track of which image the analyst should
// get.
fn rescan_side(
  side: Side,
  run: Name,
  misfeeds: [Misfeed],
  edit application: Application,
  edit stack: Stack,
) {
  for rescan in rescans.needed(application.required, stack.sheets) {
    named = named_pages(rescan, stack)
    var wanted = List<Paper>()
    for edit paper in application.papers {
      if not (named.has(paper.front) or named.has(paper.back)) { continue }
      if side is :front { paper.front.run = run } else { paper.back.run = run }
      wanted.push(paper)
    }

    var scanned = scan_side(wanted, side, misfeeds)
    if side is :back { scanned.reverse() }
    old_sides = stack.named_by(rescan.place)
    paired = pairing.pair_new_side(application.required, old_sides, side, scanned)
    _ = stack.fit(rescan.place, paired)
  }
}

// A page's run tells a kept image from a new one, and from one that gave way.
test "when one run misses a side, rescans of just that side release the right image of each page" (
  printings: List<Printing>,
) {
  set_time_limit(120s)
  printed = print_application(printings.first_items(10))
  for application in printed.with_and_without_covers() + [printed.requiring_one_form_in(3)] {
    for missed in application.missed_sides() {
      for first in Feed.all { expect_one_side_will_do(application, missed, first) }
    }
  }
}

// The first rescan feeds its first sheet as told. If that goes wrong too, the second doesn't.
fn expect_one_side_will_do(take application: Application, missed: Misfeed, first: Feed) {
  side = missed.side
  var stack = first_scan(application, [missed])
  rescan_side(side, "r", first.misfeeds(side, at: 0), edit application, edit stack)
  if first is not :once { rescan_side(side, "s", [], edit application, edit stack) }
  expect release(stack, application.required) == documents_in(application)
}

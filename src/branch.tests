// Plays a branch with a paper stack and an unreliable scanner, which does just what it's asked.
// Each page's position is that of its paper sheet, so the test can tell where any page came from.
import ./documents
import ./forms { PageNumber, Requirement }
import ./names { Name }
import ./pages { Cover, Label, Page, Position, SheetCount, Side, Sides }
import ./pairing
import ./rescans { Rescan }
import ./stacks { Stack }

type Printing =
  | two_pages
  | one_page
  | annotated  // One page, with a note on its back.
  | handwritten
  | pay_stub
  | separator
  | two_sided_separator

fn Printing.is_separator(self) -> Bool { self is :separator | :two_sided_separator }

table Feed | copies: Int {
  once     | 1
  missed   | 0
  twice    | 2
}

// Sheets that stick together are one whose back is missed, and then one whose front is.
data Mishap { front: Feed, back: Feed }
data Plan { printing: Printing, mishap: Mishap? }

data Paper { front: Page, back: Page, mishap: Mishap? }
data Application { required: List<Requirement> = [], papers: List<Paper> = [] }

fn print_application(plans: [Plan]) -> Application {
  var application = Application {}, printed = 0
  for at, plan in plans {
    form = Name("form-{application.required.size}")
    next = Label.printed(form, PageNumber(printed + 1))
    (front, back): (Label, Label) = match plan.printing {
      :two_pages => (next, :printed(form, PageNumber(printed + 2)))
      :one_page => (next, :blank)
      :annotated => (next, :unlabeled)
      :handwritten => (:unlabeled, :unlabeled)
      :pay_stub => (:unlabeled, :blank)
      :separator => (:separator, :blank)
      :two_sided_separator => (:separator, :separator)
    }

    position = Position(at + 1)
    application.papers.push(Paper {
      front: Page { run: "f", position, label: front },
      back: Page { run: "b", position, label: back },
      mishap: plan.mishap,
    })

    printed += [front, back].count(label => label is :printed(_, _))
    if printed > 0 and (plan.printing.is_separator() or at == plans.size - 1) {
      application.required.push(Requirement { form, page_count: PageNumber(printed) })
      printed = 0
    }
  }

  application
}

// Each two-sided separator that has a document after it becomes a cover with the right count.
fn Application.with_covers(self) -> Application {
  var papers = copy @papers
  for at, paper in @papers {
    rest = @papers[at + 1..]
    count = rest.find_where(later => later.front.label is :separator) else rest.size
    if paper.back.label is :separator and count > 0 {
      label = Label.cover(Cover { name: Name("cover-{at}"), count: SheetCount(count) })
      papers[at].front.label = label
      papers[at].back.label = label
    }
  }

  Application { required: @required, papers }
}

fn Application.with_and_without_covers(self) -> List<Application> {
  covered = @with_covers()
  if covered == self { [covered] } else { [self, covered] }
}

fn clean(printings: [Printing]) -> List<Plan> {
  printings.map(printing => Plan { printing, mishap: none })
}

fn misfed(printing: Printing, front: Feed, back: Feed) -> Plan {
  Plan { printing, mishap: Mishap { front, back } }
}

fn fed(page: Page, feed: Feed?) -> List<Page> { List.filled(feed?.copies else 1, page) }

fn first_scan(required: [Requirement], papers: [Paper]) -> Stack {
  fronts = papers.flat_map(paper => fed(paper.front, paper.mishap?.front))
  flipped = papers.reversed().flat_map(paper => fed(paper.back, paper.mishap?.back))
  var stack = Stack.new()
  _ = stack.fit(:end, pairing.pair_flipped(required, fronts, flipped))
  stack
}

// The pages on the sheets that a rescan replaces.
fn named_pages(rescan: Rescan, stack: Stack) -> List<Page> {
  :replace(numbers) = rescan.place else return []
  stack.sheets.filter(sheet => numbers.has(sheet.number)).flat_map(sheet => sheet.sides.pages())
}

// The page as it is on the paper, even if its label was misread.
fn as_printed(page: Page, papers: [Paper]) -> Page {
  pages_on(papers).first_where(real => real.run == page.run and real.position == page.position)
    else page
}

fn is_wanted(page: Page, rescan: Rescan, named: [Page]) -> Bool {
  (page.label is not :blank and named.has(page)) or rescan.missing.any(range => {
    page.label is :printed(form, number)
      and form == range.form
      and range.first <= number <= range.last
  })
}

// A repeated stretch may begin with a cover too, but then it has that cover twice.
fn is_for_cover(rescan: Rescan, named: [Page]) -> Bool {
  rescan.fault is :duplicate | :separator | :miscount
    and named.first()?.label is some(:cover(_))
    and not named[2..].any(page => page.label.is_divider())
}

// A cover's line asks for its whole document. If its sheets run on into the next document, they're
// scanned too, with the cover or the separator that was missed. Sheets of an earlier one are spare.
fn is_recounted(paper: Paper, named: [Page], seen: [Page]) -> Bool {
  :cover(cover) = named[0].label else panic("a cover's line begins with its cover")
  behind_cover = paper.front.position - named[0].position
  is_named = named.has(paper.front) or named.has(paper.back)
  is_missed_divider = paper.front.label.is_divider()
    and not (seen.has(paper.front) or seen.has(paper.back))
    and named.any(page => page.position > paper.front.position)
  behind_cover >= 0 and (behind_cover <= cover.count or is_named or is_missed_divider)
}

// Whether a printed page comes ahead of this sheet in its own document.
fn follows_its_form(paper: Paper, papers: [Paper]) -> Bool {
  papers.last_where(other => {
    other.front.position < paper.front.position and other.front.label is not :unlabeled
  })?.front.label is some(:printed(_, _))
}

const spare_separator = Sides.single(Page { run: "s", position: 1, label: :separator })

// Works through one list as README.md says to: each rescan has the named sheets and the missing
// pages, and no sheet of paper is scanned twice. A named blank is a sheet to look for only if that
// sheet's other side was never seen.
fn carry_out(list: [Rescan], papers: [Paper], edit stack: Stack) {
  var waiting = copy papers
  for rescan in list {
    named = named_pages(rescan, stack).map(page => as_printed(page, papers))
    seen = stack.sheets.flat_map(sheet => sheet.sides.pages())
    for_cover = is_for_cover(rescan, named)
    wanted = waiting.filter(paper => {
      if for_cover { return is_recounted(paper, named, seen) }
      is_wanted(paper.front, rescan, named)
        or is_wanted(paper.back, rescan, named)
        or (named.has(paper.back) and not seen.has(paper.front))
        or (named.has(paper.front) and not seen.has(paper.back))
    })

    waiting.retain(paper => not wanted.has(paper))

    var scanned = wanted.map(paper => Sides.both(paper.front, paper.back))
    if rescan.place is :end { scanned.insert(0, spare_separator) }
    if rescan.fault is :separator and not for_cover {
      scanned.insert(wanted.count(paper => follows_its_form(paper, papers)), spare_separator)
    }

    _ = stack.fit(rescan.place, scanned)
  }
}

fn released_after_rescans(application: Application, lists: Int = 3) -> List<List<Page>> {
  released_from(first_scan(application.required, application.papers), application, lists)
}

fn released_from(take stack: Stack, application: Application, lists: Int) -> List<List<Page>> {
  Application { required, papers } = application
  for _ in 0..lists {
    carry_out(rescans.needed(required, stack.sheets), papers, edit stack)
  }

  expect rescans.needed(required, stack.sheets) == []
  documents.assemble(required, stack.sheets).map(document => document.pages)
}

fn pages_on(papers: [Paper]) -> List<Page> { papers.flat_map(paper => [paper.front, paper.back]) }

fn in_paper_order(pages: [Page]) -> List<Page> {
  pages.sorted_by(page => (page.position, page.run == "b"))
}

fn printed_pages(pages: [Page]) -> List<Page> { pages.filter(page => page.label is :printed(_, _)) }

fn Application.requires_any(self, pages: [Page]) -> Bool {
  pages.any(page => page.label is :printed(form, _) and @required.any(one => one.form == form))
}

// What an analyst should get: all that's between each two dividers, with the required forms
// first.
fn documents_in(application: Application) -> List<List<Page>> {
  application.papers
    .split_where(paper => paper.front.label.is_divider())
    .map(between => pages_on(between).filter(page => page.label is not :blank))
    .filter(pages => not pages.is_empty())
    .sorted_by(pages => not application.requires_any(pages))
}

fn is_every_form_seen(required: [Requirement], stack: Stack) -> Bool {
  seen = stack.sheets.flat_map(sheet => sheet.sides.printed())
  required.all(wanted => seen.any(((form, _)) => form == wanted.form))
}

// A note that was paired with the wrong front brings its own sheet into that front's rescan. The
// sheet is then in the stack twice, which takes one more list. So does a form that wasn't seen,
// since it waits for all the sheets that are to be replaced.
fn expect_printed_pages_in_order(plans: [Plan]) {
  lists = 3 + plans.count(plan => plan.printing is :annotated)
  for application in print_application(plans).with_and_without_covers() {
    stack = first_scan(application.required, application.papers)
    for_unseen = if is_every_form_seen(application.required, stack) { 0 } else { 1 }
    released = released_from(stack, application, lists + for_unseen).flat_map(pages => pages)
    expect printed_pages(released) == printed_pages(pages_on(application.papers))
  }
}

test "doing what the lists ask releases every printed page once, in order" (plans: List<Plan>) {
  expect_printed_pages_in_order(plans.first_items(60))
}

test "rescans that each show up another duplicate come to an end" {
  expect_printed_pages_in_order([
    misfed(:handwritten, :once, :missed),
    misfed(:annotated, :twice, :missed),
    misfed(:annotated, :once, :twice),
    Plan { printing: :separator, mishap: none },
    misfed(:annotated, :missed, :twice),
    misfed(:handwritten, :twice, :once),
    misfed(:annotated, :once, :twice),
  ])
}

test "a form that wasn't seen is asked for after rescans that each show up another miscount" {
  expect_printed_pages_in_order(
    clean([:two_sided_separator, :pay_stub]) + [
      misfed(:two_sided_separator, :missed, :missed),
      misfed(:pay_stub, :once, :missed),
      misfed(:pay_stub, :missed, :missed),
      Plan { printing: :separator, mishap: none },
      misfed(:two_pages, :missed, :missed),
    ]
  )
}

// How many more fronts than backs the mishap gives.
fn Mishap.drift(self) -> Int { @front.copies - @back.copies }

// Drops the mishaps that could leave the runs looking as if they were in step. Those are one that
// hits both runs alike, and one that offsets another with no landmark between the two. A landmark
// is a sheet that fed properly, and whose sides can be told to belong together.
fn without_offsetting_mishaps(plans: [Plan]) -> List<Plan> {
  are_separators_landmarks = plans.all(plan => {
    not plan.printing.is_separator()
      or (plan.printing is :two_sided_separator and plan.mishap is none)
  })

  var kept = List<Plan>(), direction = 0
  for plan in plans {
    drift = plan.mishap?.drift() else 0
    if drift != 0 and drift.sign() != -direction {
      kept.push(plan)
      direction = drift.sign()
    } else {
      kept.push(Plan { ..plan, mishap: none })
      if plan.printing is :two_pages
          or (plan.printing.is_separator() and are_separators_landmarks) {
        direction = 0
      }
    }
  }

  kept
}

test "after misfeeds that put the runs out of step, every page is released once, in its document" (
  plans: List<Plan>,
) {
  printed = print_application(without_offsetting_mishaps(plans.first_items(60)))
  for application in printed.with_and_without_covers() {
    expect released_after_rescans(application) == documents_in(application)
  }
}

// Generated misfeeds seldom leave the runs with one length, so this builds such runs.
test "nothing is lost or doubled when each run has one misfeed, with a landmark between them" (
  before: List<Printing>,
  after: List<Printing>,
) {
  feed = each(Feed.missed, :twice)
  (first, second) = each((feed, Feed.once), (Feed.once, feed))
  printing = each(Printing.pay_stub, :handwritten, :one_page)
  landmark = each(Printing.two_pages, :two_sided_separator)
  between = before.first_items(6) + [landmark] + after.first_items(6)
  plans = [misfed(printing, first, second)]
    + clean(between.filter(other => other is not :separator))
    + [misfed(printing, second, first)]

  application = print_application(plans)
  expect released_after_rescans(application) == documents_in(application)
}

test "nothing is doubled when one run repeats a side of a two-page sheet, and the other a note" {
  (first, second) = each((Feed.once, Feed.twice), (Feed.twice, Feed.once))
  application =
    print_application([misfed(:two_pages, first, second), misfed(:handwritten, second, first)])
  expect released_after_rescans(application) == documents_in(application)
}

type Accident = stuck_to_the_next | left_out | fed_twice

// An accident that hits both runs alike shows only by the printed pages that it hides or repeats.
test "nothing is lost or doubled when both runs hide or repeat a page of a form that was seen" (
  before: List<Printing>,
  next: Printing,
  after: List<Printing>,
) {
  (printing, accident) = (each(Printing.all), each(Accident.all))
  middle: List<Plan> = match accident {
    :stuck_to_the_next => [misfed(printing, :once, :missed), misfed(next, :missed, :once)]
    :left_out => [misfed(printing, :missed, :missed)]
    :fed_twice => [misfed(printing, :twice, :twice)]
  }

  plans = clean(before.first_items(6)) + middle + clean(after.first_items(6))
  application = print_application(plans)
  on_paper = printed_pages(pages_on(application.papers))
  stack = first_scan(application.required, application.papers)
  scanned = printed_pages(stack.sheets.flat_map(sheet => sheet.sides.pages()))
  if scanned != on_paper and is_every_form_seen(application.required, stack) {
    expect released_after_rescans(application) == documents_in(application)
  }
}

type Jammed = duplex | both_runs | fronts | backs

// Every second form isn't required.
test "after a stretch is fed twice in a row, one list gets each page released once, in its document" (
  printings: List<Printing>,
) {
  set_time_limit(120s)
  var application = print_application(clean(printings.first_items(10)))
  application.required = application.required.chunks(2).map(pair => pair[0])
  for variant in application.with_and_without_covers() { expect_jams_are_mended(variant) }
}

// Tries every stretch that has a required page.
fn expect_jams_are_mended(application: Application) {
  papers = application.papers
  for to in 1..=papers.size {
    for from in 0..to {
      if not application.requires_any(pages_on(papers[from..to])) { continue }
      for jammed in Jammed.all {
        stack = jammed_scan(application, from, to, jammed)
        expect released_from(stack, application, lists: 1) == documents_in(application)
      }
    }
  }
}

// The papers in that range are fed twice in a row.
fn jammed_scan(application: Application, from: Size, to: Size, jammed: Jammed) -> Stack {
  Application { required, papers } = application
  refed = papers[..to] + papers[from..]
  fronts = (if jammed is :backs { papers[..] } else { refed[..] }).map(paper => paper.front)
  backs = (if jammed is :fronts { papers[..] } else { refed[..] }).map(paper => paper.back)
  var stack = Stack.new()
  _ = stack.fit(:end, match jammed {
    :duplex => pairing.pair_duplex(pages_on(refed))
    :both_runs | :fronts | :backs => pairing.pair_flipped(required, fronts, backs.reversed())
  })

  stack
}

// The papers come after enough separators to make the most sheets that a packet may have.
fn expect_room_for_rescans(required: [Requirement], papers: [Paper]) {
  var stack = Stack.new()
  _ = stack.fit(:end, List.filled(stacks.max_sheets - papers.size, spare_separator))
  _ = stack.fit(:end, first_scan(required, papers).sheets.map(sheet => sheet.sides))
  released = released_from(stack, Application { required, papers }, lists: 1)
  expect in_paper_order(released.flat_map(pages => pages))
    == pages_on(papers.sorted_by(paper => paper.front.position))
      .filter(page => page.label.is_content())
}

test "the thickest packet has room for its rescan when a sheet that's out of order loses its front" {
  Application { required, papers } =
    print_application(clean([:two_pages]) + [misfed(:one_page, :missed, :once)])
  expect_room_for_rescans(required, papers.reversed())
}

// Each document's sheets are in any order.
test "the thickest packet has room for its rescans, whichever one side is missed" (
  sheets: List<(Printing, u8)>,
  missed: u8,
  is_front: Bool,
) {
  set_time_limit(120s)
  drawn = sheets.first_items(8) + [(Printing.two_pages, missed)]
  Application { required, papers } = print_application(clean(drawn.map(sheet => sheet.0)))
  var shuffled = papers
    .chunks_by(paper => paper.front.label is :separator)
    .flat_map(document => document.sorted_by(paper => drawn[paper.front.position - 1].1))
  shuffled[Int(missed) % papers.size].mishap = if is_front {
    Mishap { front: :missed, back: :once }
  } else {
    Mishap { front: :once, back: :missed }
  }

  for variant in Application { required, papers: shuffled }.with_and_without_covers() {
    expect_room_for_rescans(required, variant.papers)
  }
}

test "a clean scan is released at once, with nothing left out but blanks and separators" (
  printings: List<Printing>,
) {
  Application { required, papers } = print_application(clean(printings.first_items(60)))
  stack = first_scan(required, papers)
  expect rescans.needed(required, stack.sheets) == []

  released = documents.assemble(required, stack.sheets).flat_map(document => document.pages)
  content = pages_on(papers).filter(page => page.label is not :blank | :separator)
  expect released.sorted_by(page => page.position) == content
}

test "a sheet with an odd page and the next is never asked for if it fed properly" (
  plans: List<Plan>,
) {
  Application { required, papers } = print_application(plans.first_items(60))
  stack = first_scan(required, papers)
  for rescan in rescans.needed(required, stack.sheets) {
    named = named_pages(rescan, stack)
    for paper in papers {
      if paper.mishap is none and paper.back.label is :printed(_, number) and number % 2 == 0 {
        expect not is_wanted(paper.front, rescan, named)
          and not is_wanted(paper.back, rescan, named)
      }
    }
  }
}

// ## A cover ahead of each document

// Each document has a separator ahead of it, and none inside. The first is a required form.
fn separated_application(drawn: [List<Printing>]) -> Application {
  bodies = drawn.first_items(4).map(body => body.filter(each => not each.is_separator()))
  printings = ([[Printing.one_page]] + bodies)
    .filter(body => not body.is_empty())
    .flat_map(body => [Printing.two_sided_separator] + body.first_items(5))
  print_application(clean(printings))
}

fn covered_application(drawn: [List<Printing>]) -> Application {
  separated_application(drawn).with_covers()
}

// The positions of the paper that a line asks for, or that its place is beside.
fn positions_asked(rescan: Rescan, stack: Stack, papers: [Paper]) -> List<Position> {
  numbers: List<Int> = match rescan.place {
    :end => panic("no form went unseen")
    :before(number) | :after(number) => [number]
    :replace(replaced) => replaced
  }

  named = named_pages(Rescan { ..rescan, place: :replace(numbers) }, stack)
  pages_on(papers)
    .filter(page => named.has(page) or is_wanted(page, rescan, named))
    .map(page => page.position)
}

test "one missed side costs only its document, or a cover and the documents on either side" (
  drawn: List<List<Printing>>,
) {
  clean_copy = covered_application(drawn)
  Application { required, papers } = clean_copy
  for missed in 0..papers.size {
    // The covers around the missed side, by their positions, which count from 1.
    ahead = papers[..missed].last_where(paper => paper.front.label.is_cover())?.front.position
    behind = papers[missed + 1..].first_where(paper => paper.front.label.is_cover())?.front.position
    for (front, back) in [(Feed.missed, Feed.once), (Feed.once, Feed.missed)] {
      var application = copy clean_copy
      application.papers[missed].mishap = Mishap { front, back }
      stack = first_scan(application.required, application.papers)
      for rescan in rescans.needed(required, stack.sheets) {
        for position in positions_asked(rescan, stack, papers) {
          expect (ahead else 0) < position < (behind else papers.size + 1)
        }
      }

      expect released_after_rescans(application, lists: 1) == documents_in(application)
    }
  }
}

test "with covers, any one sheet that's left out or fed twice is released once, in its document" (
  drawn: List<List<Printing>>,
) {
  clean_copy = covered_application(drawn)
  for at in 0..clean_copy.papers.size {
    for feed in [Feed.missed, Feed.twice] {
      var application = copy clean_copy
      application.papers[at].mishap = Mishap { front: feed, back: feed }
      expect released_after_rescans(application) == documents_in(application)
    }
  }
}

test "with covers, any stretch that's fed twice in a row is released once, in its documents" (
  drawn: List<List<Printing>>,
) {
  set_time_limit(120s)
  covered = covered_application(drawn.first_items(3).map(body => copy body.first_items(3)))
  for application in [covered.with_extras(), covered.with_statements()] {
    for to in 1..=application.papers.size {
      for from in 0..to {
        for jammed in Jammed.all {
          stack = jammed_scan(application, from, to, jammed)
          expect released_from(stack, application, lists: 2) == documents_in(application)
        }
      }
    }
  }
}

test "a document whose cover was left out is found by the count of the one before it" {
  left_out = misfed(:two_sided_separator, :missed, :missed)
  plans = clean([:two_sided_separator, :handwritten]) + [left_out] + clean([:handwritten])
  application = print_application(plans).with_covers()
  expect released_after_rescans(application, lists: 1) == documents_in(application)
}

test "a cover that was left out between two forms comes back with the line of the one before it" {
  left_out = misfed(:two_sided_separator, :missed, :missed)
  plans = clean([:two_sided_separator, :annotated, :handwritten]) + [left_out] + clean([:annotated])
  application = print_application(plans).with_covers()
  expect released_after_rescans(application, lists: 1) == documents_in(application)
}

// ## Forms that aren't required

// Only every third form stays required.
fn Application.with_extras(self) -> Application {
  Application { required: @required.chunks(3).map(three => three[0]), papers: @papers }
}

// The same, but the others all get one name, as monthly statements have.
fn Application.with_statements(self) -> Application {
  required = @with_extras().required
  papers = @papers.map(paper => Paper {
    ..paper,
    front: as_statement(paper.front, required),
    back: as_statement(paper.back, required),
  })

  Application { required, papers }
}

fn as_statement(page: Page, required: [Requirement]) -> Page {
  :printed(form, number) = page.label else return page
  if forms.is_required(required, form) { return page }
  Page { ..page, label: :printed("statement", number) }
}

// Turns over the chosen sheets, apart from dividers and the sheets of required forms.
fn Application.upside_down(self, chosen: [Bool]) -> Application {
  var papers = copy @papers
  for at, paper in @papers {
    is_chosen = chosen.get(at) else false
    if is_chosen and not (paper.front.label.is_divider() or @requires_any([paper.front])) {
      papers[at].front.label = paper.back.label
      papers[at].back.label = paper.front.label
    }
  }

  Application { required: @required, papers }
}

test "statements keep their own pages, whichever way up they are and whichever side is missed" (
  drawn: List<List<Printing>>,
  turned: List<Bool>,
) {
  set_time_limit(120s)
  printed = separated_application(drawn).with_statements().upside_down(turned)
  for clean_copy in printed.with_and_without_covers() {
    expect released_after_rescans(clean_copy, lists: 1) == documents_in(clean_copy)
    for missed in 0..clean_copy.papers.size {
      for (front, back) in [(Feed.missed, Feed.once), (Feed.once, Feed.missed)] {
        var application = copy clean_copy
        application.papers[missed].mishap = Mishap { front, back }
        expect released_after_rescans(application, lists: 1) == documents_in(application)
      }
    }
  }
}

// ## Misread labels

// The first scan reads this page with that label, and any rescan reads it properly.
fn expect_misread_is_mended(application: Application, misread: Page, label: Label) {
  read = pages_on(application.papers)
    .map(page => if page == misread { Page { ..page, label } } else { page })
  sheets = read.chunks(2)
  (fronts, backs) = (sheets.map(sides => sides[0]), sheets.map(sides => sides[1]))
  flipped = pairing.pair_flipped(application.required, fronts, backs.reversed())
  duplex = pairing.pair_duplex(read)
  has_other_required_name = label is :printed(form, _)
    and misread.label is :printed(own_form, _)
    and form != own_form
    and forms.is_required(application.required, form)

  // Unpaired sides can hide the misread page's twin, and a sheet that's then in the stack twice
  // takes one more list.
  for (scanned, lists) in [(duplex, 2), (flipped, 4)] {
    var stack = Stack.new()
    _ = stack.fit(:end, scanned)
    released = released_from(stack, application, lists)

    // README.md names the two misreads after which an unlabeled sheet may move. It can change
    // documents only if a page took another required form's name, and that put the runs out of
    // step.
    expected = documents_in(application)
    if has_other_required_name and scanned != duplex {
      expect in_paper_order(released.flat_map(pages => pages))
        == in_paper_order(expected.flat_map(pages => pages))
      expect printed_documents(released) == printed_documents(expected)
    } else if scanned.any(
      sides => sides is :both(front, back) and front.position != back.position
    ) {
      expect released.map(pages => in_paper_order(pages)) == expected
    } else {
      expect released == expected
    }
  }
}

fn printed_documents(all: [List<Page>]) -> List<List<Page>> {
  all.map(pages => printed_pages(pages)).filter(pages => not pages.is_empty())
}

// Tries each required page with each wrong label that `misreadings` gives for it.
fn expect_misreads_are_mended(
  drawn: [List<Printing>],
  misreadings: fn(Requirement, PageNumber) -> List<Label>,
) {
  printed = separated_application(drawn.first_items(3))
  for application in [printed, printed.with_extras()].flat_map(
    each => each.with_and_without_covers()
  ) {
    for page in pages_on(application.papers) {
      :printed(form, number) = page.label else continue
      wanted = application.required.first_where(one => one.form == form) else continue
      for label in misreadings(wanted, number) {
        expect_misread_is_mended(application, page, label)
      }
    }
  }
}

test "whichever required page's number is misread, each page is released once, in its document" (
  drawn: List<List<Printing>>,
) {
  set_time_limit(120s)
  expect_misreads_are_mended(drawn, (wanted, _) => {
    List.filled_by(wanted.page_count + 2, at => Label.printed(wanted.form, PageNumber(at + 1)))
  })
}

// A one-page form leaves no page beside the gap, so README.md says that it can go unnoticed.
test "whichever page's name is misread in a longer form, each page is released once, in its document" (
  drawn: List<List<Printing>>,
) {
  set_time_limit(120s)
  expect_misreads_are_mended(drawn, (wanted, number) => {
    if wanted.page_count == 1 { return [] }
    [Label.printed("misread", number), :printed("form-0", number), :printed("form-2", number)]
  })
}

test "a misread name that pairs sheets of two documents loses and doubles no page" {
  application = separated_application([[:one_page, :one_page, :pay_stub], [:two_pages]])
  expect_misread_is_mended(application, application.papers[7].back, :printed("form-1", 2))
}

test "a misread name whose twin is unpaired loses and doubles no page" {
  application =
    separated_application([[:two_pages, :one_page, :pay_stub], [:two_pages, :two_pages]])
  expect_misread_is_mended(application, application.papers[4].front, :printed("form-2", 3))
}

// ## Rescans of one side

fn Paper.page(self, side: Side) -> Page {
  if side is :front { @front } else { @back }
}

// Scans one side of each line's paper again, as a run with this name. The first sheet of each line
// is fed as told. `papers` keeps track of which image the analyst should get.
fn rescan_side(
  side: Side,
  run: Name,
  first: Feed,
  edit application: Application,
  edit stack: Stack,
) {
  for rescan in rescans.needed(application.required, stack.sheets) {
    named = named_pages(rescan, stack)
    var scanned = List<Page>(), is_first = true
    for edit paper in application.papers {
      if not (named.has(paper.front) or named.has(paper.back)) { continue }
      if side is :front { paper.front.run = run } else { paper.back.run = run }
      scanned.append(fed(paper.page(side), if is_first { first } else { :once }))
      is_first = false
    }

    if side is :back { scanned.reverse() }
    old_sides = stack.named_by(rescan.place)
    paired = pairing.pair_new_side(application.required, old_sides, side, scanned)
    _ = stack.fit(rescan.place, paired)
  }
}

// A page's run tells a kept image from a new one, and from one that gave way.
test "when one run misses a side, rescans of just that side release the right image of each page" (
  printings: List<Printing>,
) {
  set_time_limit(120s)
  printed = print_application(clean(printings.first_items(10)))
  for clean_copy in printed.with_and_without_covers() + [printed.with_extras()] {
    for missed in 0..clean_copy.papers.size {
      for side in Side.all {
        for first in Feed.all { expect_one_side_will_do(clean_copy, missed, side, first) }
      }
    }
  }
}

// The first rescan may go wrong too, and the second doesn't.
fn expect_one_side_will_do(clean_copy: Application, missed: Size, side: Side, first: Feed) {
  var application = copy clean_copy
  application.papers[missed].mishap = match side {
    :front => Mishap { front: :missed, back: :once }
    :back => Mishap { front: :once, back: :missed }
  }

  var stack = first_scan(application.required, application.papers)
  rescan_side(side, "r", first, edit application, edit stack)
  if first is not :once { rescan_side(side, "s", :once, edit application, edit stack) }
  expect released_from(stack, application, lists: 0) == documents_in(application)
}

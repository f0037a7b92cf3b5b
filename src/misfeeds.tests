// Checks what the model branch is asked for, and what it gets released, after each kind of misfeed.
import ./applications {
  Application, covered_application, documents_in, pages_on, Paper, print_application, Printing,
  separated_application,
}
import ./branch {
  first_scan, is_wanted, Misfeed, missed_sides, named_pages, on_both_sides, release, released_from,
  rescan_side, Slip, spare_separator,
}
import ./forms { PageNumber, Requirement }
import ./pages { Label, Page, Position, Side }
import ./rescans { Rescan }
import ./samples { ScanKind }
import ./stacks { Stack }

// After this scan and one list, each page is released once, in its place in its document.
fn expect_mended(application: Application, misfeeds: [Misfeed], kind: ScanKind = :flipped) {
  stack = first_scan(application, misfeeds, kind)
  expect released_from(stack, application) == documents_in(application)
}

fn in_paper_order(pages: [Page]) -> List<Page> {
  pages.sorted_by(page => (page.position, page.run == "b"))
}

fn printed_pages(pages: [Page]) -> List<Page> { pages.filter(page => page.label is :printed(_, _)) }

// ## A plan for each sheet

table Feed | copies: Int {
  once     | 1
  missed   | 0
  twice    | 2
}

fn Feed.misfeeds(self, side: Side, at: Size) -> List<Misfeed> {
  match self {
    :once => []
    :missed => [Misfeed { side, at, slip: :missed }]
    :twice => [Misfeed { side, at, slip: :fed_again(at) }]
  }
}

// Sheets that stick together are one whose back is missed, and then one whose front is.
data Mishap { front: Feed, back: Feed }

// A sheet along with how it feeds, so that the two can be generated together.
data Plan { printing: Printing, mishap: Mishap? }

fn clean(printings: [Printing]) -> List<Plan> {
  printings.map(printing => Plan { printing, mishap: none })
}

fn misfed(printing: Printing, front: Feed, back: Feed) -> Plan {
  Plan { printing, mishap: Mishap { front, back } }
}

// Returns the paper, and the misfeeds of its first scan.
fn planned(plans: [Plan]) -> (Application, List<Misfeed>) {
  var misfeeds = List<Misfeed>()
  for at, plan in plans {
    mishap = plan.mishap else continue
    misfeeds.append(mishap.front.misfeeds(:front, at) + mishap.back.misfeeds(:back, at))
  }

  (print_application(plans.map(plan => plan.printing)), misfeeds)
}

// ## Any misfeeds

test "a clean scan is released at once, with nothing left out but blanks and separators" (
  printings: List<Printing>,
) {
  application = print_application(printings.first_items(60))
  Application { required, papers } = application
  stack = first_scan(application, [])
  released = release(stack, required).flat_map(pages => pages)
  content = pages_on(papers).filter(page => page.label is not :blank | :separator)
  expect released.sorted_by(page => page.position) == content
}

test "a sheet with an odd page and the next is never asked for if it fed properly" (
  plans: List<Plan>,
) {
  (application, misfeeds) = planned(plans.first_items(60))
  stack = first_scan(application, misfeeds)
  for rescan in rescans.needed(application.required, stack.sheets) {
    named = named_pages(rescan, stack)
    for at, paper in application.papers {
      if misfeeds.any(misfeed => misfeed.at == at) { continue }
      if paper.back.label is :printed(_, number) and number % 2 == 0 {
        expect not is_wanted(paper.front, rescan, named)
          and not is_wanted(paper.back, rescan, named)
      }
    }
  }
}

fn is_every_form_seen(required: [Requirement], stack: Stack) -> Bool {
  seen = stack.sheets.flat_map(sheet => sheet.sides.printed())
  required.all(wanted => seen.any(((form, _)) => form == wanted.form))
}

// A scan with several misfeeds can take three lists: unpaired sides, then a miscount, and then the
// miscount of a cover that its rescan brought in. A note that was paired with the wrong front
// brings its own sheet into that front's rescan. The sheet is then in the stack twice, which takes
// one more list. So does a form that wasn't seen, since it waits for all the sheets that are to be
// replaced.
fn expect_printed_pages_in_order(plans: [Plan]) {
  lists = 3 + plans.count(plan => plan.printing is :annotated)
  (printed, misfeeds) = planned(plans)
  for application in printed.with_and_without_covers() {
    stack = first_scan(application, misfeeds)
    for_unseen = if is_every_form_seen(application.required, stack) { 0 } else { 1 }
    released = released_from(stack, application, lists + for_unseen).flat_map(pages => pages)
    expect printed_pages(released) == printed_pages(pages_on(application.papers))
  }
}

test "doing what the lists ask releases every printed page once, in order" (plans: List<Plan>) {
  expect_printed_pages_in_order(plans.first_items(60))
}

test "rescans that each show up another duplicate come to an end" {
  expect_printed_pages_in_order([
    misfed(:handwritten, :once, :missed),
    misfed(:annotated, :twice, :missed),
    misfed(:annotated, :once, :twice),
    Plan { printing: :separator, mishap: none },
    misfed(:annotated, :missed, :twice),
    misfed(:handwritten, :twice, :once),
    misfed(:annotated, :once, :twice),
  ])
}

test "a form that wasn't seen is asked for after rescans that each show up another miscount" {
  expect_printed_pages_in_order(
    clean([:two_sided_separator, :pay_stub]) + [
      misfed(:two_sided_separator, :missed, :missed),
      misfed(:pay_stub, :once, :missed),
      misfed(:pay_stub, :missed, :missed),
      Plan { printing: :separator, mishap: none },
      misfed(:two_pages, :missed, :missed),
    ]
  )
}

// ## Misfeeds that the labels show

// How many more fronts than backs the mishap gives.
fn Mishap.drift(self) -> Int { @front.copies - @back.copies }

// Drops the mishaps that could leave the runs looking as if they were in step. Those are one that
// hits both runs alike, and one that offsets another with no landmark between the two. A landmark
// is a sheet that fed properly, and whose sides can be told to belong together.
fn without_offsetting_mishaps(plans: [Plan]) -> List<Plan> {
  are_separators_landmarks = plans.all(plan => {
    not plan.printing.is_separator()
      or (plan.printing is :two_sided_separator and plan.mishap is none)
  })

  var kept = List<Plan>(), direction = 0
  for plan in plans {
    drift = plan.mishap?.drift() else 0
    if drift != 0 and drift.sign() != -direction {
      kept.push(plan)
      direction = drift.sign()
    } else {
      kept.push(Plan { ..plan, mishap: none })
      if plan.printing is :two_pages
          or (plan.printing.is_separator() and are_separators_landmarks) {
        direction = 0
      }
    }
  }

  kept
}

test "after misfeeds that put the runs out of step, every page is released once, in its document" (
  plans: List<Plan>,
) {
  (printed, misfeeds) = planned(without_offsetting_mishaps(plans.first_items(60)))
  for application in printed.with_and_without_covers() { expect_mended(application, misfeeds) }
}

// Generated misfeeds seldom leave the runs with one length, so this builds such runs.
test "nothing is lost or doubled when each run has one misfeed, with a landmark between them" (
  before: List<Printing>,
  after: List<Printing>,
) {
  feed = each(Feed.missed, :twice)
  (first, second) = each((feed, Feed.once), (Feed.once, feed))
  printing = each(Printing.pay_stub, :handwritten, :one_page)
  landmark = each(Printing.two_pages, :two_sided_separator)
  between = before.first_items(6) + [landmark] + after.first_items(6)
  plans = [misfed(printing, first, second)]
    + clean(between.filter(other => other is not :separator))
    + [misfed(printing, second, first)]

  (application, misfeeds) = planned(plans)
  expect_mended(application, misfeeds)
}

test "nothing is doubled when one run repeats a side of a two-page sheet, and the other a note" {
  (first, second) = each((Feed.once, Feed.twice), (Feed.twice, Feed.once))
  (application, misfeeds) =
    planned([misfed(:two_pages, first, second), misfed(:handwritten, second, first)])
  expect_mended(application, misfeeds)
}

type Accident = stuck_to_the_next | left_out | fed_twice

// An accident that hits both runs alike shows only by the printed pages that it hides or repeats.
test "nothing is lost or doubled when both runs hide or repeat a page of a form that was seen" (
  before: List<Printing>,
  next: Printing,
  after: List<Printing>,
) {
  (printing, accident) = (each(Printing.all), each(Accident.all))
  middle: List<Plan> = match accident {
    :stuck_to_the_next => [misfed(printing, :once, :missed), misfed(next, :missed, :once)]
    :left_out => [misfed(printing, :missed, :missed)]
    :fed_twice => [misfed(printing, :twice, :twice)]
  }

  plans = clean(before.first_items(6)) + middle + clean(after.first_items(6))
  (application, misfeeds) = planned(plans)
  on_paper = printed_pages(pages_on(application.papers))
  stack = first_scan(application, misfeeds)
  scanned = printed_pages(stack.sheets.flat_map(sheet => sheet.sides.pages()))
  if scanned != on_paper and is_every_form_seen(application.required, stack) {
    expect_mended(application, misfeeds)
  }
}

// ## Stretches that are fed twice

// That stretch is fed twice in a row in a duplex scan, in both runs of a flipped one, and in each.
fn expect_jam_is_mended(application: Application, first: Size, last: Size) {
  jam = on_both_sides(last, :fed_again(first))
  for kind in ScanKind.all { expect_mended(application, jam, kind) }
  for in_one_run in jam { expect_mended(application, [in_one_run]) }
}

test "after a stretch is fed twice in a row, one list gets each page released once, in its document" (
  printings: List<Printing>,
) {
  set_time_limit(120s)
  application = print_application(printings.first_items(10)).requiring_one_form_in(2)
  for variant in application.with_and_without_covers() {
    for last in 0..variant.papers.size {
      for first in 0..=last {
        if variant.requires_any(pages_on(variant.papers[first..=last])) {
          expect_jam_is_mended(variant, first, last)
        }
      }
    }
  }
}

test "with covers, any stretch that's fed twice in a row is released once, in its documents" (
  drawn: List<List<Printing>>,
) {
  set_time_limit(120s)
  covered = covered_application(drawn.first_items(3).map(body => copy body.first_items(3)))
    .requiring_one_form_in(3)
  for application in [covered, covered.with_statements()] {
    for last in 0..application.papers.size {
      for first in 0..=last { expect_jam_is_mended(application, first, last) }
    }
  }
}

// ## One missed side

// The positions of the paper that a line asks for, or that its place is beside.
fn positions_asked(rescan: Rescan, stack: Stack, papers: [Paper]) -> List<Position> {
  numbers: List<Int> = match rescan.place {
    :end => panic("no form went unseen")
    :before(number) | :after(number) => [number]
    :replace(replaced) => replaced
  }

  named = named_pages(Rescan { ..rescan, place: :replace(numbers) }, stack)
  pages_on(papers)
    .filter(page => named.has(page) or is_wanted(page, rescan, named))
    .map(page => page.position)
}

test "one missed side costs only its document, or a cover and the documents on either side" (
  drawn: List<List<Printing>>,
) {
  application = covered_application(drawn)
  Application { required, papers } = application
  for missed in missed_sides(application) {
    // The covers around the missed side, by their positions, which count from 1.
    ahead = papers[..missed.at].last_where(paper => paper.front.label.is_cover())?.front.position
    behind =
      papers[missed.at + 1..].first_where(paper => paper.front.label.is_cover())?.front.position
    stack = first_scan(application, [missed])
    for rescan in rescans.needed(required, stack.sheets) {
      for position in positions_asked(rescan, stack, papers) {
        expect (ahead else 0) < position < (behind else papers.size + 1)
      }
    }

    expect_mended(application, [missed])
  }
}

test "statements keep their own pages, whichever way up they are and whichever side is missed" (
  drawn: List<List<Printing>>,
  turned: List<Bool>,
) {
  set_time_limit(120s)
  printed =
    separated_application(drawn).requiring_one_form_in(3).with_statements().upside_down(turned)
  for application in printed.with_and_without_covers() {
    expect_mended(application, [])
    for missed in missed_sides(application) { expect_mended(application, [missed]) }
  }
}

// The first rescan feeds its first sheet as told. If that goes wrong too, the second doesn't.
fn expect_one_side_will_do(take application: Application, missed: Misfeed, first: Feed) {
  side = missed.side
  var stack = first_scan(application, [missed])
  rescan_side(side, "r", first.misfeeds(side, at: 0), edit application, edit stack)
  if first is not :once { rescan_side(side, "s", [], edit application, edit stack) }
  expect release(stack, application.required) == documents_in(application)
}

// A page's run tells a kept image from a new one, and from one that gave way.
test "when one run misses a side, rescans of just that side release the right image of each page" (
  printings: List<Printing>,
) {
  set_time_limit(120s)
  printed = print_application(printings.first_items(10))
  for application in printed.with_and_without_covers() + [printed.requiring_one_form_in(3)] {
    for missed in missed_sides(application) {
      for first in Feed.all { expect_one_side_will_do(application, missed, first) }
    }
  }
}

// ## Sheets that a cover counts

test "with covers, any one sheet that's left out or fed twice is released once, in its document" (
  drawn: List<List<Printing>>,
) {
  application = covered_application(drawn)
  for at in 0..application.papers.size {
    for slip in [Slip.missed, :fed_again(at)] {
      expect_mended(application, on_both_sides(at, slip))
    }
  }
}

test "a document whose cover was left out is found by the count of the one before it" {
  left_out = misfed(:two_sided_separator, :missed, :missed)
  plans = clean([:two_sided_separator, :handwritten]) + [left_out] + clean([:handwritten])
  (application, misfeeds) = planned(plans)
  expect_mended(application.with_covers(), misfeeds)
}

test "a cover that was left out between two forms comes back with the line of the one before it" {
  left_out = misfed(:two_sided_separator, :missed, :missed)
  plans = clean([:two_sided_separator, :annotated, :handwritten]) + [left_out] + clean([:annotated])
  (application, misfeeds) = planned(plans)
  expect_mended(application.with_covers(), misfeeds)
}

// ## The thickest packet

// The papers come after enough separators to make the most sheets that a packet may have.
fn expect_room_for_rescans(application: Application, missed: Misfeed) {
  papers = application.papers
  var stack = Stack.new()
  _ = stack.fit(:end, List.filled(stacks.max_sheets - papers.size, spare_separator))
  _ = stack.fit(:end, first_scan(application, [missed]).sheets.map(sheet => sheet.sides))
  released = released_from(stack, application)
  expect in_paper_order(released.flat_map(pages => pages))
    == pages_on(papers.sorted_by(paper => paper.front.position))
      .filter(page => page.label.is_content())
}

test "the thickest packet has room for its rescan when a sheet that's out of order loses its front" {
  var application = print_application([:two_pages, :one_page])
  application.papers.reverse()
  expect_room_for_rescans(application, Misfeed { side: :front, at: 0, slip: :missed })
}

// Each document's sheets are in any order.
test "the thickest packet has room for its rescans, whichever one side is missed" (
  sheets: List<(Printing, u8)>,
  missed: u8,
  side: Side,
) {
  set_time_limit(120s)
  drawn = sheets.first_items(8) + [(Printing.two_pages, missed)]
  Application { required, papers } = print_application(drawn.map(sheet => sheet.0))
  shuffled = papers
    .chunks_by(paper => paper.front.label is :separator)
    .flat_map(document => document.sorted_by(paper => drawn[paper.front.position - 1].1))
  for variant in Application { required, papers: shuffled }.with_and_without_covers() {
    expect_room_for_rescans(variant, Misfeed { side, at: Int(missed) % papers.size, slip: :missed })
  }
}

// ## Misread labels

// Where an unlabeled sheet may be after a misread. The last two are the two cases that README.md
// gives under "Misread labels".
type Leeway = in_place | out_of_order_in_its_document | in_another_document

fn leeway_after(application: Application, misread: Misfeed) -> Leeway {
  flipped = first_scan(application, [misread]).sheets
  is_out_of_step = flipped != first_scan(application, [misread], :duplex).sheets
  has_another_required_name = misread.slip is :misread(:printed(form, _))
    and application.papers[misread.at].page(misread.side).label is :printed(own_form, _)
    and form != own_form
    and forms.is_required(application.required, form)
  pairs_two_sheets =
    flipped.any(sheet => sheet.sides is :both(front, back) and front.position != back.position)

  if is_out_of_step and has_another_required_name { return :in_another_document }
  if pairs_two_sheets { :out_of_order_in_its_document } else { :in_place }
}

fn printed_documents(all: [List<Page>]) -> List<List<Page>> {
  all.map(pages => printed_pages(pages)).filter(pages => not pages.is_empty())
}

// The first scan reads this side with that label, and any rescan reads it properly.
fn expect_misread_is_mended(application: Application, side: Side, at: Size, label: Label) {
  misread = Misfeed { side, at, slip: :misread(label) }
  expect_mended(application, [misread], :duplex)

  // A flipped scan can take four lists: unpaired sides, then the misread page's twin that they hid,
  // then a sheet that its rescan doubled, and then a missing separator.
  released = released_from(first_scan(application, [misread]), application, lists: 4)
  expected = documents_in(application)
  match leeway_after(application, misread) {
    :in_place => expect released == expected
    :out_of_order_in_its_document => expect released.map(pages => in_paper_order(pages)) == expected
    :in_another_document => {
      expect in_paper_order(released.flat_map(pages => pages))
        == in_paper_order(expected.flat_map(pages => pages))
      expect printed_documents(released) == printed_documents(expected)
    }
  }
}

// Tries each required page with each wrong label that `misreadings` gives for it.
fn expect_misreads_are_mended(
  drawn: [List<Printing>],
  misreadings: fn(Requirement, PageNumber) -> List<Label>,
) {
  printed = separated_application(drawn.first_items(3))
  for application in [printed, printed.requiring_one_form_in(3)].flat_map(
    each => each.with_and_without_covers()
  ) {
    for at, paper in application.papers {
      for side in Side.all {
        :printed(form, number) = paper.page(side).label else continue
        wanted = application.required.first_where(one => one.form == form) else continue
        for label in misreadings(wanted, number) {
          expect_misread_is_mended(application, side, at, label)
        }
      }
    }
  }
}

test "whichever required page's number is misread, each page is released once, in its document" (
  drawn: List<List<Printing>>,
) {
  set_time_limit(120s)
  expect_misreads_are_mended(drawn, (wanted, _) => {
    List.filled_by(wanted.page_count + 2, at => Label.printed(wanted.form, PageNumber(at + 1)))
  })
}

// A one-page form leaves no page beside the gap, so README.md says that it can go unnoticed.
test "whichever page's name is misread in a longer form, each page is released once, in its document" (
  drawn: List<List<Printing>>,
) {
  set_time_limit(120s)
  expect_misreads_are_mended(drawn, (wanted, number) => {
    if wanted.page_count == 1 { return [] }
    [Label.printed("misread", number), :printed("form-0", number), :printed("form-2", number)]
  })
}

test "a misread name that pairs sheets of two documents loses and doubles no page" {
  application = separated_application([[:one_page, :one_page, :pay_stub], [:two_pages]])
  expect_misread_is_mended(application, :back, at: 7, :printed("form-1", 2))
}

test "a misread name whose twin is unpaired loses and doubles no page" {
  application =
    separated_application([[:two_pages, :one_page, :pay_stub], [:two_pages, :two_pages]])
  expect_misread_is_mended(application, :front, at: 4, :printed("form-2", 3))
}

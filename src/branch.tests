// A model branch, which has an unreliable scanner and does just what each list asks. Its paper
// comes from applications.tests, and the tests that use it are in misfeeds.tests.
import ./applications { Application, pages_on, Paper }
import ./documents
import ./forms { Requirement }
import ./names { Name }
import ./pages { Label, Page, Side, Sides }
import ./pairing
import ./rescans { Rescan }
import ./samples { ScanKind }
import ./stacks { Stack }

// ## The scanner

pub type Slip =
  | missed
  | fed_again(from: Size)  // After this sheet, the stretch from that one to it is fed again.
  | misread(Label)

// What goes wrong with one side of one sheet. Sheets are given by their indexes.
pub data Misfeed { side: Side, at: Size, slip: Slip }

pub fn on_both_sides(at: Size, slip: Slip) -> List<Misfeed> {
  Side.all.map(side => Misfeed { side, at, slip })
}

// Each way to miss just one side.
pub fn missed_sides(application: Application) -> List<Misfeed> {
  List.filled_by(application.papers.size, at => on_both_sides(at, :missed)).flat_map(both => both)
}

// Returns what the scanner sees of that side, in the order of the paper.
fn scan_side(papers: [Paper], side: Side, misfeeds: [Misfeed]) -> List<Page> {
  printed = papers.map(paper => paper.page(side))
  var seen: List<List<Page>> = printed.map(page => [page])
  for Misfeed { at, slip, .. } in misfeeds.filter(misfeed => misfeed.side == side) {
    match slip {
      :missed => seen[at].clear()
      :fed_again(from) => seen[at].extend(printed[from..=at])
      :misread(label) => seen[at][0].label = label
    }
  }

  seen.flat_map(run => run)
}

// In a duplex scan, a sheet that's missed or fed again has to be so on both sides.
pub fn first_scan(
  application: Application,
  misfeeds: [Misfeed],
  kind: ScanKind = :flipped,
) -> Stack {
  fronts = scan_side(application.papers, :front, misfeeds)
  backs = scan_side(application.papers, :back, misfeeds)
  var stack = Stack.new()
  _ = stack.fit(:end, match kind {
    :flipped => pairing.pair_flipped(application.required, fronts, backs.reversed())
    :duplex => {
      expect fronts.size == backs.size
      pairing.pair_duplex(pages_on(List.filled_by(fronts.size, at => Paper {
        front: fronts[at],
        back: backs[at],
      })))
    }
  })

  stack
}

// ## Following the lists

// Returns each released document's pages. One list has to be enough, unless a test says why its
// faults can hide others.
pub fn released_from(
  take stack: Stack,
  application: Application,
  lists: Int = 1,
) -> List<List<Page>> {
  Application { required, papers } = application
  for _ in 0..lists {
    carry_out(rescans.needed(required, stack.sheets), papers, edit stack)
  }

  release(stack, required)
}

// The stack has to have nothing left to rescan.
pub fn release(stack: Stack, required: [Requirement]) -> List<List<Page>> {
  expect rescans.needed(required, stack.sheets) == []
  documents.assemble(required, stack.sheets).map(document => document.pages)
}

pub const spare_separator = Sides.single(Page { run: "s", position: 1, label: :separator })

// Works through one list as README.md says to: each rescan has the named sheets and the missing
// pages, and no sheet of paper is scanned twice. A named blank is a sheet to look for only if that
// sheet's other side was never seen.
fn carry_out(list: [Rescan], papers: [Paper], edit stack: Stack) {
  var waiting = copy papers
  for rescan in list {
    named = named_pages(rescan, stack).map(page => as_printed(page, papers))
    seen = stack.sheets.flat_map(sheet => sheet.sides.pages())
    for_cover = is_for_cover(rescan, named)
    wanted = waiting.filter(paper => {
      if for_cover { return is_recounted(paper, named, seen) }
      is_wanted(paper.front, rescan, named)
        or is_wanted(paper.back, rescan, named)
        or (named.has(paper.back) and not seen.has(paper.front))
        or (named.has(paper.front) and not seen.has(paper.back))
    })

    waiting.retain(paper => not wanted.has(paper))

    var scanned = wanted.map(paper => Sides.both(paper.front, paper.back))
    if rescan.place is :end { scanned.insert(0, spare_separator) }
    if rescan.fault is :separator and not for_cover {
      scanned.insert(wanted.count(paper => follows_its_form(paper, papers)), spare_separator)
    }

    _ = stack.fit(rescan.place, scanned)
  }
}

// The pages on the sheets that a rescan replaces.
pub fn named_pages(rescan: Rescan, stack: Stack) -> List<Page> {
  :replace(numbers) = rescan.place else return []
  stack.sheets.filter(sheet => numbers.has(sheet.number)).flat_map(sheet => sheet.sides.pages())
}

// The page as it is on the paper, even if its label was misread.
fn as_printed(page: Page, papers: [Paper]) -> Page {
  pages_on(papers).first_where(real => real.run == page.run and real.position == page.position)
    else page
}

pub fn is_wanted(page: Page, rescan: Rescan, named: [Page]) -> Bool {
  (page.label is not :blank and named.has(page)) or rescan.missing.any(range => {
    page.label is :printed(form, number)
      and form == range.form
      and range.first <= number <= range.last
  })
}

// A repeated stretch may begin with a cover too, but then it has that cover twice.
fn is_for_cover(rescan: Rescan, named: [Page]) -> Bool {
  rescan.fault is :duplicate | :separator | :miscount
    and named.first()?.label is some(:cover(_))
    and not named[2..].any(page => page.label.is_divider())
}

// A cover's line asks for its whole document. If its sheets run on into the next document, they're
// scanned too, with the cover or the separator that was missed. Sheets of an earlier one are spare.
fn is_recounted(paper: Paper, named: [Page], seen: [Page]) -> Bool {
  :cover(cover) = named[0].label else panic("a cover's line begins with its cover")
  behind_cover = paper.front.position - named[0].position
  is_named = named.has(paper.front) or named.has(paper.back)
  is_missed_divider = paper.front.label.is_divider()
    and not (seen.has(paper.front) or seen.has(paper.back))
    and named.any(page => page.position > paper.front.position)
  behind_cover >= 0 and (behind_cover <= cover.count or is_named or is_missed_divider)
}

// Whether a printed page comes ahead of this sheet in its own document.
fn follows_its_form(paper: Paper, papers: [Paper]) -> Bool {
  papers.last_where(other => {
    other.front.position < paper.front.position and other.front.label is not :unlabeled
  })?.front.label is some(:printed(_, _))
}

// ## Rescanning one side

// Scans one side of each line's paper again, as a run with this name and with these misfeeds, which
// count from the line's first sheet. `application` keeps track of which image the analyst should
// get.
pub fn rescan_side(
  side: Side,
  run: Name,
  misfeeds: [Misfeed],
  edit application: Application,
  edit stack: Stack,
) {
  for rescan in rescans.needed(application.required, stack.sheets) {
    named = named_pages(rescan, stack)
    var wanted = List<Paper>()
    for edit paper in application.papers {
      if not (named.has(paper.front) or named.has(paper.back)) { continue }
      if side is :front { paper.front.run = run } else { paper.back.run = run }
      wanted.push(paper)
    }

    var scanned = scan_side(wanted, side, misfeeds)
    if side is :back { scanned.reverse() }
    old_sides = stack.named_by(rescan.place)
    paired = pairing.pair_new_side(application.required, old_sides, side, scanned)
    _ = stack.fit(rescan.place, paired)
  }
}

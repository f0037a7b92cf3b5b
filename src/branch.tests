// Plays a branch with a paper stack and an unreliable scanner, which does just what it's asked.
// Each page's position is that of its paper sheet, so the test can tell where any page came from.
import ./documents
import ./forms { PageNumber, Requirement }
import ./names { Name }
import ./pages { Label, Page, Position, Sides }
import ./pairing
import ./rescans { Rescan }
import ./stacks { Stack }

type Printing = two_pages | one_page | handwritten | separator
type Feed = once | missed | twice

// Sheets that stick together are one whose back is missed, and then one whose front is.
data Mishap { front: Feed, back: Feed }
data Plan { printing: Printing, mishap: Mishap? }

data Paper { front: Page, back: Page, mishap: Mishap? }
data Application { required: List<Requirement> = [], papers: List<Paper> = [] }

fn print_application(plans: [Plan]) -> Application {
  var application = Application {}, printed = 0
  for at, plan in plans {
    form = Name("form-{application.required.size}")
    next = Label.printed(form, PageNumber(printed + 1))
    (front, back): (Label, Label) = match plan.printing {
      :two_pages => (next, :printed(form, PageNumber(printed + 2)))
      :one_page => (next, :blank)
      :handwritten => (:unlabeled, :unlabeled)
      :separator => (:separator, :blank)
    }

    position = Position(at + 1)
    application.papers.push(Paper {
      front: Page { run: "f", position, label: front },
      back: Page { run: "b", position, label: back },
      mishap: plan.mishap,
    })

    printed += [front, back].count(label => label is :printed(_, _))
    if printed > 0 and (plan.printing is :separator or at == plans.size - 1) {
      application.required.push(Requirement { form, page_count: PageNumber(printed) })
      printed = 0
    }
  }

  application
}

fn fed(page: Page, feed: Feed?) -> List<Page> {
  match feed else :once {
    :once => [page]
    :missed => []
    :twice => [page, page]
  }
}

fn first_scan(papers: [Paper]) -> Stack {
  fronts = papers.flat_map(paper => fed(paper.front, paper.mishap?.front))
  flipped = papers.reversed().flat_map(paper => fed(paper.back, paper.mishap?.back))
  var stack = Stack.new()
  _ = stack.fit(:end, pairing.pair_flipped(fronts, flipped))
  stack
}

// The pages on the sheets that a rescan replaces.
fn named_pages(rescan: Rescan, stack: Stack) -> List<Page> {
  :replace(numbers) = rescan.place else return []
  stack.sheets.filter(sheet => numbers.has(sheet.number)).flat_map(sheet => sheet.sides.pages())
}

fn is_wanted(page: Page, rescan: Rescan, named: [Page]) -> Bool {
  (page.label is not :blank and named.has(page)) or rescan.missing.any(range => {
    page.label is :printed(form, number)
      and form == range.form
      and range.first <= number <= range.last
  })
}

// Works through one list as README.md says to: each rescan has the named sheets and the missing
// pages, and no sheet of paper is scanned twice.
fn carry_out(list: [Rescan], papers: [Paper], edit stack: Stack) {
  var waiting = copy papers
  for rescan in list {
    named = named_pages(rescan, stack)
    wanted = waiting.filter(
      paper => is_wanted(paper.front, rescan, named) or is_wanted(paper.back, rescan, named)
    )
    waiting.retain(paper => not wanted.has(paper))

    var scanned = wanted.map(paper => Sides.both(paper.front, paper.back))
    if rescan.fault is :separator or rescan.place is :end {
      scanned.insert(0, :single(Page { run: "s", position: 1, label: :separator }))
    }

    _ = stack.fit(rescan.place, scanned)
  }
}

fn printed_pages(pages: [Page]) -> List<Page> { pages.filter(page => page.label is :printed(_, _)) }

test "doing what the lists ask releases every printed page once, in order" (plans: List<Plan>) {
  Application { required, papers } = print_application(plans.first_items(60))
  var stack = first_scan(papers)
  for _ in 0..3 {
    carry_out(rescans.needed(required, stack.sheets), papers, edit stack)
  }

  expect rescans.needed(required, stack.sheets) == []
  released = documents.assemble(required, stack.sheets).flat_map(document => document.pages)
  expect printed_pages(released)
    == printed_pages(papers.flat_map(paper => [paper.front, paper.back]))
}

test "a clean scan is released at once, with nothing left out but blanks and separators" (
  printings: List<Printing>,
) {
  plans = printings.first_items(60).map(printing => Plan { printing, mishap: none })
  Application { required, papers } = print_application(plans)
  stack = first_scan(papers)
  expect rescans.needed(required, stack.sheets) == []

  released = documents.assemble(required, stack.sheets).flat_map(document => document.pages)
  content = papers
    .flat_map(paper => [paper.front, paper.back])
    .filter(page => page.label is not :blank | :separator)
  expect released.sorted_by(page => page.position) == content
}

test "a sheet with an odd page and the next is never asked for if it fed properly" (
  plans: List<Plan>,
) {
  Application { required, papers } = print_application(plans.first_items(60))
  stack = first_scan(papers)
  for rescan in rescans.needed(required, stack.sheets) {
    named = named_pages(rescan, stack)
    for paper in papers {
      if paper.mishap is none and paper.back.label is :printed(_, number) and number % 2 == 0 {
        expect not is_wanted(paper.front, rescan, named)
          and not is_wanted(paper.back, rescan, named)
      }
    }
  }
}

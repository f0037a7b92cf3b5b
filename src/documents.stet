// Splits a stack into documents, and decides whether they make a packet that may be released.
import ./forms { Requirement }
import ./names { Name }
import ./pages { Label, Page, Sides }
import ./rejection { Rejection }
import ./stacks { Sheet }

// `form` is none if no page has a form name.
pub data Document { form: Name?, pages: List<Page> }

spec fn copies(pages: [Page], form: Str, number: Int) -> Int {
  pages.count(
    page => page.label is :printed(its_form, its_number)
      and its_form == form
      and its_number == number
  )
}

// The first documents are the required ones. Each has every one of its pages exactly once, and no
// other document has any of them.
spec fn is_whole(required: [Requirement], documents: [Document]) -> Bool {
  required.size <= documents.size and every at, wanted in required {
    every other, document in documents {
      every number in 1..=wanted.page_count {
        copies(document.pages, wanted.form, number) == if other == at { 1 } else { 0 }
      }
    }
  }
}

pub spec fn is_in_order(pages: [Page]) -> Bool {
  every later, page in pages {
    every earlier in 0..later {
      if pages[earlier].label is :printed(_, before) and page.label is :printed(_, number) {
        before <= number
      }
    }
  }
}

// Returns the required documents in the checklist's order, and then any others in the stack's.
pub fn assemble(required: [Requirement], sheets: [Sheet]) -> List<Document> {
  // **Whole packets.** This is the only source of a release's documents.
  claim if succeeds { is_whole(required, result) }
  claim if succeeds {
    every at, wanted in required {
      result[at].form == wanted.form and is_in_order(result[at].pages)
    }
  }

  documents = arrange(required, split_at_separators(sheets))
  if not has_every_page_once(required, documents) { fail Rejection.incomplete }
  documents
}

pub fn has_every_page_once(required: [Requirement], documents: [Document]) -> Bool {
  claim result == is_whole(required, documents)

  if documents.size < required.size { return false }
  for at, wanted in required {
    for other, document in documents {
      if not has_copies(document.pages, wanted, if other == at { 1 } else { 0 }) { return false }
    }
  }

  true
}

fn has_copies(pages: [Page], wanted: Requirement, expected: Int) -> Bool {
  claim result
    == every number in 1..=wanted.page_count { copies(pages, wanted.form, number) == expected }

  var counts = List.filled(wanted.page_count, 0)
  for at, page in pages {
    invariant every number in 1..=wanted.page_count {
      counts[number - 1] == copies(pages[..at], wanted.form, number)
    }

    if page.label is :printed(form, number) and form == wanted.form and number <= counts.size {
      counts[number - 1] += 1
    }
  }

  counts.all(count => count == expected)
}

// A page, and the page number that it sorts by.
data RankedPage { rank: Int, page: Page }
  where page.label is not :printed(_, _) or (page.label is :printed(_, number) and rank == number)

// What's between two separators, without its blank pages.
data Section { form: Name?, pages: List<RankedPage> }

fn split_at_separators(sheets: [Sheet]) -> List<Section> {
  sheets
    .split_where(sheet => sheet.sides.is_separator())
    .map(between => section_of(between))
    .filter(section => not section.pages.is_empty())
}

// A page that has no number goes with the other side of its sheet, or else with the sheet before.
fn section_of(sheets: [Sheet]) -> Section {
  var section = Section { form: none, pages: [] }, sheet_rank = 0
  for sheet in sheets {
    if sheet.sides.printed().max_by(((_, number)) => number) is some((form, number)) {
      section.form = section.form else form
      sheet_rank = number
    }

    for page in sheet.sides.pages() {
      match page.label {
        :printed(_, number) => section.pages.push(RankedPage { rank: number, page })
        :unlabeled => section.pages.push(RankedPage { rank: sheet_rank, page })
        :blank | :separator => {}
      }
    }
  }

  section
}

fn in_order(ranked: [RankedPage]) -> List<Page> {
  claim is_in_order(result)

  ranked.sorted_by(each => each.rank).map(each => each.page)
}

// A required form's sections are joined, in case a separator landed inside it.
fn arrange(required: [Requirement], sections: [Section]) -> List<Document> {
  claim required.size <= result.size
  claim every at, wanted in required {
    result[at].form == wanted.form and is_in_order(result[at].pages)
  }

  var documents = List<Document>()
  for wanted in required {
    ranked =
      sections.filter(section => section.form == wanted.form).flat_map(section => section.pages)
    documents.push(Document { form: wanted.form, pages: in_order(ranked) })
  }

  for section in sections {
    if required.any(wanted => section.form == wanted.form) { continue }
    documents.push(Document { form: section.form, pages: section.pages.map(each => each.page) })
  }

  documents
}

// Splits a stack into documents, and decides whether they make a packet that may be released.
import ./forms { PageNumber, Requirement }
import ./names { Name }
import ./pages { Label, Page, Sides }
import ./rejection { Rejection }
import ./stacks { Sheet }
import ./wholeness {
  are_distinct, copies_in, copies_on, form_on, has_one_form, is_page, is_tidy, is_unmixed,
  is_whole_stack, separates,
}

// `form` is none if no page has a form name. `cover` is the name on the cover ahead of it, which a
// required document doesn't keep, since it may be joined from several.
pub data Document { form: Name?, pages: List<Page>, cover: Name? = none }

// The form as a manifest writes it.
pub fn Document.form_word(self) -> Text {
  if @form is some(form) { form } else { "*{@cover else ""}" }
}

spec fn copies(pages: [Page], form: Str, number: Int) -> Int {
  pages.count(page => is_page(page, form, number))
}

// The first documents are the required ones. Each has every one of its pages exactly once, and no
// other document has any of them.
spec fn is_whole(required: [Requirement], documents: [Document]) -> Bool {
  required.size <= documents.size and every at, wanted in required {
    every other, document in documents {
      every number in 1..=wanted.page_count {
        copies(document.pages, wanted.form, number) == if other == at { 1 } else { 0 }
      }
    }
  }
}

pub spec fn is_in_order(pages: [Page]) -> Bool {
  every later, page in pages {
    every earlier in 0..later {
      if pages[earlier].label is :printed(_, before) and page.label is :printed(_, number) {
        before <= number
      }
    }
  }
}

// How often this very page is in the documents, as against another with its label.
spec fn times_released(documents: [Document], page: Page) -> Int {
  documents.sum(document => document.pages.count_of(page))
}

// The same for the pages with content on sheets that aren't dividers.
spec fn times_scanned(sheets: [Sheet], page: Page) -> Int {
  sheets.sum(sheet => if separates(sheet.sides) { 0 } else { times_on(sheet.sides, page) })
}

spec fn times_on(sides: Sides, page: Page) -> Int {
  if page.label is :blank | :separator | :cover(_) { return 0 }
  match sides {
    :both(front, back) => Int(front == page) + Int(back == page)
    :single(side) | :lone_front(side) | :lone_back(side) => Int(side == page)
  }
}

// Returns the required documents in the checklist's order, and then any others in the stack's.
pub fn assemble(required: [Requirement], sheets: [Sheet]) -> List<Document> {
  // **Whole packets.** This is the only source of a release's documents.
  claim if succeeds { is_whole(required, result) }
  claim if succeeds {
    every at, wanted in required {
      result[at].form == wanted.form and is_in_order(result[at].pages)
    }
  }

  // **Nothing is lost or doubled,** whether it's required, labeled or neither.
  claim if succeeds and are_distinct(required) {
    every page: Page { times_released(result, page) == times_scanned(sheets, page) }
  }

  // A stack that has each required page once, with dividers between its forms, is accepted.
  claim if are_distinct(required) and is_whole_stack(required, sheets) { succeeds }

  documents = arrange(required, split_at_dividers(sheets))
  if not has_every_page_once(required, documents) { fail Rejection.incomplete }
  documents
}

pub fn has_every_page_once(required: [Requirement], documents: [Document]) -> Bool {
  claim result == is_whole(required, documents)

  if documents.size < required.size { return false }
  for at, wanted in required {
    for other, document in documents {
      if not has_copies(document.pages, wanted, if other == at { 1 } else { 0 }) { return false }
    }
  }

  true
}

fn has_copies(pages: [Page], wanted: Requirement, expected: Int) -> Bool {
  claim result
    == every number in 1..=wanted.page_count { copies(pages, wanted.form, number) == expected }

  var counts = List.filled(wanted.page_count, 0)
  for at, page in pages {
    invariant every number in 1..=wanted.page_count {
      counts[number - 1] == copies(pages[..at], wanted.form, number)
    }

    if page.label is :printed(form, number) and form == wanted.form and number <= counts.size {
      counts[number - 1] += 1
    }
  }

  counts.all(count => count == expected)
}

// A page, and the page number that it sorts by.
data RankedPage { rank: Int, page: Page }
  where page.label is not :printed(_, _) or (page.label is :printed(_, number) and rank == number)

// What's between two dividers, without its blank pages.
data Section { form: Name?, pages: List<RankedPage>, cover: Name? }

spec fn ranked_copies(pages: [RankedPage], form: Str, number: Int) -> Int {
  pages.count(each => is_page(each.page, form, number))
}

spec fn copies_across(sections: [Section], form: Str, number: Int) -> Int {
  sections.sum(section => ranked_copies(section.pages, form, number))
}

spec fn times_ranked(pages: [RankedPage], page: Page) -> Int {
  pages.count(each => each.page == page)
}

spec fn times_across(sections: [Section], page: Page) -> Int {
  sections.sum(section => times_ranked(section.pages, page))
}

spec fn times_in_form(sections: [Section], form: Name, page: Page) -> Int {
  sections.sum(section => if section.form == form { times_ranked(section.pages, page) } else { 0 })
}

spec fn times_in_forms(sections: [Section], required: [Requirement], page: Page) -> Int {
  sections.sum(section => if required.any(wanted => section.form == wanted.form) {
    times_ranked(section.pages, page)
  } else {
    0
  })
}

// All of the section's printed pages are from its own form.
spec fn is_one_form(section: Section) -> Bool {
  every each in section.pages {
    if each.page.label is :printed(form, _) { section.form == form }
  }
}

fn split_at_dividers(sheets: [Sheet]) -> List<Section> {
  spec tidy = is_tidy(sheets)
  claim if tidy {
    every section in result { is_one_form(section) }
  }

  claim if tidy {
    every form: Name {
      every number: Int {
        copies_across(result, form, number) == copies_in(sheets, form, number)
      }
    }
  }

  claim every page: Page { times_across(result, page) == times_scanned(sheets, page) }

  var sections = List<Section>(), from = 0, cover: Name? = none
  for at, sheet in sheets {
    invariant every page: Page {
      times_across(sections, page) == times_scanned(sheets[..from], page)
    }

    invariant from <= at and every between in from..at { not separates(sheets[between].sides) }
    invariant if tidy {
      every section in sections { is_one_form(section) }
    }

    invariant if tidy {
      every form: Name {
        every number: Int {
          copies_across(sections, form, number) == copies_in(sheets[..from], form, number)
        }
      }
    }

    if sheet.sides.is_divider() {
      sections.push(section_of(sheets[from..at], cover))
      from = at + 1
      cover = sheet.sides.cover()?.name
    }
  }

  sections.push(section_of(sheets[from..], cover))
  without_empty(sections)
}

fn without_empty(sections: [Section]) -> List<Section> {
  claim every section in result { sections.has(section) }
  claim every page: Page { times_across(result, page) == times_across(sections, page) }
  claim every form: Name {
    every number: Int {
      copies_across(result, form, number) == copies_across(sections, form, number)
    }
  }

  sections.filter(section => not section.pages.is_empty())
}

// A page that has no number goes with the other side of its sheet, or else with the sheet before.
// Those at the start go just ahead of the section's lowest page, which needn't be its form's first.
fn section_of(sheets: [Sheet], cover: Name?) -> Section {
  spec is_ready = has_one_form(sheets) and every sheet in sheets { is_unmixed(sheet.sides) }
  claim if is_ready { is_one_form(result) }
  claim if every sheet in sheets { not separates(sheet.sides) } {
    every page: Page {
      times_ranked(result.pages, page) == times_scanned(sheets, page)
    }
  }

  claim every form: Name {
    every number: Int {
      ranked_copies(result.pages, form, number) == copies_in(sheets, form, number)
    }
  }

  var section = Section { form: none, pages: [], cover }, sheet_rank = lowest_number(sheets) else 0
  for sheet in sheets {
    invariant if is_ready and section.form is some(form) {
      any other in sheets { form_on(other.sides) == form[..] }
    }

    if last_printed(sheet.sides) is some((form, number)) {
      section.form = section.form else form
      sheet_rank = number
    }

    section.pages.append(ranked_pages(sheet.sides, sheet_rank))
  }

  section
}

fn lowest_number(sheets: [Sheet]) -> Int? {
  sheets.flat_map(sheet => sheet.sides.printed()).map(((_, number)) => Int(number)).min()
}

fn last_printed(sides: Sides) -> (Name, PageNumber)? {
  claim (result is none) == (form_on(sides) is none)
  claim if is_unmixed(sides) and result is some((form, _)) { form_on(sides) == form[..] }

  sides.printed().max_by(((_, number)) => number)
}

// Returns the sides that have content.
fn ranked_pages(sides: Sides, sheet_rank: Int) -> List<RankedPage> {
  claim every page: Page { times_ranked(result, page) == times_on(sides, page) }
  claim every form: Name {
    every number: Int {
      ranked_copies(result, form, number) == copies_on(sides, form, number)
    }
  }

  claim if is_unmixed(sides) {
    every each in result {
      if each.page.label is :printed(form, _) { form_on(sides) == form[..] }
    }
  }

  match sides {
    :both(front, back) => ranked_page(front, sheet_rank) + ranked_page(back, sheet_rank)
    :single(page) | :lone_front(page) | :lone_back(page) => ranked_page(page, sheet_rank)
  }
}

fn ranked_page(page: Page, sheet_rank: Int) -> List<RankedPage> {
  match page.label {
    :printed(_, number) => [RankedPage { rank: number, page }]
    :unlabeled => [RankedPage { rank: sheet_rank, page }]
    :blank | :separator | :cover(_) => []
  }
}

// A required form's sections are joined, in case a separator landed inside it.
fn joined(sections: [Section], wanted: Name) -> List<Page> {
  spec are_unmixed = every section in sections { is_one_form(section) }
  claim is_in_order(result)
  claim every page: Page {
    result.count_of(page) == times_in_form(sections, wanted, page)
  }

  claim if are_unmixed {
    every form: Name {
      every number: Int {
        copies(result, form, number)
          == if form == wanted { copies_across(sections, form, number) } else { 0 }
      }
    }
  }

  var ranked = List<RankedPage>()
  for at, section in sections {
    invariant every page: Page {
      times_ranked(ranked, page) == times_in_form(sections[..at], wanted, page)
    }

    invariant if are_unmixed {
      every form: Name {
        every number: Int {
          ranked_copies(ranked, form, number)
            == if form == wanted { copies_across(sections[..at], form, number) } else { 0 }
        }
      }
    }

    if section.form == wanted { ranked.extend(section.pages) }
  }

  in_order(ranked)
}

fn in_order(ranked: [RankedPage]) -> List<Page> {
  claim is_in_order(result)
  claim every page: Page { result.count_of(page) == times_ranked(ranked, page) }
  claim every form: Name {
    every number: Int {
      copies(result, form, number) == ranked_copies(ranked, form, number)
    }
  }

  ranked.sorted_by(each => each.rank).map(each => each.page)
}

fn arrange(required: [Requirement], sections: [Section]) -> List<Document> {
  spec is_ready = are_distinct(required)
    and (every section in sections { is_one_form(section) })
    and every wanted in required {
      every number in 1..=wanted.page_count { copies_across(sections, wanted.form, number) == 1 }
    }

  claim required.size <= result.size
  claim every at, wanted in required {
    result[at].form == wanted.form and is_in_order(result[at].pages)
  }

  claim if is_ready { is_whole(required, result) }
  claim if are_distinct(required) {
    every page: Page { times_released(result, page) == times_across(sections, page) }
  }

  var documents =
    required.map(wanted => Document { form: wanted.form, pages: joined(sections, wanted.form) })
  prove every page: Page {
    if are_distinct(required) {
      times_released(documents, page) == times_in_forms(sections, required, page)
    }
  } by {
    forms_share_no_section(required, sections, documents, page)
  }

  for done, section in sections {
    invariant if is_ready { is_whole(required, documents) }
    invariant if are_distinct(required) {
      every page: Page {
        times_released(documents, page)
          == times_across(sections[..done], page) + times_in_forms(sections[done..], required, page)
      }
    }

    if section.form is some(form) and forms.is_required(required, form) { continue }
    pages = section.pages.map(each => each.page)

    documents.push(Document { form: section.form, pages, cover: section.cover })
  }

  documents
}

proof fn forms_share_no_section(
  required: [Requirement],
  sections: [Section],
  documents: [Document],
  page: Page,
) {
  require are_distinct(required) and documents.size == required.size
  require every at, wanted in required {
    documents[at].pages.count_of(page) == times_in_form(sections, wanted.form, page)
  }

  claim times_released(documents, page) == times_in_forms(sections, required, page)

  if required.size > 0 {
    last = required.size - 1
    forms_share_no_section(required[..last], sections, documents[..last], page)
    prove times_in_forms(sections, required, page)
      == times_in_forms(sections, required[..last], page)
        + times_in_form(sections, required[last].form, page)
  }
}

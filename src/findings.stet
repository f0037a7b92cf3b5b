// Finds what's wrong with a stack: faulty sheets, missing pages, missing separators and faulty
// covers. rescans.stet turns that into a list for the branch.
import ./forms { PageNumber, Requirement }
import ./names { Name }
import ./pages { Cover, Label, Page, Sides }
import ./stacks { Sheet }
import ./wholeness {
  copies_in, copies_on, form_on, hides_nothing, is_separated, is_unmixed, is_whole_stack, separates,
  covers_named, has_document_of, has_one_form, has_right_covers, is_no_half_cover,
  is_right_if_cover,
}

// A stretch with several faults is reported as the one that comes first here.
pub type Fault =
  | unpaired    // The runs disagreed, and the labels don't say which sides belong together.
  | stuck       // The front and the back are from different sheets.
  | unexpected  // The page number is past the end of its form.
  | duplicate   // A page or a cover's name is on another sheet too, or a stretch was fed twice.
  | missing     // Pages belong here that weren't scanned.
  | separator   // One form follows another with no separator.
  | miscount    // A cover's document has more or fewer sheets than it says.

pub data PageRange { form: Name, first: Int, last: Int }

pub data Findings {
  faults: List<Fault?>,  // One for each sheet.
  gaps: List<Gap>,
  form_changes: List<FormChange>,
  faulty_covers: List<FaultyCover>,
}

pub fn examine(required: [Requirement], sheets: [Sheet]) -> Findings {
  claim result.faulty_covers.is_empty() == has_right_covers(sheets)
  claim if is_clear(result.faults) {
    every sheet in sheets {
      sheet.sides is :both(_, _) | :single(_)
        and hides_nothing(sheet.sides)
        and is_no_half_cover(sheet.sides)
    }
  }

  claim if is_clear(result.faults)
      and result.gaps.is_empty()
      and not result.form_changes.any(change => change.is_adjacent())
      and result.faulty_covers.is_empty() {
    is_whole_stack(required, sheets)
  }

  var faults = sheets.map(sheet => own_fault(required, sheet.sides))
  mark_duplicates(required, sheets, edit faults)
  mark_repeats(required, sheets, edit faults)
  spec has_no_fault = is_clear(faults)
  gaps = find_gaps(required, sheets)
  for gap in gaps {
    invariant faults.size == sheets.size and (has_no_fault or not is_clear(faults))

    mark_around(required, gap, sheets, edit faults)
  }

  // Two forms under a cover are left to the cover's line, since a separator between them would cut
  // stray sheets out of its count.
  sections = find_sections(sheets)
  form_changes = sections
    .filter(section => section.cover is none)
    .flat_map(section => find_form_changes(section, sheets, faults))
  mark_between(form_changes, edit faults)
  prove if is_clear(faults) and form_changes.size > 0 { form_changes[0].is_adjacent() }
  prove if is_clear(faults) and form_changes.is_empty() and has_right_covers(sheets) {
    is_separated(sheets)
  } by {
    sections_are_separated(sections, sheets)
  }

  Findings { faults, gaps, form_changes, faulty_covers: find_faulty_covers(sections, sheets) }
}

// ## Faulty sheets

pub spec fn is_clear(faults: [Fault?]) -> Bool {
  every fault in faults { fault is none }
}

fn own_fault(required: [Requirement], sides: Sides) -> Fault? {
  claim if result is none { is_unmixed(sides) and sides is :both(_, _) | :single(_) }
  claim if result is none { hides_nothing(sides) and is_no_half_cover(sides) }

  match sides {
    :lone_front(_) | :lone_back(_) => return :unpaired
    :both(front, back) => if not could_be_one_sheet(front.label, back.label) { return :stuck }
    :single(front) => if not could_be_one_sheet(front.label, :blank) { return :stuck }
  }

  is_past_end = sides.printed().any(((form, number)) => {
    forms.page_count(required, form) is some(last) and number > last
  })

  if is_past_end { :unexpected } else { none }
}

// When sheets stick together, the scanner sees the front of the first and the back of the last.
fn could_be_one_sheet(front: Label, back: Label) -> Bool {
  match (front, back) {
    (:printed(form, number), :printed(back_form, back_number)) =>
      form == back_form and (back_number - number).abs() == 1  // It may have been upside down.
    (:cover(_), _) | (_, :cover(_)) => front == back
    (:separator, other) | (other, :separator) => other is :separator | :blank
    else => true
  }
}

// Every copy is marked, because any of them may be the one whose label was misread.
fn mark_duplicates(required: [Requirement], sheets: [Sheet], edit faults: [Fault?]) {
  claim if is_clear(faults) {
    is_clear(old faults) and every wanted in required {
      every number: PageNumber { copies_in(sheets, wanted.form, number) <= 1 }
    }
  }

  holders = sound_holders(sheets, faults)
  for (form, _), copies in holders {
    invariant if is_clear(faults) {
      every page, others in holders {
        _rest.has(page) or others.size <= 1 or not required.any(wanted => wanted.form == page.0)
      }
    }

    if copies.size > 1 and forms.is_required(required, form) {
      for done, at in copies {
        invariant done == 0 or not is_clear(faults)

        mark(edit faults, at, :duplicate)
      }
    }
  }
}

// Returns the indexes of the sheets that have each page, leaving out the faulty ones.
fn sound_holders(sheets: [Sheet], faults: [Fault?]) -> Map<(Name, PageNumber), List<Size>> {
  claim if is_clear(faults) {
    every page: (Name, PageNumber) {
      (result.get(page)?.size else 0) == copies_in(sheets, page.0, page.1)
    }
  }

  var holders = Map<(Name, PageNumber), List<Size>>()
  for at, sheet in sheets {
    invariant if is_clear(faults) {
      every page: (Name, PageNumber) {
        (holders.get(page)?.size else 0) == copies_in(sheets[..at], page.0, page.1)
      }
    }

    if faults[at] is not none { continue }
    printed = sheet.sides.printed()
    for done, page in printed {
      invariant if is_clear(faults) {
        every other: (Name, PageNumber) {
          (holders.get(other)?.size else 0)
            == copies_in(sheets[..at], other.0, other.1) + printed[..done].count_of(other)
        }
      }

      holders.get_or_insert(page, []).push(at)
    }
  }

  holders
}

// Marks each stretch that has a required page and is followed at once by the same labels, along
// with that copy. It has to run after `mark_duplicates`, which passes over sheets that are marked.
fn mark_repeats(required: [Requirement], sheets: [Sheet], edit faults: [Fault?]) {
  claim is_clear(old faults) or not is_clear(faults)

  // Every copy of a required page is marked by now, so a clean stack has nothing to search from.
  suspects = List
    .filled_by(sheets.size, at => at)
    .filter(at => faults[at] is not none and has_required_page(required, sheets[at].sides))
  kinds = kinds_of(sheets)
  for length in 1..=sheets.size / 2 {
    var searched_to = 0
    for suspect in suspects {
      if suspect < searched_to { continue }
      (from, to) = matching_span(kinds, suspect, length) else continue
      if to - from >= length {
        for at in from..to + length { mark(edit faults, at, :duplicate) }
      }

      searched_to = to
    }
  }
}

fn has_required_page(required: [Requirement], sides: Sides) -> Bool {
  sides.printed().any(((form, number)) => {
    forms.page_count(required, form) is some(last) and number <= last
  })
}

// Gives one number to all the sheets that `SHEETS` lists alike, so that they're quick to compare.
fn kinds_of(sheets: [Sheet]) -> List<Size> {
  var first_with = Map<Text, Size>()
  List.filled_by(sheets.size, at => first_with.get_or_insert(sheets[at].sides.word(), at))
}

// Returns the longest range around `at` in which each kind comes again that far ahead.
fn matching_span(kinds: [Size], at: Size, ahead: Size) -> (Size, Size)? {
  var from = at, to = at
  while to + ahead < kinds.size and kinds[to] == kinds[to + ahead] { to += 1 }
  if to == at { return none }
  while from > 0 and kinds[from - 1] == kinds[from - 1 + ahead] { from -= 1 }
  (from, to)
}

// ## Missing pages

// Pages that are on no sheet, with the indexes of the sheets that have the pages on either side.
pub data Gap { pages: PageRange, previous: Size?, next: Size? }

pub fn Gap.is_whole_form(self) -> Bool { @previous is none and @next is none }

fn find_gaps(required: [Requirement], sheets: [Sheet]) -> List<Gap> {
  claim if result.is_empty() {
    every wanted in required {
      every number in 1..=wanted.page_count { copies_in(sheets, wanted.form, number) >= 1 }
    }
  }

  var holder = Map<(Name, Int), Size>()
  for at, sheet in sheets {
    invariant every page, _ in holder { copies_in(sheets, page.0, page.1) >= 1 }

    for (form, number) in sheet.sides.printed() { holder[(form, number)] = at }
  }

  var gaps = List<Gap>()
  for wanted in required {
    form = wanted.form
    var first = 1, previous: Size? = none
    for number in 1..wanted.page_count + 1 {
      invariant if gaps.is_empty() {
        every earlier in 1..first { copies_in(sheets, form, earlier) >= 1 }
      }

      at = holder.get((form, number)) else continue
      if first < number {
        gaps.push(Gap { pages: PageRange { form, first, last: number - 1 }, previous, next: at })
      }

      first = number + 1
      previous = at
    }

    if first <= wanted.page_count {
      pages = PageRange { form, first, last: wanted.page_count }
      gaps.push(Gap { pages, previous, next: none })
    }
  }

  gaps
}

// A gap should have the page before it on a back, and the page after it on a front. Any other side
// that borders on it may really be one of the missing pages, or be from a sheet that stuck to them,
// so its sheet is rescanned too.
fn mark_around(required: [Requirement], gap: Gap, sheets: [Sheet], edit faults: [Fault?]) {
  claim is_clear(old faults) or not is_clear(faults)

  if gap.previous is some(previous) {
    is_clean = sheets[previous].sides is :both(_, back) and has_number(back, gap.pages.first - 1)
    if not is_clean { mark(edit faults, previous, :missing) }
    for at in previous + 1..sheets.size {
      if not may_be_misread(required, sheets[at].sides) { break }
      mark(edit faults, at, :missing)
    }
  }

  if gap.next is some(next) {
    is_clean = has_number(sheets[next].sides.pages()[0], gap.pages.last + 1)
    if not is_clean { mark(edit faults, next, :missing) }
    for at in reverse 0..next {
      if not may_be_misread(required, sheets[at].sides) { break }
      mark(edit faults, at, :missing)
    }
  }
}

// Whether the sheet could be part of a required form, with its label unread or its name misread.
fn may_be_misread(required: [Requirement], sides: Sides) -> Bool {
  not sides.is_divider()
    and not sides.printed().any(((form, _)) => forms.is_required(required, form))
}

fn has_number(page: Page, number: Int) -> Bool { page.label is :printed(_, its) and its == number }

// A sheet keeps the first fault that was found in it.
fn mark(edit faults: [Fault?], at: Size, fault: Fault) {
  claim not is_clear(faults)

  faults[at] = faults[at] else fault
}

// ## Sections

// The range of sheets between two dividers, which may be empty. If the divider ahead of it is a
// cover, it's that cover's document.
data Section { from: Size, to: Size, cover: Cover? }

spec fn is_section(section: Section, sheets: [Sheet]) -> Bool {
  section.from <= section.to <= sheets.size
    and has_document_of(section.to - section.from, section.from, sheets)
    and if section.from == 0 {
      section.cover is none
    } else {
      separates(sheets[section.from - 1].sides)
        and section.cover == wholeness.cover_on(sheets[section.from - 1].sides)
    }
}

// These are all of the stack's sections.
spec fn are_sections(sections: [Section], sheets: [Sheet]) -> Bool {
  (every section in sections { is_section(section, sheets) }) and every at in 0..=sheets.size {
    any section in sections { section.from <= at <= section.to }
  }
}

fn find_sections(sheets: [Sheet]) -> List<Section> {
  claim are_sections(result, sheets)

  var sections = List<Section>(), from = 0, cover: Cover? = none
  for at, sheet in sheets {
    invariant every section in sections { is_section(section, sheets) }
    invariant 0 <= from <= at and every between in from..at { not separates(sheets[between].sides) }
    invariant if from == 0 {
      cover is none
    } else {
      separates(sheets[from - 1].sides) and cover == wholeness.cover_on(sheets[from - 1].sides)
    }

    if sheet.sides.is_divider() {
      sections.push(Section { from, to: at, cover })
      from = at + 1
      cover = sheet.sides.cover()
    }
  }

  sections.push(Section { from, to: sheets.size, cover })
  sections
}

proof fn sections_are_separated(sections: [Section], sheets: [Sheet]) {
  require are_sections(sections, sheets) and has_right_covers(sheets)
  require every sheet in sheets { is_unmixed(sheet.sides) }
  require every section in sections {
    if section.cover is none { has_one_form(sheets[section.from..section.to]) }
  }

  claim is_separated(sheets)
}

// ## Missing separators

// The indexes of two sheets of different forms, with only unlabeled or blank sheets between them.
pub data FormChange { previous: Size, next: Size } where previous < next

pub fn FormChange.is_adjacent(self) -> Bool { @previous + 1 == @next }

fn find_form_changes(section: Section, sheets: [Sheet], faults: [Fault?]) -> List<FormChange> {
  require section.from <= section.to <= sheets.size
  claim if is_clear(faults) and result.is_empty() { has_one_form(sheets[section.from..section.to]) }

  var changes = List<FormChange>(), latest: (Name, Size)? = none
  for at in section.from..section.to {
    invariant if is_clear(faults) and changes.is_empty() {
      every earlier in section.from..at {
        if form_on(sheets[earlier].sides) is some(form) {
          latest is some((latest_form, _)) and latest_form == form
        }
      }
    }

    // A faulty sheet's rescan may bring the separator with it.
    if faults[at] is not none {
      latest = none
      continue
    }

    (form, _) = sheets[at].sides.printed().first() else continue
    if latest is some((latest_form, latest_at)) and latest_form != form {
      changes.push(FormChange { previous: latest_at, next: at })
    }

    latest = (form, at)
  }

  changes
}

// Nothing says which form the sheets between two belong to, so they're scanned with the separator.
fn mark_between(changes: [FormChange], edit faults: [Fault?]) {
  claim if is_clear(faults) {
    is_clear(old faults) and every change in changes { change.is_adjacent() }
  }

  for change in changes {
    for at in change.previous + 1..change.next { mark(edit faults, at, :separator) }
  }
}

// ## Covers

// `numbers` are those of the cover and its document's sheets, and `ended_by` is that of the divider
// after them, if there is one.
pub data FaultyCover { fault: Fault, numbers: List<Int>, ended_by: Int? }

// Whether a change at any of these sheets could change the cover's document.
pub fn FaultyCover.depends_on(self, sheets: Set<Int>) -> Bool {
  @numbers.any(number => sheets.has(number)) or (@ended_by is some(number) and sheets.has(number))
}

fn find_faulty_covers(sections: [Section], sheets: [Sheet]) -> List<FaultyCover> {
  claim if are_sections(sections, sheets) { result.is_empty() == has_right_covers(sheets) }

  var covers_with = Map<Name, Int>()
  for at, sheet in sheets {
    invariant every name: Name {
      (covers_with.get(name) else 0) == covers_named(name, sheets[..at])
    }

    if sheet.sides.cover() is some(cover) { covers_with.increment(cover.name) }
  }

  var found = List<FaultyCover>()
  for done, section in sections {
    invariant if are_sections(sections, sheets) and found.is_empty() {
      every earlier in sections[..done] {
        if earlier.from > 0 { is_right_if_cover(earlier.from - 1, sheets) }
      }
    }

    invariant if are_sections(sections, sheets) and has_right_covers(sheets) { found.is_empty() }

    cover = section.cover else continue
    is_duplicate = covers_with.get(cover.name) != 1
    fault = cover_fault(cover, is_duplicate, sheets[section.from..section.to]) else continue
    numbers = sheets[section.from - 1..section.to].map(sheet => sheet.number)
    found.push(FaultyCover { fault, numbers, ended_by: sheets.get(section.to)?.number })
  }

  prove if are_sections(sections, sheets) {
    every at in 0..sheets.size {
      if wholeness.cover_on(sheets[at].sides) is not none {
        any section in sections { section.from == at + 1 }
      }
    }
  } by {
    covers_begin_sections(sections, sheets)
  }

  found
}

proof fn covers_begin_sections(sections: [Section], sheets: [Sheet]) {
  require are_sections(sections, sheets)
  claim every at in 0..sheets.size {
    if wholeness.cover_on(sheets[at].sides) is not none {
      any section in sections { section.from == at + 1 }
    }
  }
}

fn cover_fault(cover: Cover, is_duplicate: Bool, document: [Sheet]) -> Fault? {
  claim (result is none)
    == (not is_duplicate and document.size == cover.count and has_one_form(document))

  if is_duplicate { return :duplicate }
  if document.size != cover.count { return :miscount }
  found = document.filter_map(sheet => sheet.sides.printed().first()?.0)
  if found.any(form => form != found[0]) { :separator } else { none }
}

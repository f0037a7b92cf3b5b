// Works out which sheets the branch has to scan again. Faulty sheets are marked first, and each
// stretch of them then becomes one rescan. What's missing elsewhere becomes an insertion. Covers
// are checked last.
import ./forms { PageNumber, Requirement }
import ./names { Name }
import ./pages { Cover, Label, Page, Sides }
import ./stacks { Place, Sheet }
import ./wholeness {
  copies_in, copies_on, form_on, hides_nothing, is_separated, is_unmixed, is_whole_stack, separates,
  covers_named, has_one_form, has_right_covers, is_no_half_cover, is_right_if_cover,
}

// A stretch with several faults is reported as the one that comes first here.
pub type Fault =
  | unpaired    // The runs disagreed, and the labels don't say which sides belong together.
  | stuck       // The front and the back are from different sheets.
  | unexpected  // The page number is past the end of its form.
  | duplicate   // A page or a cover's name is on another sheet too, or a stretch was fed twice.
  | missing     // Pages belong here that weren't scanned.
  | separator   // One form follows another with no separator.
  | miscount    // A cover's document has more or fewer sheets than it says.

pub data PageRange { form: Name, first: Int, last: Int }

// `missing` lists the pages that weren't seen at all, and that this rescan should bring.
pub data Rescan { place: Place, fault: Fault, missing: List<PageRange> = [] }

// The rescan as the protocol writes it.
pub fn Rescan.line(self) -> Text {
  ranges = @missing.map(range => " {range.form}:{range.first}-{range.last}")
  "{@place.word()} {@fault.name}{ranges.join("")}"
}

pub fn needed(required: [Requirement], sheets: [Sheet]) -> List<Rescan> {
  // **An empty list can be trusted.** The stack is then whole, and no side is left unpaired.
  claim if result.is_empty() { is_whole_stack(required, sheets) }
  claim if result.is_empty() {
    every sheet in sheets {
      sheet.sides is :both(_, _) | :single(_) and hides_nothing(sheet.sides)
    }
  }

  // Each cover then has its count of sheets, a name of its own, and at most one form.
  claim if result.is_empty() {
    has_right_covers(sheets) and every sheet in sheets { is_no_half_cover(sheet.sides) }
  }

  // Nothing is asked for at the end while any sheet is to be replaced.
  claim not (result.any(rescan => rescan.place is :end)
    and result.any(rescan => rescan.place is :replace(_)))

  for_pages = page_rescans(required, sheets)
  list = for_pages + cover_rescans(sheets, sheets_in_places(for_pages))
  if not list.any(rescan => rescan.place is :replace(_)) { return list }

  // A form that wasn't seen at all may be on any sheet that's to be replaced, so it waits for them.
  list.filter(rescan => rescan.place is not :end)
}

// Insertions come first, since each is placed by a sheet that a later rescan may replace.
fn page_rescans(required: [Requirement], sheets: [Sheet]) -> List<Rescan> {
  claim if result.is_empty() and has_right_covers(sheets) { is_whole_stack(required, sheets) }
  claim if result.is_empty() {
    every sheet in sheets {
      sheet.sides is :both(_, _) | :single(_)
        and hides_nothing(sheet.sides)
        and is_no_half_cover(sheet.sides)
    }
  }

  var faults = sheets.map(sheet => own_fault(required, sheet.sides))
  mark_duplicates(required, sheets, edit faults)
  mark_repeats(required, sheets, edit faults)
  spec has_no_fault = is_clear(faults)
  gaps = find_gaps(required, sheets)
  for gap in gaps {
    invariant faults.size == sheets.size and (has_no_fault or not is_clear(faults))

    mark_around(required, gap, sheets, edit faults)
  }

  separators = find_missing_separators(sheets, edit faults)

  insertions = gaps.filter_map(gap => insertion_for(gap, sheets, faults))
  prove if is_clear(faults) and gaps.size > 0 { insertion_for(gaps[0], sheets, faults) is not none }
  list = separators + insertions + replacements(sheets, faults, gaps)
  if stacks.spare_halves(sheets) == 1 { defer_new_sheets(list, sheets) } else { list }
}

// With half a sheet of room, a missed side can only come in where the rest of its sheet goes out,
// which is a line with an odd number of unpaired sides. So other lines that ask for pages go last.
// Their places stay good, since missing pages are only inserted beside a sheet that has no fault.
fn defer_new_sheets(list: [Rescan], sheets: [Sheet]) -> List<Rescan> {
  unpaired = Set.of(sheets.filter(sheet => sheet.sides.is_unpaired()).map(sheet => sheet.number))
  list.sorted_by(rescan => {
    is_odd = rescan.place is :replace(numbers) and numbers.count(n => unpaired.has(n)) % 2 == 1
    not is_odd and not rescan.missing.is_empty()
  })
}

// ## Faulty sheets

spec fn is_clear(faults: [Fault?]) -> Bool {
  every fault in faults { fault is none }
}

fn own_fault(required: [Requirement], sides: Sides) -> Fault? {
  claim if result is none { is_unmixed(sides) and sides is :both(_, _) | :single(_) }
  claim if result is none { hides_nothing(sides) and is_no_half_cover(sides) }

  match sides {
    :lone_front(_) | :lone_back(_) => return :unpaired
    :both(front, back) => if not could_be_one_sheet(front.label, back.label) { return :stuck }
    :single(front) => if not could_be_one_sheet(front.label, :blank) { return :stuck }
  }

  is_past_end = sides.printed().any(((form, number)) => {
    forms.page_count(required, form) is some(last) and number > last
  })

  if is_past_end { :unexpected } else { none }
}

// When sheets stick together, the scanner sees the front of the first and the back of the last.
fn could_be_one_sheet(front: Label, back: Label) -> Bool {
  match (front, back) {
    (:printed(form, number), :printed(back_form, back_number)) =>
      form == back_form and (back_number - number).abs() == 1  // It may have been upside down.
    (:cover(_), _) | (_, :cover(_)) => front == back
    (:separator, other) | (other, :separator) => other is :separator | :blank
    else => true
  }
}

// Every copy is marked, because any of them may be the one whose label was misread.
fn mark_duplicates(required: [Requirement], sheets: [Sheet], edit faults: [Fault?]) {
  claim if is_clear(faults) {
    is_clear(old faults) and every wanted in required {
      every number: PageNumber { copies_in(sheets, wanted.form, number) <= 1 }
    }
  }

  holders = sound_holders(sheets, faults)
  for (form, _), copies in holders {
    invariant if is_clear(faults) {
      every page, others in holders {
        _rest.has(page) or others.size <= 1 or not required.any(wanted => wanted.form == page.0)
      }
    }

    if copies.size > 1 and forms.is_required(required, form) {
      for done, at in copies {
        invariant done == 0 or not is_clear(faults)

        mark(edit faults, at, :duplicate)
      }
    }
  }
}

// Returns the indexes of the sheets that have each page, leaving out the faulty ones.
fn sound_holders(sheets: [Sheet], faults: [Fault?]) -> Map<(Name, PageNumber), List<Size>> {
  claim if is_clear(faults) {
    every page: (Name, PageNumber) {
      (result.get(page)?.size else 0) == copies_in(sheets, page.0, page.1)
    }
  }

  var holders = Map<(Name, PageNumber), List<Size>>()
  for at, sheet in sheets {
    invariant if is_clear(faults) {
      every page: (Name, PageNumber) {
        (holders.get(page)?.size else 0) == copies_in(sheets[..at], page.0, page.1)
      }
    }

    if faults[at] is not none { continue }
    printed = sheet.sides.printed()
    for done, page in printed {
      invariant if is_clear(faults) {
        every other: (Name, PageNumber) {
          (holders.get(other)?.size else 0)
            == copies_in(sheets[..at], other.0, other.1) + printed[..done].count_of(other)
        }
      }

      holders.get_or_insert(page, []).push(at)
    }
  }

  holders
}

// Marks each stretch that has a required page and is followed at once by the same labels, along
// with that copy. It has to run after `mark_duplicates`, which passes over sheets that are marked.
fn mark_repeats(required: [Requirement], sheets: [Sheet], edit faults: [Fault?]) {
  claim is_clear(old faults) or not is_clear(faults)

  // Every copy of a required page is marked by now, so a clean stack has nothing to search from.
  suspects = List
    .filled_by(sheets.size, at => at)
    .filter(at => faults[at] is not none and has_required_page(required, sheets[at].sides))
  kinds = kinds_of(sheets)
  for length in 1..=sheets.size / 2 {
    var searched_to = 0
    for suspect in suspects {
      if suspect < searched_to { continue }
      (from, to) = matching_span(kinds, suspect, length) else continue
      if to - from >= length {
        for at in from..to + length { mark(edit faults, at, :duplicate) }
      }

      searched_to = to
    }
  }
}

fn has_required_page(required: [Requirement], sides: Sides) -> Bool {
  sides.printed().any(((form, number)) => {
    forms.page_count(required, form) is some(last) and number <= last
  })
}

// Gives one number to all the sheets that `SHEETS` lists alike, so that they're quick to compare.
fn kinds_of(sheets: [Sheet]) -> List<Size> {
  var first_with = Map<Text, Size>()
  List.filled_by(sheets.size, at => first_with.get_or_insert(sheets[at].sides.word(), at))
}

// Returns the longest range around `at` in which each kind comes again that far ahead.
fn matching_span(kinds: [Size], at: Size, ahead: Size) -> (Size, Size)? {
  var from = at, to = at
  while to + ahead < kinds.size and kinds[to] == kinds[to + ahead] { to += 1 }
  if to == at { return none }
  while from > 0 and kinds[from - 1] == kinds[from - 1 + ahead] { from -= 1 }
  (from, to)
}

// ## Missing pages

// Pages that are on no sheet, with the indexes of the sheets that have the pages on either side.
data Gap { pages: PageRange, previous: Size?, next: Size? }

fn find_gaps(required: [Requirement], sheets: [Sheet]) -> List<Gap> {
  claim if result.is_empty() {
    every wanted in required {
      every number in 1..=wanted.page_count { copies_in(sheets, wanted.form, number) >= 1 }
    }
  }

  var holder = Map<(Name, Int), Size>()
  for at, sheet in sheets {
    invariant every page, _ in holder { copies_in(sheets, page.0, page.1) >= 1 }

    for (form, number) in sheet.sides.printed() { holder[(form, number)] = at }
  }

  var gaps = List<Gap>()
  for wanted in required {
    form = wanted.form
    var first = 1, previous: Size? = none
    for number in 1..wanted.page_count + 1 {
      invariant if gaps.is_empty() {
        every earlier in 1..first { copies_in(sheets, form, earlier) >= 1 }
      }

      at = holder.get((form, number)) else continue
      if first < number {
        gaps.push(Gap { pages: PageRange { form, first, last: number - 1 }, previous, next: at })
      }

      first = number + 1
      previous = at
    }

    if first <= wanted.page_count {
      pages = PageRange { form, first, last: wanted.page_count }
      gaps.push(Gap { pages, previous, next: none })
    }
  }

  gaps
}

// A gap should have the page before it on a back, and the page after it on a front. Any other side
// that borders on it may really be one of the missing pages, or be from a sheet that stuck to them,
// so its sheet is rescanned too.
fn mark_around(required: [Requirement], gap: Gap, sheets: [Sheet], edit faults: [Fault?]) {
  claim is_clear(old faults) or not is_clear(faults)

  if gap.previous is some(previous) {
    is_clean = sheets[previous].sides is :both(_, back) and has_number(back, gap.pages.first - 1)
    if not is_clean { mark(edit faults, previous, :missing) }
    for at in previous + 1..sheets.size {
      if not may_be_misread(required, sheets[at].sides) { break }
      mark(edit faults, at, :missing)
    }
  }

  if gap.next is some(next) {
    is_clean = has_number(sheets[next].sides.pages()[0], gap.pages.last + 1)
    if not is_clean { mark(edit faults, next, :missing) }
    for at in reverse 0..next {
      if not may_be_misread(required, sheets[at].sides) { break }
      mark(edit faults, at, :missing)
    }
  }
}

// Whether the sheet could be part of a required form, with its label unread or its name misread.
fn may_be_misread(required: [Requirement], sides: Sides) -> Bool {
  not sides.is_divider()
    and not sides.printed().any(((form, _)) => forms.is_required(required, form))
}

fn has_number(page: Page, number: Int) -> Bool { page.label is :printed(_, its) and its == number }

// A sheet keeps the first fault that was found in it.
fn mark(edit faults: [Fault?], at: Size, fault: Fault) {
  claim not is_clear(faults)

  faults[at] = faults[at] else fault
}

// Returns the index of a faulty sheet beside the gap, whose rescan will fill it.
fn faulty_neighbor(gap: Gap, faults: [Fault?]) -> Int? {
  var neighbors = List<Int>()
  if gap.previous is some(at) { neighbors.extend([at, at + 1]) }
  if gap.next is some(at) { neighbors.extend([at, at - 1]) }
  neighbors.first_where(at => 0 <= at < faults.size and faults[at] is not none)
}

fn insertion_for(gap: Gap, sheets: [Sheet], faults: [Fault?]) -> Rescan? {
  claim if is_clear(faults) { result is not none }

  if faulty_neighbor(gap, faults) is not none { return none }
  place: Place = match (gap.previous, gap.next) {
    (some(at), _) => :after(sheets[at].number)
    (none, some(at)) => :before(sheets[at].number)
    (none, none) => :end
  }

  Rescan { place, fault: :missing, missing: [gap.pages] }
}

// ## Missing separators

// Returns the insertions. If there are unlabeled sheets between two forms, nothing says which form
// they belong to, so they're marked instead. A cover's document is left to its cover's line, since
// a separator there would cut stray sheets out of the cover's count.
fn find_missing_separators(sheets: [Sheet], edit faults: [Fault?]) -> List<Rescan> {
  spec is_ready = has_right_covers(sheets) and every sheet in sheets { is_unmixed(sheet.sides) }
  claim is_clear(old faults) or not is_clear(faults)
  claim if is_ready and is_clear(faults) and result.is_empty() { is_separated(sheets) }

  var insertions = List<Rescan>(), latest: (Name, Size)? = none, is_covered = false
  spec var start = 0  // Just after the latest separator.
  for at, sheet in sheets {
    invariant 0 <= start <= at
      and every between in start..at { not separates(sheets[between].sides) }
    invariant if is_covered {
      start > 0 and wholeness.cover_on(sheets[start - 1].sides) is not none
    }

    invariant if latest is some((_, latest_at)) { latest_at < at }
    invariant if is_ready and is_clear(faults) and insertions.is_empty() {
      is_separated(sheets[..at]) and every earlier in 0..at {
        if form_on(sheets[earlier].sides) is some(form) {
          is_covered
            or (latest is some((latest_form, _)) and latest_form == form)
            or any between in earlier..at { separates(sheets[between].sides) }
        }
      }
    }

    if sheet.sides.is_divider() {
      is_covered = sheet.sides.cover() is not none
      spec start = at + 1
    }

    // A faulty sheet's rescan may bring the separator with it.
    if is_covered or sheet.sides.is_divider() or faults[at] is not none {
      latest = none
      continue
    }

    (form, _) = sheet.sides.printed().first() else continue
    if latest is some((latest_form, latest_at)) and latest_form != form {
      if latest_at + 1 == at {
        insertions.push(Rescan { place: :before(sheet.number), fault: :separator })
      }

      for between in latest_at + 1..at {
        invariant between == latest_at + 1 or not is_clear(faults)

        mark(edit faults, between, :separator)
      }
    }

    latest = (form, at)
  }

  insertions
}

// ## Replacements

fn replacements(sheets: [Sheet], faults: [Fault?], gaps: [Gap]) -> List<Rescan> {
  claim if result.is_empty() { is_clear(faults) }

  var missing_at = List.filled(sheets.size, List<PageRange>())
  for gap in gaps {
    if faulty_neighbor(gap, faults) is some(at) { missing_at[at].push(gap.pages) }
  }

  var found = List<Rescan>(), from = 0
  stretches = faults.chunks_by(fault => fault is none)
  for done, stretch in stretches {
    invariant if found.is_empty() {
      every earlier in stretches[..done] { is_clear(earlier) }
    }

    to = from + stretch.size
    if stretch.filter_map(fault => fault).min_by(fault => Int(fault)) is some(fault) {
      place = Place.replace(sheets[from..to].map(sheet => sheet.number))
      found.push(Rescan { place, fault, missing: missing_at[from..to].flat_map(ranges => ranges) })
    }

    from = to
  }

  found
}

// ## Covers

// The numbers of the sheets that the lines replace, or go beside.
fn sheets_in_places(list: [Rescan]) -> Set<Int> {
  var numbers = Set<Int>()
  for rescan in list {
    match rescan.place {
      :end => {}
      :before(number) | :after(number) => numbers.add(number)
      :replace(replaced) => numbers.extend(replaced)
    }
  }

  numbers
}

// A cover waits while another line could still change its document, or where that ends.
fn cover_rescans(sheets: [Sheet], named: Set<Int>) -> List<Rescan> {
  claim if named.is_empty() and result.is_empty() { has_right_covers(sheets) }
  claim if has_right_covers(sheets) { result.is_empty() }

  var covers_with = Map<Name, Int>()
  for at, sheet in sheets {
    invariant every name: Name {
      (covers_with.get(name) else 0) == covers_named(name, sheets[..at])
    }

    if sheet.sides.cover() is some(cover) { covers_with.increment(cover.name) }
  }

  var found = List<Rescan>()
  for at, sheet in sheets {
    invariant if named.is_empty() and found.is_empty() {
      every earlier in 0..at { is_right_if_cover(earlier, sheets) }
    }

    invariant if has_right_covers(sheets) { found.is_empty() }

    cover = sheet.sides.cover() else continue
    rest = sheets[at + 1..]
    size = rest.find_where(later => later.sides.is_divider()) else rest.size
    if sheets[at..].first_items(size + 2).any(each => named.has(each.number)) { continue }

    is_duplicate = covers_with.get(cover.name) != 1
    fault = cover_fault(cover, is_duplicate, rest[..size]) else continue
    found.push(Rescan { place: :replace(sheets[at..=at + size].map(each => each.number)), fault })
  }

  found
}

fn cover_fault(cover: Cover, is_duplicate: Bool, document: [Sheet]) -> Fault? {
  claim (result is none)
    == (not is_duplicate and document.size == cover.count and has_one_form(document))

  if is_duplicate { return :duplicate }
  if document.size != cover.count { return :miscount }
  found = document.filter_map(sheet => sheet.sides.printed().first()?.0)
  if found.any(form => form != found[0]) { :separator } else { none }
}

// Works out which sheets the branch has to scan again. findings.stet finds all that's wrong with
// the stack, and `needed` decides which of it to ask for now, and in what order.
import ./findings { Fault, FormChange, Gap, is_clear, PageRange }
import ./forms { Requirement }
import ./stacks { Place, Sheet }
import ./wholeness { has_right_covers, hides_nothing, is_no_half_cover, is_whole_stack }

// `missing` lists the pages that weren't seen at all, and that this rescan should bring.
pub data Rescan { place: Place, fault: Fault, missing: List<PageRange> = [] }

// The rescan as the protocol writes it.
pub fn Rescan.line(self) -> Text {
  ranges = @missing.map(range => " {range.form}:{range.first}-{range.last}")
  "{@place.word()} {@fault.name}{ranges.join("")}"
}

pub fn needed(required: [Requirement], sheets: [Sheet]) -> List<Rescan> {
  // **An empty list can be trusted.** The stack is then whole, and no side is left unpaired.
  claim if result.is_empty() { is_whole_stack(required, sheets) }
  claim if result.is_empty() {
    every sheet in sheets {
      sheet.sides is :both(_, _) | :single(_) and hides_nothing(sheet.sides)
    }
  }

  // Each cover then has its count of sheets, a name of its own, and at most one form.
  claim if result.is_empty() {
    has_right_covers(sheets) and every sheet in sheets { is_no_half_cover(sheet.sides) }
  }

  // Nothing is asked for at the end while any sheet is to be replaced.
  claim not (result.any(rescan => rescan.place is :end)
    and result.any(rescan => rescan.place is :replace(_)))

  found = findings.examine(required, sheets)
  separators = separators_for(found.form_changes, sheets)
  replacements = replacements_for(found.faults, found.gaps, sheets)
  unfilled = found.gaps.filter(gap => faulty_neighbor(gap, found.faults) is none)

  // A cover waits while another line could still change its document, or where that ends.
  places = separators.map(rescan => rescan.place)
    + unfilled.map(gap => place_of(gap, sheets))
    + replacements.map(rescan => rescan.place)
  named = sheets_in_places(places)
  covers = found.faulty_covers
    .filter(cover => not cover.depends_on(named))
    .map(cover => Rescan { place: :replace(cover.numbers), fault: cover.fault })

  // A form that wasn't seen at all may be on any sheet that's to be replaced, so it waits for them.
  is_replacing = not (replacements.is_empty() and covers.is_empty())
  insertions = unfilled
    .filter(gap => not (is_replacing and gap.is_whole_form()))
    .map(gap => Rescan { place: place_of(gap, sheets), fault: :missing, missing: [gap.pages] })

  // Separators come first, so that pages which go before the same sheet land behind the separator.
  // No line is placed by a sheet that another replaces, so the places stay good in any order.
  var list = separators + insertions + replacements

  // With half a sheet of room, a missed side can only come in where the rest of its sheet goes out.
  // So the lines that could add a whole sheet move behind the others.
  if stacks.spare_halves(sheets) == 1 {
    unpaired = Set.of(sheets.filter(sheet => sheet.sides.is_unpaired()).map(sheet => sheet.number))
    list.sort_by(rescan => could_add_a_sheet(rescan, unpaired))
  }

  list + covers
}

// Where unlabeled sheets lie between the two forms, those are replaced instead.
fn separators_for(changes: [FormChange], sheets: [Sheet]) -> List<Rescan> {
  changes
    .filter(change => change.is_adjacent())
    .map(change => Rescan { place: :before(sheets[change.next].number), fault: :separator })
}

// Each stretch of faulty sheets is one line, which also brings the pages of the gaps beside it.
fn replacements_for(faults: [Fault?], gaps: [Gap], sheets: [Sheet]) -> List<Rescan> {
  claim if result.is_empty() { is_clear(faults) }
  claim every rescan in result { rescan.place is :replace(_) }

  var missing_at = List.filled(sheets.size, List<PageRange>())
  for gap in gaps {
    if faulty_neighbor(gap, faults) is some(at) { missing_at[at].push(gap.pages) }
  }

  var found = List<Rescan>(), from = 0
  stretches = faults.chunks_by(fault => fault is none)
  for done, stretch in stretches {
    invariant if found.is_empty() {
      every earlier in stretches[..done] { is_clear(earlier) }
    }

    to = from + stretch.size
    if stretch.filter_map(fault => fault).min_by(fault => Int(fault)) is some(fault) {
      place = Place.replace(sheets[from..to].map(sheet => sheet.number))
      found.push(Rescan { place, fault, missing: missing_at[from..to].flat_map(ranges => ranges) })
    }

    from = to
  }

  found
}

// Returns the index of a faulty sheet beside the gap, whose rescan will fill it.
fn faulty_neighbor(gap: Gap, faults: [Fault?]) -> Int? {
  var neighbors = List<Int>()
  if gap.previous is some(at) { neighbors.extend([at, at + 1]) }
  if gap.next is some(at) { neighbors.extend([at, at - 1]) }
  neighbors.first_where(at => 0 <= at < faults.size and faults[at] is not none)
}

fn place_of(gap: Gap, sheets: [Sheet]) -> Place {
  match (gap.previous, gap.next) {
    (some(at), _) => :after(sheets[at].number)
    (none, some(at)) => :before(sheets[at].number)
    (none, none) => :end
  }
}

// The numbers of the sheets that the places replace, or are beside.
fn sheets_in_places(places: [Place]) -> Set<Int> {
  claim if places.is_empty() { result.is_empty() }

  var numbers = Set<Int>()
  for place in places {
    match place {
      :end => {}
      :before(number) | :after(number) => numbers.add(number)
      :replace(replaced) => numbers.extend(replaced)
    }
  }

  numbers
}

// A line with an odd number of unpaired sides takes out the rest of the sheet that it completes.
fn could_add_a_sheet(rescan: Rescan, unpaired: Set<Int>) -> Bool {
  is_odd = rescan.place is :replace(numbers) and numbers.count(n => unpaired.has(n)) % 2 == 1
  not is_odd and not rescan.missing.is_empty()
}

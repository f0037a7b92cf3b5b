// Turns scanner runs into sheets.
import ./forms { Requirement }
import ./pages { Cover, half_sheets, Label, Page, Sides }
import ./rejection { Rejection }
import ./wholeness

// Pairs a run that has each sheet's front and then its back.
pub fn pair_duplex(run: [Page]) -> List<Sides> {
  claim fails == (run.size % 2 == 1)
  claim if succeeds {
    2 * result.size == run.size
      and every at, sides in result { sides == :both(run[2 * at], run[2 * at + 1]) }
  }

  if run.size % 2 == 1 { fail Rejection.odd }
  List.filled_by(run.size / 2, at => Sides.both(run[2 * at], run[2 * at + 1]))
}

// The labels leave no doubt that these are one sheet: they're an odd page and the next page of one
// required form, and no other page in either run could be taken for them.
spec fn is_certain(
  required: [Requirement],
  front: Page,
  back: Page,
  fronts: [Page],
  backs: [Page],
) -> Bool {
  front.label is :printed(form, number)
    and back.label is :printed(back_form, back_number)
    and back_form == form
    and required.any(wanted => wanted.form == form)
    and number % 2 == 1
    and back_number == number + 1
    and fronts.count(page => page.label == front.label) == 1
    and backs.count(page => page.label == back.label) == 1
}

// A front gets a back only if the labels leave no doubt. It's said to have an empty back only if
// the same goes for its whole stretch, from one certain sheet to the next.
spec fn has_no_guess(
  required: [Requirement],
  sheets: [Sides],
  fronts: [Page],
  backs: [Page],
) -> Bool {
  (every sides in sheets {
    if sides is :both(front, back) { is_certain(required, front, back, fronts, backs) }
  }) and has_no_mixed_stretch(sheets)
}

spec fn has_no_mixed_stretch(sheets: [Sides]) -> Bool {
  every at in 1..sheets.size {
    sheets[at - 1] is :both(_, _)
      or sheets[at] is :both(_, _)
      or (sheets[at - 1] is :single(_)) == (sheets[at] is :single(_))
  }
}

spec fn has_front(sides: Sides, page: Page) -> Bool {
  match sides {
    :both(front, _) | :single(front) | :lone_front(front) => front == page
    :lone_back(_) => false
  }
}

// A front that's said to have an empty back uses up a back that really was empty.
spec fn has_back(sides: Sides, page: Page) -> Bool {
  match sides {
    :both(_, back) | :lone_back(back) => back == page
    :single(front) => is_empty_back(front, page)
    :lone_front(_) => false
  }
}

spec fn is_empty_back(front: Page, back: Page) -> Bool {
  front.label is not :cover(_)
    and (back.label is :blank or (back.label is :separator and front.label is :separator))
}

// The sheets have each of the run's pages once, in its order, and no others.
spec fn keeps_fronts(sheets: [Sides], fronts: [Page]) -> Bool {
  holders = sheets.filter(sides => sides is not :lone_back(_))
  holders.size == fronts.size and every at, front in fronts { has_front(holders[at], front) }
}

spec fn keeps_backs(sheets: [Sides], backs: [Page]) -> Bool {
  holders = sheets.filter(sides => sides is not :lone_front(_))
  holders.size == backs.size and every at, back in backs { has_back(holders[at], back) }
}

spec fn is_next_page(back: Page, front: Page) -> Bool {
  front.label is :printed(form, number)
    and back.label is :printed(back_form, back_number)
    and back_form == form
    and back_number == number + 1
}

// The runs have one length, and their labels don't show that they're out of step.
spec fn are_in_step(fronts: [Page], backs: [Page]) -> Bool {
  fronts.size == backs.size
    and every at, front in fronts {
      is_next_page(backs[at], front)
        or not (backs.any(back => is_next_page(back, front))
          or fronts.any(other => is_next_page(backs[at], other)))
    }
    and not is_separator_split(fronts, backs)
    and every at, front in fronts {
      if front.label is :cover(_) or backs[at].label is :cover(_) { front.label == backs[at].label }
    }
}

spec fn is_separator_split(fronts: [Page], backs: [Page]) -> Bool {
  has_loose_separator(fronts, backs)
    and has_loose_separator(backs, fronts)
    and (has_separator_on_content(fronts, backs) or has_separator_on_content(backs, fronts))
}

spec fn has_loose_separator(run: [Page], other: [Page]) -> Bool {
  any at in 0..min(run.size, other.size) {
    run[at].label is :separator and other[at].label is not :separator
  }
}

spec fn has_separator_on_content(run: [Page], other: [Page]) -> Bool {
  any at in 0..min(run.size, other.size) {
    run[at].label is :separator and other[at].label is :printed(_, _) | :unlabeled
  }
}

spec fn is_cut(sides: Sides) -> Bool { wholeness.cover_on(sides) is not none }

// Both runs have just the cover's count of sides, with no divider, and they're in step.
spec fn is_counted(cover: Cover?, fronts: [Page], backs: [Page]) -> Bool {
  cover is some(ahead)
    and fronts.size == ahead.count
    and are_in_step(fronts, backs)
    and (every page in fronts { page.label is not :separator | :cover(_) })
    and every page in backs { page.label is not :separator | :cover(_) }
}

spec fn is_sound_part(
  required: [Requirement],
  cover: Cover?,
  sheets: [Sides],
  fronts: [Page],
  backs: [Page],
) -> Bool {
  if is_counted(cover, fronts, backs) {
    every sides in sheets { sides is :both(_, _) }
  } else {
    has_no_guess(required, sheets, fronts, backs)
  }
}

// The covers among the sheets divide them and both runs into parts, and each part is sound.
spec fn has_sound_parts(
  required: [Requirement],
  sheets: [Sides],
  fronts: [Page],
  backs: [Page],
) -> Bool {
  at = sheets.find_last_where(sides => is_cut(sides))
    else return has_no_guess(required, sheets, fronts, backs)
  front_at = sheets[..at].count(sides => sides is not :lone_back(_))
  back_at = sheets[..at].count(sides => sides is not :lone_front(_))
  front_at < fronts.size
    and back_at < backs.size
    and has_sound_parts(required, sheets[..at], fronts[..front_at], backs[..back_at])
    and is_sound_part(
      required,
      wholeness.cover_on(sheets[at]),
      sheets[at + 1..],
      fronts[front_at + 1..],
      backs[back_at + 1..],
    )
}

// No other page in either run could be taken for a side of one of the covers.
spec fn has_sole_covers(sheets: [Sides], fronts: [Page], backs: [Page]) -> Bool {
  every sides in sheets {
    if is_cut(sides) and sides is :both(front, _) { is_sole(front.label, fronts, backs) }
  }
}

spec fn is_sole(label: Label, fronts: [Page], backs: [Page]) -> Bool {
  fronts.count(page => page.label == label) == 1 and backs.count(page => page.label == label) == 1
}

// Pairs a run of fronts with a run of the flipped stack, which has the last sheet's back first.
pub fn pair_flipped(required: [Requirement], fronts: [Page], flipped: [Page]) -> List<Sides> {
  spec in_order = flipped.reversed()

  spec is_sound = has_sole_covers(result, fronts, in_order)
    and has_sound_parts(required, result, fronts, in_order)

  // **No guesswork.** Runs that disagree in length are paired by position only where a cover counts
  // them.
  claim if fronts.size != flipped.size { is_sound }

  // Nor are runs that are out of step, and all others are.
  claim if are_in_step(fronts, in_order) {
    every sides in result { sides is :both(_, _) }
  } else {
    is_sound
  }

  // Without covers, that leaves only the labels.
  claim if not are_in_step(fronts, in_order) and not result.any(sides => is_cut(sides)) {
    has_no_guess(required, result, fronts, in_order)
  }

  // **No side is lost,** repeated or moved.
  claim keeps_fronts(result, fronts) and keeps_backs(result, in_order)

  // However they're paired, the runs take no more room than their paper, and a missed side less.
  claim half_sheets(result) == fronts.size + flipped.size

  backs = flipped.reversed()
  if runs_agree(fronts, backs) {
    pair_by_position(fronts, backs)
  } else {
    pair_by_covers(required, fronts, backs)
  }
}

spec fn lone_fronts(sheets: [Sides]) -> [Page] {
  sheets.filter_map(sides => if sides is :lone_front(page) { page } else { none })
}

spec fn lone_backs(sheets: [Sides]) -> [Page] {
  sheets.filter_map(sides => if sides is :lone_back(page) { page } else { none })
}

spec fn shows(sides: Sides, page: Page) -> Bool {
  match sides {
    :both(front, back) => front == page or back == page
    :single(side) | :lone_front(side) | :lone_back(side) => side == page
  }
}

// The sheets have just these fronts and backs, each once and in order. They're paired by position
// if they're in step, and otherwise with no guesswork.
spec fn are_joined(
  required: [Requirement],
  sheets: [Sides],
  fronts: [Page],
  backs: [Page],
) -> Bool {
  keeps_fronts(sheets, fronts)
    and keeps_backs(sheets, backs)
    and if are_in_step(fronts, backs) {
      every sides in sheets { sides is :both(_, _) }
    } else {
      has_sole_covers(sheets, fronts, backs) and has_sound_parts(required, sheets, fronts, backs)
    }
}

// Pairs the fronts among these unpaired sides with a new run of the flipped stack. Either may have
// missed a side, so they're trusted no more than any other two runs.
pub fn pair_new_backs(required: [Requirement], named: [Sides], flipped: [Page]) -> List<Sides> {
  claim fails == any sides in named { sides is :both(_, _) | :single(_) }
  claim if succeeds {
    are_joined(required, result, lone_fronts(named), flipped.reversed())
  }

  // **No old back stays,** and every named front does.
  claim if succeeds {
    every page: Page {
      if result.any(sides => shows(sides, page)) {
        named.has(:lone_front(page)) or flipped.has(page)
      }
    }
  }

  claim if succeeds {
    every sides in named {
      if sides is :lone_front(page) { result.any(joined => shows(joined, page)) }
    }
  }

  if not named.all(sides => sides.is_unpaired()) { fail Rejection.paired }
  fronts = named.filter_map(sides => if sides is :lone_front(front) { front } else { none })
  pair_flipped(required, fronts, flipped)
}

// The same for a new run of fronts, and the backs among these sides.
pub fn pair_new_fronts(required: [Requirement], named: [Sides], fronts: [Page]) -> List<Sides> {
  claim fails == any sides in named { sides is :both(_, _) | :single(_) }
  claim if succeeds { are_joined(required, result, fronts, lone_backs(named)) }

  // **No old front stays,** and every named back with content does.
  claim if succeeds {
    every page: Page {
      if result.any(sides => shows(sides, page)) { named.has(:lone_back(page)) or fronts.has(page) }
    }
  }

  claim if succeeds {
    every sides in named {
      if sides is :lone_back(page) and page.label is :printed(_, _) | :unlabeled {
        result.any(joined => shows(joined, page))
      }
    }
  }

  if not named.all(sides => sides.is_unpaired()) { fail Rejection.paired }
  backs = named.filter_map(sides => if sides is :lone_back(back) { back } else { none })
  pair_flipped(required, fronts, backs.reversed())
}

fn pair_by_position(fronts: [Page], backs: [Page]) -> List<Sides> {
  require fronts.size == backs.size

  List.filled_by(fronts.size, at => Sides.both(fronts[at], backs[at]))
}

// Runs of one length can still be out of step, if each of them missed or repeated a different
// sheet. That shows when a front and its next page are both there but aren't opposite each other,
// or when the two sides of a separator or a cover have come apart.
fn runs_agree(fronts: [Page], backs: [Page]) -> Bool {
  claim result == are_in_step(fronts, backs)

  if fronts.size != backs.size { return false }
  for at, front in fronts {
    back = backs[at]
    if (front.label.is_cover() or back.label.is_cover()) and front.label != back.label {
      return false
    }

    if follows(back, front) { continue }
    if backs.any(other => follows(other, front)) or fronts.any(other => follows(back, other)) {
      return false
    }
  }

  not has_split_separator(fronts, backs)
}

// Each run has a separator with none opposite it. That's also how one-sided separators look when
// some are upside down, so one of them has to be opposite content. A separator that only one run
// shows is left to be reported as stuck.
fn has_split_separator(fronts: [Page], backs: [Page]) -> Bool {
  require fronts.size == backs.size
  claim result == is_separator_split(fronts, backs)

  behind = opposite_separators(fronts, backs)
  ahead = opposite_separators(backs, fronts)
  not behind.is_empty()
    and not ahead.is_empty()
    and (behind + ahead).any(label => label.is_content())
}

// Returns what the other run has opposite this run's separators, where that isn't a separator too.
fn opposite_separators(run: [Page], other: [Page]) -> List<Label> {
  require run.size == other.size
  claim (result.size > 0) == has_loose_separator(run, other)
  claim result.any(label => label is :printed(_, _) | :unlabeled)
    == has_separator_on_content(run, other)

  var found = List<Label>()
  for at, page in run {
    if page.label is :separator and other[at].label is not :separator {
      found.push(other[at].label)
    }
  }

  found
}

fn follows(back: Page, front: Page) -> Bool {
  front.label is :printed(form, number)
    and back.label is :printed(back_form, back_number)
    and back_number == number + 1
    and back_form == form
}

// Where each run has its side of one cover.
data Cut { cover: Cover, front_at: Size, back_at: Size }

// Cuts both runs at their covers, so that a misfeed spoils only the part that it's in.
fn pair_by_covers(required: [Requirement], fronts: [Page], backs: [Page]) -> List<Sides> {
  claim has_sole_covers(result, fronts, backs) and has_sound_parts(required, result, fronts, backs)
  claim keeps_fronts(result, fronts) and keeps_backs(result, backs)

  var sheets = List<Sides>(), next_front = 0, next_back = 0, cover: Cover? = none
  for cut in find_cuts(fronts, backs) {
    invariant keeps_fronts(sheets, fronts[..next_front]) and keeps_backs(sheets, backs[..next_back])
    invariant has_sole_covers(sheets, fronts, backs)
    invariant is_ready_for_part(required, cover, sheets, fronts[..next_front], backs[..next_back])

    part =
      pair_part(required, cover, fronts[next_front..cut.front_at], backs[next_back..cut.back_at])
    proof part_follows(
      required,
      cover,
      sheets,
      part,
      fronts[..cut.front_at],
      backs[..cut.back_at],
      next_front,
      next_back,
    )
    sheets.append(part)
    sheets.push(:both(fronts[cut.front_at], backs[cut.back_at]))
    next_front = cut.front_at + 1
    next_back = cut.back_at + 1
    cover = cut.cover
  }

  last_part = pair_part(required, cover, fronts[next_front..], backs[next_back..])
  proof part_follows(required, cover, sheets, last_part, fronts, backs, next_front, next_back)
  sheets + last_part
}

// The sheets so far are none at all, or else sound parts and then this cover.
spec fn is_ready_for_part(
  required: [Requirement],
  cover: Cover?,
  sheets: [Sides],
  fronts: [Page],
  backs: [Page],
) -> Bool {
  last = sheets.last() else return cover is none and fronts.size == 0 and backs.size == 0
  cover is not none
    and wholeness.cover_on(last) == cover
    and fronts.size > 0
    and backs.size > 0
    and has_sound_parts(
      required,
      sheets[..sheets.size - 1],
      fronts[..fronts.size - 1],
      backs[..backs.size - 1],
    )
}

proof fn part_follows(
  required: [Requirement],
  cover: Cover?,
  sheets: [Sides],
  part: [Sides],
  fronts: [Page],
  backs: [Page],
  front_at: Int,
  back_at: Int,
) {
  require 0 <= front_at <= fronts.size and 0 <= back_at <= backs.size
  require sheets.count(sides => sides is not :lone_back(_)) == front_at
  require sheets.count(sides => sides is not :lone_front(_)) == back_at
  require is_ready_for_part(required, cover, sheets, fronts[..front_at], backs[..back_at])
  require is_sound_part(required, cover, part, fronts[front_at..], backs[back_at..])
  require not part.any(sides => is_cut(sides))
  claim has_sound_parts(required, sheets + part, fronts, backs)
}

// Finds the cover labels that each run has exactly once. If they come in different orders, paper
// moved between the runs, and there are no cuts.
fn find_cuts(fronts: [Page], backs: [Page]) -> List<Cut> {
  claim every cut in result {
    cut.front_at < fronts.size
      and cut.back_at < backs.size
      and fronts[cut.front_at].label == :cover(cut.cover)
      and backs[cut.back_at].label == :cover(cut.cover)
      and is_sole(:cover(cut.cover), fronts, backs)
  }

  var cuts = List<Cut>()
  for front_at, front in fronts {
    :cover(cover) = front.label else continue
    back_at = find_sole_match(front, front.label, fronts, backs) else continue
    if cuts.last() is some(last) and back_at <= last.back_at { return [] }
    cuts.push(Cut { cover, front_at, back_at })
  }

  cuts
}

// Pairs what lies between two cuts. `cover` is none ahead of the first.
fn pair_part(required: [Requirement], cover: Cover?, fronts: [Page], backs: [Page]) -> List<Sides> {
  claim is_sound_part(required, cover, result, fronts, backs)
    and not result.any(sides => is_cut(sides))
  claim keeps_fronts(result, fronts) and keeps_backs(result, backs)

  is_whole_document = cover is some(ahead)
    and fronts.size == ahead.count
    and not fronts.any(page => page.label.is_divider())
    and not backs.any(page => page.label.is_divider())
    and runs_agree(fronts, backs)
  if is_whole_document {
    pair_by_position(fronts, backs)
  } else {
    pair_by_labels(required, fronts, backs)
  }
}

// Returns the index of this front's back, if the labels leave no doubt. A packet has just one copy
// of a required form, but any other form's name may be on several documents.
fn find_back(required: [Requirement], front: Page, fronts: [Page], backs: [Page]) -> Size? {
  claim if result is some(at) {
    at < backs.size and is_certain(required, front, backs[at], fronts, backs)
  }

  :printed(form, number) = front.label else return none
  if number % 2 == 0 or not forms.is_required(required, form) { return none }
  find_sole_match(front, :printed(form, number + 1), fronts, backs)
}

// Returns the index of the back with the wanted label, unless that label or the front's is
// repeated.
fn find_sole_match(front: Page, wanted: Label, fronts: [Page], backs: [Page]) -> Size? {
  at = try backs.find_where(page => page.label == wanted)
  is_unique = fronts.count(page => page.label == front.label) == 1
    and backs.count(page => page.label == wanted) == 1
  if is_unique { at } else { none }
}

fn pair_by_labels(required: [Requirement], fronts: [Page], backs: [Page]) -> List<Sides> {
  claim has_no_guess(required, result, fronts, backs)
  claim keeps_fronts(result, fronts) and keeps_backs(result, backs)

  // If sheets moved between the runs, not every certain pair can keep its place in both of them.
  unmoved = longest_rising(fronts.filter_map(front => find_back(required, front, fronts, backs)))

  var sheets = List<Sides>(), next_front = 0, next_back = 0
  for at, front in fronts {
    invariant next_front <= at and next_back <= backs.size
    invariant keeps_fronts(sheets, fronts[..next_front]) and keeps_backs(sheets, backs[..next_back])
    invariant has_no_guess(required, sheets, fronts, backs)
    invariant sheets.last() is none | some(:both(_, _))

    back_at = find_back(required, front, fronts, backs) else continue
    if not unmoved.has(back_at) { continue }
    if back_at < next_back { panic("the unmoved backs are in the order of their fronts") }
    sheets.append(leave_unpaired(fronts[next_front..at], backs[next_back..back_at]))
    sheets.push(:both(front, backs[back_at]))
    next_front = at + 1
    next_back = back_at + 1
  }

  sheets + leave_unpaired(fronts[next_front..], backs[next_back..])
}

// Leaves out as few numbers as it takes for the rest to rise. In a tie, it keeps the earlier ones.
fn longest_rising(numbers: [Size]) -> List<Size> {
  var lengths = List.filled(numbers.size, 1)  // Of the longest rise that starts at each number.
  for at in reverse 0..numbers.size {
    for later in at + 1..numbers.size {
      if numbers[later] > numbers[at] { lengths[at] = max(lengths[at], lengths[later] + 1) }
    }
  }

  // Numbers with the same length never rise, so the first that's left is the highest of them.
  longest = lengths.max() else 0
  var kept = List<Size>()
  for at, number in numbers {
    if lengths[at] == longest - kept.size { kept.push(number) }
  }

  kept
}

// Handles a stretch of both runs that the labels say nothing about. If it has an empty back for
// each front, it doesn't matter which is whose.
fn leave_unpaired(fronts: [Page], backs: [Page]) -> List<Sides> {
  claim result.all(sides => sides is :single(_))
    or result.all(sides => sides is :lone_front(_) | :lone_back(_))
  claim keeps_fronts(result, fronts) and keeps_backs(result, backs)

  if has_only_empty_backs(fronts, backs) { return fronts.map(page => Sides.single(page)) }
  fronts.map(page => Sides.lone_front(page)) + backs.map(page => Sides.lone_back(page))
}

fn has_only_empty_backs(fronts: [Page], backs: [Page]) -> Bool {
  if fronts.size != backs.size { return false }
  for at, back in backs {
    is_empty = back.label is :blank or (back.label is :separator and fronts[at].label is :separator)
    if not is_empty or fronts[at].label.is_cover() { return false }
  }

  true
}

// Turns scanner runs into sheets. soundness.stet defines the terms that the claims use.
import ./forms { Requirement }
import ./pages { Cover, half_sheets, Label, Page, Side, Sides }
import ./rejection { Rejection }
import ./soundness {
  are_in_step, has_loose_separator, has_no_guess, has_separator_on_content, has_sole_covers,
  has_sound_parts, is_certain, is_cut, is_ready_for_part, is_separator_split, is_sole,
  is_sound_part, keeps_backs, keeps_fronts, lone_backs, lone_fronts, part_follows, shows,
}

// What every pairing of a run of fronts with a run of backs guarantees. Both are in the order of
// the paper here.
spec fn are_paired(
  required: [Requirement],
  sheets: [Sides],
  fronts: [Page],
  backs: [Page],
) -> Bool {
  // **No guesswork.** If the runs disagree in length, or are out of step, only a cover's count or a
  // required form's page numbers can pair two sides. All other runs are paired by position.
  has_right_pairs = if fronts.size != backs.size or not are_in_step(fronts, backs) {
    has_sole_covers(sheets, fronts, backs) and has_sound_parts(required, sheets, fronts, backs)
  } else {
    every sides in sheets { sides is :both(_, _) }
  }

  // **No side is lost,** repeated or moved.
  keeps_sides = keeps_fronts(sheets, fronts) and keeps_backs(sheets, backs)

  // However they're paired, the runs take no more room than their paper, and a missed side less.
  has_right_pairs and keeps_sides and half_sheets(sheets) == fronts.size + backs.size
}

// ## The kinds of scan

// Pairs a run that has each sheet's front and then its back.
pub fn pair_duplex(run: [Page]) -> List<Sides> {
  claim fails == (run.size % 2 == 1)
  claim if succeeds {
    2 * result.size == run.size
      and every at, sides in result { sides == :both(run[2 * at], run[2 * at + 1]) }
  }

  if run.size % 2 == 1 { fail Rejection.odd }
  List.filled_by(run.size / 2, at => Sides.both(run[2 * at], run[2 * at + 1]))
}

// Pairs a run of fronts with a run of the flipped stack, which has the last sheet's back first.
pub fn pair_flipped(required: [Requirement], fronts: [Page], flipped: [Page]) -> List<Sides> {
  claim are_paired(required, result, fronts, flipped.reversed())

  pair_runs(required, fronts, flipped.reversed())
}

// Pairs a new run of one side with the other sides among those that are named. Either may have
// missed a side, so they're trusted no more than any other two runs. A run of backs is flipped.
pub fn pair_new_side(
  required: [Requirement],
  named: [Sides],
  side: Side,
  run: [Page],
) -> List<Sides> {
  spec kept = if side is :front { lone_backs(named) } else { lone_fronts(named) }
  claim fails == any sides in named { sides is :both(_, _) | :single(_) }
  claim if succeeds and side is :front { are_paired(required, result, run, kept) }
  claim if succeeds and side is :back { are_paired(required, result, kept, run.reversed()) }

  // **No side that gave way stays,** and every kept one does, unless it's a back with no content.
  claim if succeeds {
    every page: Page {
      if result.any(sides => shows(sides, page)) { kept.has(page) or run.has(page) }
    }
  }

  claim if succeeds {
    every page in kept {
      if side is :back or page.label is :printed(_, _) | :unlabeled {
        result.any(sides => shows(sides, page))
      }
    }
  }

  if not named.all(sides => sides.is_unpaired()) { fail Rejection.paired }
  match side {
    :front => {
      backs = named.filter_map(sides => if sides is :lone_back(back) { back } else { none })
      pair_runs(required, run, backs)
    }
    :back => {
      fronts = named.filter_map(sides => if sides is :lone_front(front) { front } else { none })
      pair_flipped(required, fronts, run)
    }
  }
}

// From here on, the backs are in the order of the paper.
fn pair_runs(required: [Requirement], fronts: [Page], backs: [Page]) -> List<Sides> {
  claim are_paired(required, result, fronts, backs)

  if runs_agree(fronts, backs) {
    pair_by_position(fronts, backs)
  } else {
    pair_by_covers(required, fronts, backs)
  }
}

// ## Pairing by position

fn pair_by_position(fronts: [Page], backs: [Page]) -> List<Sides> {
  require fronts.size == backs.size

  List.filled_by(fronts.size, at => Sides.both(fronts[at], backs[at]))
}

// Runs of one length can still be out of step, if each of them missed or repeated a different
// sheet. That shows when a front and its next page are both there but aren't opposite each other,
// or when the two sides of a separator or a cover have come apart.
fn runs_agree(fronts: [Page], backs: [Page]) -> Bool {
  claim result == are_in_step(fronts, backs)

  if fronts.size != backs.size { return false }
  for at, front in fronts {
    back = backs[at]
    if (front.label.is_cover() or back.label.is_cover()) and front.label != back.label {
      return false
    }

    if follows(back, front) { continue }
    if backs.any(other => follows(other, front)) or fronts.any(other => follows(back, other)) {
      return false
    }
  }

  not has_split_separator(fronts, backs)
}

// Each run has a separator with none opposite it. That's also how one-sided separators look when
// some are upside down, so one of them has to be opposite content. A separator that only one run
// shows is left to be reported as stuck.
fn has_split_separator(fronts: [Page], backs: [Page]) -> Bool {
  require fronts.size == backs.size
  claim result == is_separator_split(fronts, backs)

  behind = opposite_separators(fronts, backs)
  ahead = opposite_separators(backs, fronts)
  not behind.is_empty()
    and not ahead.is_empty()
    and (behind + ahead).any(label => label.is_content())
}

// Returns what the other run has opposite this run's separators, where that isn't a separator too.
fn opposite_separators(run: [Page], other: [Page]) -> List<Label> {
  require run.size == other.size
  claim (result.size > 0) == has_loose_separator(run, other)
  claim result.any(label => label is :printed(_, _) | :unlabeled)
    == has_separator_on_content(run, other)

  var found = List<Label>()
  for at, page in run {
    if page.label is :separator and other[at].label is not :separator {
      found.push(other[at].label)
    }
  }

  found
}

fn follows(back: Page, front: Page) -> Bool {
  front.label is :printed(form, number)
    and back.label is :printed(back_form, back_number)
    and back_number == number + 1
    and back_form == form
}

// ## Pairing by covers

// Where each run has its side of one cover.
data Cut { cover: Cover, front_at: Size, back_at: Size }

// Cuts both runs at their covers, so that a misfeed spoils only the part that it's in.
fn pair_by_covers(required: [Requirement], fronts: [Page], backs: [Page]) -> List<Sides> {
  claim has_sole_covers(result, fronts, backs) and has_sound_parts(required, result, fronts, backs)
  claim keeps_fronts(result, fronts) and keeps_backs(result, backs)

  var sheets = List<Sides>(), next_front = 0, next_back = 0, cover: Cover? = none
  for cut in find_cuts(fronts, backs) {
    invariant keeps_fronts(sheets, fronts[..next_front]) and keeps_backs(sheets, backs[..next_back])
    invariant has_sole_covers(sheets, fronts, backs)
    invariant is_ready_for_part(required, cover, sheets, fronts[..next_front], backs[..next_back])

    part =
      pair_part(required, cover, fronts[next_front..cut.front_at], backs[next_back..cut.back_at])
    proof part_follows(
      required,
      cover,
      sheets,
      part,
      fronts[..cut.front_at],
      backs[..cut.back_at],
      next_front,
      next_back,
    )
    sheets.append(part)
    sheets.push(:both(fronts[cut.front_at], backs[cut.back_at]))
    next_front = cut.front_at + 1
    next_back = cut.back_at + 1
    cover = cut.cover
  }

  last_part = pair_part(required, cover, fronts[next_front..], backs[next_back..])
  proof part_follows(required, cover, sheets, last_part, fronts, backs, next_front, next_back)
  sheets + last_part
}

// Finds the cover labels that each run has exactly once. If they come in different orders, paper
// moved between the runs, and there are no cuts.
fn find_cuts(fronts: [Page], backs: [Page]) -> List<Cut> {
  claim every cut in result {
    cut.front_at < fronts.size
      and cut.back_at < backs.size
      and fronts[cut.front_at].label == :cover(cut.cover)
      and backs[cut.back_at].label == :cover(cut.cover)
      and is_sole(:cover(cut.cover), fronts, backs)
  }

  var cuts = List<Cut>()
  for front_at, front in fronts {
    :cover(cover) = front.label else continue
    back_at = find_sole_match(front, front.label, fronts, backs) else continue
    if cuts.last() is some(last) and back_at <= last.back_at { return [] }
    cuts.push(Cut { cover, front_at, back_at })
  }

  cuts
}

// Pairs what lies between two cuts. `cover` is none ahead of the first.
fn pair_part(required: [Requirement], cover: Cover?, fronts: [Page], backs: [Page]) -> List<Sides> {
  claim is_sound_part(required, cover, result, fronts, backs)
    and not result.any(sides => is_cut(sides))
  claim keeps_fronts(result, fronts) and keeps_backs(result, backs)

  is_whole_document = cover is some(ahead)
    and fronts.size == ahead.count
    and not fronts.any(page => page.label.is_divider())
    and not backs.any(page => page.label.is_divider())
    and runs_agree(fronts, backs)
  if is_whole_document {
    pair_by_position(fronts, backs)
  } else {
    pair_by_labels(required, fronts, backs)
  }
}

// ## Pairing by labels

fn pair_by_labels(required: [Requirement], fronts: [Page], backs: [Page]) -> List<Sides> {
  claim has_no_guess(required, result, fronts, backs)
  claim keeps_fronts(result, fronts) and keeps_backs(result, backs)

  // If sheets moved between the runs, not every certain pair can keep its place in both of them.
  unmoved = longest_rising(fronts.filter_map(front => find_back(required, front, fronts, backs)))

  var sheets = List<Sides>(), next_front = 0, next_back = 0
  for at, front in fronts {
    invariant next_front <= at and next_back <= backs.size
    invariant keeps_fronts(sheets, fronts[..next_front]) and keeps_backs(sheets, backs[..next_back])
    invariant has_no_guess(required, sheets, fronts, backs)
    invariant sheets.last() is none | some(:both(_, _))

    back_at = find_back(required, front, fronts, backs) else continue
    if not unmoved.has(back_at) { continue }
    if back_at < next_back { panic("the unmoved backs are in the order of their fronts") }
    sheets.append(leave_unpaired(fronts[next_front..at], backs[next_back..back_at]))
    sheets.push(:both(front, backs[back_at]))
    next_front = at + 1
    next_back = back_at + 1
  }

  sheets + leave_unpaired(fronts[next_front..], backs[next_back..])
}

// Returns the index of this front's back, if the labels leave no doubt. A packet has just one copy
// of a required form, but any other form's name may be on several documents.
fn find_back(required: [Requirement], front: Page, fronts: [Page], backs: [Page]) -> Size? {
  claim if result is some(at) {
    at < backs.size and is_certain(required, front, backs[at], fronts, backs)
  }

  :printed(form, number) = front.label else return none
  if number % 2 == 0 or not forms.is_required(required, form) { return none }
  find_sole_match(front, :printed(form, number + 1), fronts, backs)
}

// Returns the index of the back with the wanted label, unless that label or the front's is
// repeated.
fn find_sole_match(front: Page, wanted: Label, fronts: [Page], backs: [Page]) -> Size? {
  at = try backs.find_where(page => page.label == wanted)
  is_unique = fronts.count(page => page.label == front.label) == 1
    and backs.count(page => page.label == wanted) == 1
  if is_unique { at } else { none }
}

// Leaves out as few numbers as it takes for the rest to rise. In a tie, it keeps the earlier ones.
fn longest_rising(numbers: [Size]) -> List<Size> {
  var lengths = List.filled(numbers.size, 1)  // Of the longest rise that starts at each number.
  for at in reverse 0..numbers.size {
    for later in at + 1..numbers.size {
      if numbers[later] > numbers[at] { lengths[at] = max(lengths[at], lengths[later] + 1) }
    }
  }

  // Numbers with the same length never rise, so the first that's left is the highest of them.
  longest = lengths.max() else 0
  var kept = List<Size>()
  for at, number in numbers {
    if lengths[at] == longest - kept.size { kept.push(number) }
  }

  kept
}

// Handles a stretch of both runs that the labels say nothing about. If it has an empty back for
// each front, it doesn't matter which is whose.
fn leave_unpaired(fronts: [Page], backs: [Page]) -> List<Sides> {
  claim result.all(sides => sides is :single(_))
    or result.all(sides => sides is :lone_front(_) | :lone_back(_))
  claim keeps_fronts(result, fronts) and keeps_backs(result, backs)

  if has_only_empty_backs(fronts, backs) { return fronts.map(page => Sides.single(page)) }
  fronts.map(page => Sides.lone_front(page)) + backs.map(page => Sides.lone_back(page))
}

fn has_only_empty_backs(fronts: [Page], backs: [Page]) -> Bool {
  if fronts.size != backs.size { return false }
  for at, back in backs {
    is_empty = back.label is :blank or (back.label is :separator and fronts[at].label is :separator)
    if not is_empty or fronts[at].label.is_cover() { return false }
  }

  true
}

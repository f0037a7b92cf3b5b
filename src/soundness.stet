// The terms in which pairing.stet says what it guarantees. Only claims use this, and it shares no
// code with what it checks. Every run here is in the order of the paper.
import ./forms { Requirement }
import ./pages { Cover, Label, Page, Sides }
import ./wholeness

// ## Every side is kept

spec fn has_front(sides: Sides, page: Page) -> Bool {
  match sides {
    :both(front, _) | :single(front) | :lone_front(front) => front == page
    :lone_back(_) => false
  }
}

// A front that's said to have an empty back uses up a back that really was empty.
spec fn has_back(sides: Sides, page: Page) -> Bool {
  match sides {
    :both(_, back) | :lone_back(back) => back == page
    :single(front) => is_empty_back(front, page)
    :lone_front(_) => false
  }
}

spec fn is_empty_back(front: Page, back: Page) -> Bool {
  front.label is not :cover(_)
    and (back.label is :blank or (back.label is :separator and front.label is :separator))
}

// The sheets have each of the run's pages once, in its order, and no others.
pub spec fn keeps_fronts(sheets: [Sides], fronts: [Page]) -> Bool {
  holders = sheets.filter(sides => sides is not :lone_back(_))
  holders.size == fronts.size and every at, front in fronts { has_front(holders[at], front) }
}

pub spec fn keeps_backs(sheets: [Sides], backs: [Page]) -> Bool {
  holders = sheets.filter(sides => sides is not :lone_front(_))
  holders.size == backs.size and every at, back in backs { has_back(holders[at], back) }
}

pub spec fn lone_fronts(sheets: [Sides]) -> [Page] {
  sheets.filter_map(sides => if sides is :lone_front(page) { page } else { none })
}

pub spec fn lone_backs(sheets: [Sides]) -> [Page] {
  sheets.filter_map(sides => if sides is :lone_back(page) { page } else { none })
}

pub spec fn shows(sides: Sides, page: Page) -> Bool {
  match sides {
    :both(front, back) => front == page or back == page
    :single(side) | :lone_front(side) | :lone_back(side) => side == page
  }
}

// ## Runs that are in step

spec fn is_next_page(back: Page, front: Page) -> Bool {
  front.label is :printed(form, number)
    and back.label is :printed(back_form, back_number)
    and back_form == form
    and back_number == number + 1
}

// The runs have one length, and their labels don't show that they're out of step.
pub spec fn are_in_step(fronts: [Page], backs: [Page]) -> Bool {
  fronts.size == backs.size
    and every at, front in fronts {
      is_next_page(backs[at], front)
        or not (backs.any(back => is_next_page(back, front))
          or fronts.any(other => is_next_page(backs[at], other)))
    }
    and not is_separator_split(fronts, backs)
    and every at, front in fronts {
      if front.label is :cover(_) or backs[at].label is :cover(_) { front.label == backs[at].label }
    }
}

pub spec fn is_separator_split(fronts: [Page], backs: [Page]) -> Bool {
  has_loose_separator(fronts, backs)
    and has_loose_separator(backs, fronts)
    and (has_separator_on_content(fronts, backs) or has_separator_on_content(backs, fronts))
}

pub spec fn has_loose_separator(run: [Page], other: [Page]) -> Bool {
  any at in 0..min(run.size, other.size) {
    run[at].label is :separator and other[at].label is not :separator
  }
}

pub spec fn has_separator_on_content(run: [Page], other: [Page]) -> Bool {
  any at in 0..min(run.size, other.size) {
    run[at].label is :separator and other[at].label is :printed(_, _) | :unlabeled
  }
}

// ## Pairs that the labels vouch for

// The labels leave no doubt that these are one sheet: they're an odd page and the next page of one
// required form, and no other page in either run could be taken for them.
pub spec fn is_certain(
  required: [Requirement],
  front: Page,
  back: Page,
  fronts: [Page],
  backs: [Page],
) -> Bool {
  front.label is :printed(form, number)
    and back.label is :printed(back_form, back_number)
    and back_form == form
    and required.any(wanted => wanted.form == form)
    and number % 2 == 1
    and back_number == number + 1
    and fronts.count(page => page.label == front.label) == 1
    and backs.count(page => page.label == back.label) == 1
}

// A front gets a back only if the labels leave no doubt. It's said to have an empty back only if
// the same goes for its whole stretch, from one certain sheet to the next.
pub spec fn has_no_guess(
  required: [Requirement],
  sheets: [Sides],
  fronts: [Page],
  backs: [Page],
) -> Bool {
  (every sides in sheets {
    if sides is :both(front, back) { is_certain(required, front, back, fronts, backs) }
  }) and has_no_mixed_stretch(sheets)
}

spec fn has_no_mixed_stretch(sheets: [Sides]) -> Bool {
  every at in 1..sheets.size {
    sheets[at - 1] is :both(_, _)
      or sheets[at] is :both(_, _)
      or (sheets[at - 1] is :single(_)) == (sheets[at] is :single(_))
  }
}

// ## Parts that a cover vouches for

pub spec fn is_cut(sides: Sides) -> Bool { wholeness.cover_on(sides) is not none }

// Both runs have just the cover's count of sides, with no divider, and they're in step.
spec fn is_counted(cover: Cover?, fronts: [Page], backs: [Page]) -> Bool {
  cover is some(ahead)
    and fronts.size == ahead.count
    and are_in_step(fronts, backs)
    and (every page in fronts { page.label is not :separator | :cover(_) })
    and every page in backs { page.label is not :separator | :cover(_) }
}

pub spec fn is_sound_part(
  required: [Requirement],
  cover: Cover?,
  sheets: [Sides],
  fronts: [Page],
  backs: [Page],
) -> Bool {
  if is_counted(cover, fronts, backs) {
    every sides in sheets { sides is :both(_, _) }
  } else {
    has_no_guess(required, sheets, fronts, backs)
  }
}

// The covers among the sheets divide them and both runs into parts, and each part is sound.
pub spec fn has_sound_parts(
  required: [Requirement],
  sheets: [Sides],
  fronts: [Page],
  backs: [Page],
) -> Bool {
  at = sheets.find_last_where(sides => is_cut(sides))
    else return has_no_guess(required, sheets, fronts, backs)
  front_at = sheets[..at].count(sides => sides is not :lone_back(_))
  back_at = sheets[..at].count(sides => sides is not :lone_front(_))
  front_at < fronts.size
    and back_at < backs.size
    and has_sound_parts(required, sheets[..at], fronts[..front_at], backs[..back_at])
    and is_sound_part(
      required,
      wholeness.cover_on(sheets[at]),
      sheets[at + 1..],
      fronts[front_at + 1..],
      backs[back_at + 1..],
    )
}

// No other page in either run could be taken for a side of one of the covers.
pub spec fn has_sole_covers(sheets: [Sides], fronts: [Page], backs: [Page]) -> Bool {
  every sides in sheets {
    if is_cut(sides) and sides is :both(front, _) { is_sole(front.label, fronts, backs) }
  }
}

pub spec fn is_sole(label: Label, fronts: [Page], backs: [Page]) -> Bool {
  fronts.count(page => page.label == label) == 1 and backs.count(page => page.label == label) == 1
}

// The sheets so far are none at all, or else sound parts and then this cover.
pub spec fn is_ready_for_part(
  required: [Requirement],
  cover: Cover?,
  sheets: [Sides],
  fronts: [Page],
  backs: [Page],
) -> Bool {
  last = sheets.last() else return cover is none and fronts.size == 0 and backs.size == 0
  cover is not none
    and wholeness.cover_on(last) == cover
    and fronts.size > 0
    and backs.size > 0
    and has_sound_parts(
      required,
      sheets[..sheets.size - 1],
      fronts[..fronts.size - 1],
      backs[..backs.size - 1],
    )
}

pub proof fn part_follows(
  required: [Requirement],
  cover: Cover?,
  sheets: [Sides],
  part: [Sides],
  fronts: [Page],
  backs: [Page],
  front_at: Int,
  back_at: Int,
) {
  require 0 <= front_at <= fronts.size and 0 <= back_at <= backs.size
  require sheets.count(sides => sides is not :lone_back(_)) == front_at
  require sheets.count(sides => sides is not :lone_front(_)) == back_at
  require is_ready_for_part(required, cover, sheets, fronts[..front_at], backs[..back_at])
  require is_sound_part(required, cover, part, fronts[front_at..], backs[back_at..])
  require not part.any(sides => is_cut(sides))
  claim has_sound_parts(required, sheets + part, fronts, backs)
}

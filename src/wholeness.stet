// What it means for a stack to be a whole packet. Only claims use this: findings.stet and
// rescans.stet prove that a stack with nothing to rescan is whole, and documents.stet that a whole
// one is accepted.
import ./forms { Checklist, Requirement }
import ./names { Name }
import ./pages { Cover, Page, Sides }
import ./stacks { Sheet }

pub spec fn is_page(page: Page, form: Str, number: Int) -> Bool {
  page.label is :printed(its_form, its_number) and its_form == form and its_number == number
}

pub spec fn copies_on(sides: Sides, form: Str, number: Int) -> Int {
  claim result >= 0

  match sides {
    :both(front, back) => Int(is_page(front, form, number)) + Int(is_page(back, form, number))
    :single(page) | :lone_front(page) | :lone_back(page) => Int(is_page(page, form, number))
  }
}

pub spec fn copies_in(sheets: [Sheet], form: Str, number: Int) -> Int {
  sheets.sum(sheet => copies_on(sheet.sides, form, number))
}

spec fn form_of(page: Page) -> Str? {
  if page.label is :printed(form, _) { form } else { none }
}

// The front's form, or else the back's.
pub spec fn form_on(sides: Sides) -> Str? {
  match sides {
    :both(front, back) => form_of(front) else form_of(back)
    :single(page) | :lone_front(page) | :lone_back(page) => form_of(page)
  }
}

spec fn divides(page: Page) -> Bool { page.label is :separator | :cover(_) }

// The sheet is a divider, which is a plain separator or has a cover label.
pub spec fn separates(sides: Sides) -> Bool {
  match sides {
    :both(front, back) => divides(front) or divides(back)
    :single(page) | :lone_front(page) | :lone_back(page) => divides(page)
  }
}

// The sheet doesn't have two forms on it, or a form and a divider.
pub spec fn is_unmixed(sides: Sides) -> Bool {
  (not separates(sides) or form_on(sides) is none)
    and if sides is :both(_, back) and form_of(back) is some(form) { form_on(sides) == form }
}

// The sheet isn't a divider with content on its other side, which wouldn't be released.
pub spec fn hides_nothing(sides: Sides) -> Bool {
  if sides is :both(front, back) and separates(sides) {
    (divides(front) or front.label is :blank) and (divides(back) or back.label is :blank)
  }
}

// There's a divider between any two sheets of different forms.
pub spec fn is_separated(sheets: [Sheet]) -> Bool {
  every later in 0..sheets.size {
    every earlier in 0..later {
      if form_on(sheets[earlier].sides) is some(one)
          and form_on(sheets[later].sides) is some(other)
          and one != other {
        any between in earlier..later { separates(sheets[between].sides) }
      }
    }
  }
}

pub spec fn is_tidy(sheets: [Sheet]) -> Bool {
  is_separated(sheets) and every sheet in sheets { is_unmixed(sheet.sides) }
}

pub spec fn is_whole_stack(required: [Requirement], sheets: [Sheet]) -> Bool {
  is_tidy(sheets) and every wanted in required {
    every number in 1..=wanted.page_count { copies_in(sheets, wanted.form, number) == 1 }
  }
}

pub spec fn cover_on(sides: Sides) -> Cover? {
  :both(front, back) = sides else return none
  match (front.label, back.label) {
    (:cover(one), :cover(other)) if one == other => one
    else => none
  }
}

// The sheet is a cover if it has a cover label at all, so no count is passed over.
pub spec fn is_no_half_cover(sides: Sides) -> Bool {
  cover_on(sides) is not none or match sides {
    :both(front, back) => front.label is not :cover(_) and back.label is not :cover(_)
    :single(page) | :lone_front(page) | :lone_back(page) => page.label is not :cover(_)
  }
}

// There are just that many sheets from `start` up to the next divider, or to the end.
pub spec fn has_document_of(count: Int, start: Size, sheets: [Sheet]) -> Bool {
  end = start + count
  start <= end <= sheets.size
    and (every at in start..end { not separates(sheets[at].sides) })
    and (end == sheets.size or separates(sheets[end].sides))
}

// No two of the sheets are of different forms.
pub spec fn has_one_form(sheets: [Sheet]) -> Bool {
  every sheet in sheets {
    every other in sheets {
      if form_on(sheet.sides) is some(one) and form_on(other.sides) is some(another) {
        one == another
      }
    }
  }
}

pub spec fn covers_named(name: Name, sheets: [Sheet]) -> Int {
  sheets.count(sheet => cover_on(sheet.sides) is some(cover) and cover.name == name)
}

pub spec fn is_right_if_cover(at: Size, sheets: [Sheet]) -> Bool {
  if at < sheets.size and cover_on(sheets[at].sides) is some(cover) {
    has_document_of(cover.count, at + 1, sheets)
      and has_one_form(sheets[at + 1..at + 1 + cover.count])
      and covers_named(cover.name, sheets) == 1
  }
}

pub spec fn has_right_covers(sheets: [Sheet]) -> Bool {
  every at in 0..sheets.size { is_right_if_cover(at, sheets) }
}

pub spec fn are_distinct(required: [Requirement]) -> Bool {
  every later in 0..required.size {
    every earlier in 0..later { required[earlier].form != required[later].form }
  }
}

pub proof fn checklist_is_distinct(required: Checklist) { claim are_distinct(required) }

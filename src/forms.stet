// The printed forms that a packet has to contain.
import ./names { Name }

const max_required_forms = 100

pub type PageNumber = Int where 1 <= it <= 1_000

pub data Requirement { form: Name, page_count: PageNumber }

// The required documents, in the order that they're released in.
pub type Checklist = List<Requirement> where is_checklist(it)

fn is_checklist(required: [Requirement]) -> Bool {
  1 <= required.size <= max_required_forms
    and required.all(one => required.count(other => other.form == one.form) == 1)
}

// Returns none if the form isn't required.
pub fn page_count(required: [Requirement], form: Str) -> PageNumber? {
  required.first_where(wanted => wanted.form == form)?.page_count
}

pub fn is_required(required: [Requirement], form: Str) -> Bool {
  page_count(required, form) is not none
}

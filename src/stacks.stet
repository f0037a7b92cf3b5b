// A packet's sheets, in the order of the paper stack. Other modules can only change it with `fit`.
import bytes { Bytes }
import ./pages { half_sheets, Sides }
import ./rejection { Rejection }

pub const max_sheets = 4_000

// A sheet keeps its number when others come and go, and no number is used twice. So one rescan list
// stays good while its rescans are fitted, and an out-of-date one can't replace a newer sheet.
pub data Sheet { number: Int, sides: Sides }

// Where new sheets go.
pub type Place = end | before(Int) | after(Int) | replace(List<Int>)

// The place as the protocol writes it.
pub fn Place.word(self) -> Text {
  match self {
    :end => "end"
    :before(number) => "before:{number}"
    :after(number) => "after:{number}"
    :replace(numbers) => "replace:{numbers.map(number => "{number}").join(",")}"
  }
}

spec fn replaced(place: Place) -> [Int] {
  if place is :replace(numbers) { numbers } else { [] }
}

// How many sheets come before the place, or none if its sheet isn't there.
spec fn start_of(place: Place, sheets: [Sheet]) -> Int? {
  match place {
    :end => sheets.size
    :before(number) => try sheets.find_where(sheet => sheet.number == number)
    :after(number) => (try sheets.find_where(sheet => sheet.number == number)) + 1
    :replace(numbers) => {
      first = try numbers.first()
      try sheets.find_where(sheet => sheet.number == first)
    }
  }
}

// The place is in the stack, and the sheets that it replaces are next to each other and in order.
spec fn is_in(place: Place, sheets: [Sheet]) -> Bool {
  start_of(place, sheets) is some(start)
    and start + replaced(place).size <= sheets.size
    and sheets[start..start + replaced(place).size].map(sheet => sheet.number) == replaced(place)
}

pub type Stack { pub readonly sheets: List<Sheet> = [], last_number: Int = 0 }
  claim every sheet in @sheets { sheet.number <= @last_number }

pub Stack is Bytes

pub fn Stack.new() -> Stack { Stack {} }

// Returns the numbers of the new sheets.
pub fn Stack.fit(edit self, place: Place, scanned: [Sides]) -> List<Int> {
  spec last_old = old @last_number

  // **Only what's named.** Every sheet that isn't named stays as it was, and in the same order.
  claim @sheets.filter(sheet => sheet.number <= last_old and not replaced(place).has(sheet.number))
    == (old @sheets).filter(sheet => not replaced(place).has(sheet.number))

  // One sheet goes for each that's named, and the new ones all come in, in the order of their scan.
  claim if succeeds {
    @sheets.size == old @sheets.size - replaced(place).size + scanned.size
  }

  claim if succeeds {
    @sheets.filter(sheet => sheet.number > last_old).map(sheet => sheet.sides) == scanned
  }

  // **In the right place.** They go just where the place says, with the numbers that are returned.
  claim if succeeds {
    start_of(place, old @sheets) is some(start)
      and @sheets[..start] == (old @sheets)[..start]
      and @sheets[start..start + scanned.size].map(sheet => sheet.sides) == scanned
      and @sheets[start..start + scanned.size].map(sheet => sheet.number) == result
      and @sheets[start + scanned.size..] == (old @sheets)[start + replaced(place).size..]
  }

  // No number is used twice.
  claim if succeeds {
    @last_number == last_old + result.size
      and every at, number in result { number == last_old + 1 + at }
  }

  // A fit is refused only if its place isn't there or it would overfill the stack.
  spec paper = (old @sheets).map(sheet => sheet.sides)
  claim succeeds
    == (is_in(place, old @sheets)
      and start_of(place, old @sheets) is some(start)
      and half_sheets(paper[..start] + scanned + paper[start + replaced(place).size..])
        <= 2 * max_sheets)
  claim if fails { identical(self, old self) }

  (from, to) = span(@sheets, place)
  added = numbered(scanned, @last_number)
  spliced = @sheets[..from] + added + @sheets[to..]
  if spare_halves(spliced) < 0 { fail Rejection.full }

  proof splice_keeps_the_rest(@sheets, from, to, added, replaced(place), last_old)
  @sheets = spliced
  @last_number += scanned.size
  added.map(sheet => sheet.number)
}

// What's on the sheets that a fit at this place would replace.
pub fn Stack.named_by(self, place: Place) -> List<Sides> {
  claim succeeds == is_in(place, @sheets)
  claim if succeeds {
    start_of(place, @sheets) is some(start)
      and result == @sheets[start..start + replaced(place).size].map(sheet => sheet.sides)
  }

  (from, to) = span(@sheets, place)
  @sheets[from..to].map(sheet => sheet.sides)
}

// How many more half sheets a stack of these could take. An unpaired side is one half.
pub fn spare_halves(sheets: [Sheet]) -> Int {
  claim result == 2 * max_sheets - half_sheets(sheets.map(sheet => sheet.sides))

  2 * (max_sheets - sheets.size) + sheets.count(sheet => sheet.sides.is_unpaired())
}

fn numbered(scanned: [Sides], last_number: Int) -> List<Sheet> {
  claim result.map(sheet => sheet.sides) == scanned
  claim every sheet in result { last_number < sheet.number <= last_number + scanned.size }

  List.filled_by(scanned.size, at => Sheet { number: last_number + 1 + at, sides: scanned[at] })
}

proof fn splice_keeps_the_rest(
  sheets: [Sheet],
  from: Int,
  to: Int,
  added: [Sheet],
  named: [Int],
  last_old: Int,
) {
  require 0 <= from <= to <= sheets.size
  require sheets[from..to].map(sheet => sheet.number) == named
  require every sheet in sheets { sheet.number <= last_old }
  require every sheet in added { sheet.number > last_old }

  spec spliced = sheets[..from] + added + sheets[to..]
  claim spliced.filter(sheet => sheet.number > last_old) == added
  claim spliced.filter(sheet => sheet.number <= last_old and not named.has(sheet.number))
    == sheets.filter(sheet => not named.has(sheet.number))

  prove sheets == sheets[..from] + sheets[from..to] + sheets[to..]
  prove sheets[from..to].filter(sheet => not named.has(sheet.number)) == []
  prove added.filter(sheet => sheet.number <= last_old and not named.has(sheet.number)) == []
  prove sheets[..from].filter(sheet => sheet.number <= last_old and not named.has(sheet.number))
    == sheets[..from].filter(sheet => not named.has(sheet.number))
  prove sheets[to..].filter(sheet => sheet.number <= last_old and not named.has(sheet.number))
    == sheets[to..].filter(sheet => not named.has(sheet.number))
}

// Returns the range of indexes that gives way to the new sheets, which is empty for an insertion.
fn span(sheets: [Sheet], place: Place) -> (Size, Size) {
  claim succeeds == is_in(place, sheets)
  claim if succeeds { start_of(place, sheets) == result.0 }
  claim if succeeds {
    result.0 <= result.1 <= sheets.size
      and sheets[result.0..result.1].map(sheet => sheet.number) == replaced(place)
  }

  match place {
    :end => (sheets.size, sheets.size)
    :before(number) => (index_of(sheets, number), index_of(sheets, number))
    :after(number) => (index_of(sheets, number) + 1, index_of(sheets, number) + 1)
    :replace(numbers) => {
      if not numbers.all(number => sheets.any(sheet => sheet.number == number)) {
        fail Rejection.stale
      }

      from = index_of(sheets, numbers.first() else fail Rejection.syntax)
      found = sheets[from..].first_items(numbers.size)
      if found.map(sheet => sheet.number) != numbers { fail Rejection.apart }
      (from, from + found.size)
    }
  }
}

fn index_of(sheets: [Sheet], number: Int) -> Size {
  sheets.find_where(sheet => sheet.number == number) else fail Rejection.stale
}

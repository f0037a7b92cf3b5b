// Flipped scans that miss a side or are out of step, and the rescans of both sides that mend them.
import server/scenarios
import ./client { expect_completed, expect_sheets, fit, scan, send, with_packet }

with scenarios

// ## Without covers

test "the branch is asked for the one sheet whose back was missed" {
  with_packet("app:6", () => {
    scan("f", "app:1 app:3 app:5")
    scan("b", "app:6 app:2")
    expect send("north", "FIT loan end FLIPPED f:3 b:2") == "OK 1 2 3"
    expect send("north", "RESCANS loan") == "OK 1\nreplace:2 unpaired app:4-4"

    scan("r", "app:3 app:4")
    expect send("north", "FIT loan replace:2 DUPLEX r:2") == "OK 4"
    expect send("north", "RESCANS loan") == "OK 0"
  })
}

test "a pay stub isn't lost when each run misses a sheet, with a separator between the two" {
  with_packet("a:2", () => {
    scan("f", "separator u separator a:1 a:2")
    scan("b", "blank separator blank blank separator")
    expect send("north", "FIT loan end FLIPPED f:5 b:5") == "OK 1 2 3 4 5 6 7 8 9 10"
    expect send("north", "RESCANS loan") == "OK 1\nreplace:1,2,3,4,5,6,7,8,9,10 unpaired"

    scan("r", "separator separator u blank u blank separator separator a:1 blank a:2 blank")
    expect send("north", "FIT loan replace:1,2,3,4,5,6,7,8,9,10 DUPLEX r:12")
      == "OK 11 12 13 14 15 16"
    expect_completed([
      ("1 1 a a:1", "r-9"),
      ("1 2 a a:2", "r-11"),
      ("2 1 * unlabeled", "r-3"),
      ("2 2 * unlabeled", "r-5"),
    ])
  })
}

// ## With covers

const bank: Text = "[bank:2] u/u u/u"
pub const mortgage: Text = "[app:1] a:1/a:2 [stubs:2] u/blank u/blank {bank}"

test "a missed side costs only a rescan of its own document" {
  with_packet("a:2", () => {
    expect fit("end", :flipped("f", "b"), mortgage, missed_back: 4) == "OK 1 2 3 4 5 6 7 8 9"
    expect_sheets("[app:1] a:1/a:2 [stubs:2] u/? u/? ?/blank {bank}")
    expect send("north", "RESCANS loan") == "OK 1\nreplace:4,5,6 unpaired"
    expect fit("replace:4,5,6", :duplex("r"), "u/blank u/blank") == "OK 10 11"
    expect_completed([
      ("1 1 a a:1", "f-2"),
      ("1 2 a a:2", "b-6"),
      ("2 1 *stubs unlabeled", "r-1"),
      ("2 2 *stubs unlabeled", "r-3"),
      ("3 1 *bank unlabeled", "f-7"),
      ("3 2 *bank unlabeled", "b-2"),
      ("3 3 *bank unlabeled", "f-8"),
      ("3 4 *bank unlabeled", "b-1"),
    ])
  })
}

test "a cover's missed side costs the documents on either side, even if the runs have one length" {
  (missed_back, line): (Int?, Str) =
    each((none, "replace:4,5,6,7,8,9,10,11,12 unpaired"), (4, "replace:4,5,6,7,8,9,10,11 unpaired"))
  with_packet("a:2", () => {
    expect fit("end", :flipped("f", "b"), mortgage, missed_front: 6, missed_back).starts_with("OK")
    expect send("north", "RESCANS loan") == "OK 1\n{line}"
  })
}

test "a part with a plain separator is paired only by its labels" {
  with_packet("a:2", () => {
    paper = "[app:1] a:1/a:2 separator/blank u/u [x:1] u/u"
    expect fit("end", :flipped("f", "b"), paper, missed_back: 6) == "OK 1 2 3 4 5 6 7 8"
    expect_sheets("[app:1] a:1/a:2 separator/? u/? ?/blank ?/u [x:1] u/?")
    expect send("north", "RESCANS loan") == "OK 2\nreplace:3,4,5,6 unpaired\nreplace:8 unpaired"
  })
}

// ## Forms that aren't required

test "after a missed front, two statements with one form name each get their own page 3" {
  with_packet("a:2", () => {
    statements = "separator/blank s:1/s:2 s:3/blank separator/blank s:1/s:2 s:3/s:4"
    expect fit("end", :flipped("f", "b"), "a:1/a:2 {statements}", missed_front: 7).starts_with("OK")
    fronts = "separator/? s:1/? s:3/? separator/? s:1/?"
    expect_sheets("a:1/a:2 {fronts} ?/blank ?/s:2 ?/blank ?/blank ?/s:2 ?/s:4")
    place = "replace:2,3,4,5,6,7,8,9,10,11,12"
    expect send("north", "RESCANS loan") == "OK 1\n{place} unpaired"
    expect fit(place, :duplex("r"), statements) == "OK 13 14 15 16 17 18"
    expect_completed([
      ("1 1 a a:1", "f-1"),
      ("1 2 a a:2", "b-7"),
      ("2 1 s s:1", "r-3"),
      ("2 2 s s:2", "r-4"),
      ("2 3 s s:3", "r-5"),
      ("3 1 s s:1", "r-9"),
      ("3 2 s s:2", "r-10"),
      ("3 3 s s:3", "r-11"),
      ("3 4 s s:4", "r-12"),
    ])
  })
}

const upside_down: Text = "s:1/u u/s:2"

test "a statement with an upside-down sheet is released with each page once" {
  with_packet("a:2", () => {
    expect fit("end", :flipped("f", "b"), "a:1/a:2 separator/blank {upside_down}").starts_with("OK")
    expect_sheets("a:1/a:2 separator/? s:1/? u/? ?/blank ?/u ?/s:2")
    expect send("north", "RESCANS loan") == "OK 1\nreplace:2,3,4,5,6,7 unpaired"
    expect fit("replace:2,3,4,5,6,7", :duplex("r"), "separator/blank {upside_down}") == "OK 8 9 10"
    expect_completed([
      ("1 1 a a:1", "f-1"),
      ("1 2 a a:2", "b-4"),
      ("2 1 s s:1", "r-3"),
      ("2 2 s unlabeled", "r-4"),
      ("2 3 s unlabeled", "r-5"),
      ("2 4 s s:2", "r-6"),
    ])
  })
}

test "a covered statement with an upside-down sheet loses no page when a front is missed" {
  with_packet("a:2", () => {
    expect fit("end", :flipped("f", "b"), "[app:1] a:1/a:2 [x:2] {upside_down}", missed_front: 5)
      .starts_with("OK")
    expect send("north", "RESCANS loan") == "OK 1\nreplace:4,5,6 unpaired"
    expect fit("replace:4,5,6", :duplex("r"), upside_down) == "OK 7 8"
    expect_completed([
      ("1 1 a a:1", "f-2"),
      ("1 2 a a:2", "b-4"),
      ("2 1 s s:1", "r-1"),
      ("2 2 s unlabeled", "r-2"),
      ("2 3 s unlabeled", "r-3"),
      ("2 4 s s:2", "r-4"),
    ])
  })
}

pub const short_statement: Text = "a:1/a:2 separator/blank s:1/s:2 s:3/s:4"

test "a statement that's required is paired by its page numbers" {
  with_packet("a:2 s:4", () => {
    expect fit("end", :flipped("f", "b"), short_statement, missed_back: 4).starts_with("OK")
    expect send("north", "RESCANS loan") == "OK 1\nreplace:4 unpaired s:4-4"
  })
}

// What the list asks for after a duplex scan, and what answering it releases.
import server/scenarios
import ./client {
  announce, expect_completed, expect_last_reply, expect_rescans, fit, send, sign_in, with_packet,
}

with scenarios

// ## Sheets that are fed again

test "a pay stub that's fed again after a jam is released once" {
  with_packet("a:4", () => {
    refed = "a:3/a:4 separator/blank u/blank"
    expect fit("end", :duplex("d"), "a:1/a:2 {refed} {refed} u/blank") == "OK 1 2 3 4 5 6 7 8"
    expect send("north", "RESCANS loan") == "OK 1\nreplace:2,3,4,5,6,7 duplicate"
    expect fit("replace:2,3,4,5,6,7", :duplex("r"), refed) == "OK 9 10 11"
    expect_completed([
      ("1 1 a a:1", "d-1"),
      ("1 2 a a:2", "d-2"),
      ("1 3 a a:3", "r-1"),
      ("1 4 a a:4", "r-2"),
      ("2 1 * unlabeled", "r-5"),
      ("2 2 * unlabeled", "d-15"),
    ])
  })
}

test "all of a repeated stretch is asked for, and nothing around it" {
  expect_rescans("a:2", "a:1/a:2 u/blank a:1/a:2 u/blank", ["replace:1,2,3,4 duplicate"])
  expect_rescans("a:2", "u/blank a:1/a:2 a:1/a:2 u/blank", ["replace:2,3 duplicate"])
}

test "repeated stretches that overlap all count" {
  expect_rescans("a:4", "u/blank a:1/a:2 u/blank u/blank a:1/a:2 u/blank u/blank a:3/a:4", [
    "replace:1,2,3,4,5,6,7 duplicate",
  ])
}

test "a repeat brings in no other sheets if it doesn't follow at once, or has no required page" {
  expect_rescans("a:4", "a:1/a:2 u/blank a:3/a:4 a:1/a:2 u/blank", [
    "replace:1 duplicate",
    "replace:4 duplicate",
  ])
  expect_rescans(
    "a:2",
    "a:1/a:2 separator/blank u/blank u/blank separator/blank s:1/blank s:1/blank s:3/blank",
    [],
  )
}

test "a statement that's fed again after a jam, behind another cover, is released once" {
  with_packet("a:2", () => {
    refed = "s:1/s:2 [y:1] t:1/t:2"
    expect fit("end", :duplex("d"), "[app:1] a:1/a:2 [x:1] {refed} {refed}").starts_with("OK")
    expect send("north", "RESCANS loan") == "OK 2\nreplace:5,6,7 duplicate\nreplace:8,9 duplicate"
    expect fit("replace:5,6,7", :duplex("r"), "[y:1] t:1/t:2") == "OK 10 11"
    expect send("north", "FIT loan replace:8,9 NOTHING") == "OK"
    expect_completed([
      ("1 1 a a:1", "d-3"),
      ("1 2 a a:2", "d-4"),
      ("2 1 s s:1", "d-7"),
      ("2 2 s s:2", "d-8"),
      ("3 1 t t:1", "r-3"),
      ("3 2 t t:2", "r-4"),
    ])
  })
}

// ## Misread labels and missing pages

test "a one-page form whose page number is misread keeps its attachments" {
  with_packet("a:1", () => {
    expect fit("end", :duplex("d"), "a:7/blank u/u") == "OK 1 2"
    expect send("north", "RESCANS loan") == "OK 1\nreplace:1 unexpected"
    expect fit("replace:1", :duplex("r"), "a:1/blank") == "OK 3"
    expect_completed([("1 1 a a:1", "r-1"), ("1 2 a unlabeled", "d-3"), ("1 3 a unlabeled", "d-4")])
  })
}

test "a page whose form name is misread is asked for, and makes no document of its own" {
  with_packet("a:3", () => {
    expect fit("end", :duplex("d"), "a:1/blank q:2/blank a:3/blank") == "OK 1 2 3"
    expect send("north", "RESCANS loan") == "OK 1\nreplace:1,2 missing a:2-2"
    expect fit("replace:1,2", :duplex("r"), "a:1/blank a:2/blank") == "OK 4 5"
    expect_completed([("1 1 a a:1", "r-1"), ("1 2 a a:2", "r-3"), ("1 3 a a:3", "d-5")])
  })
}

test "missing pages bring in the forms beside them that aren't required, up to a separator" {
  expect_rescans("a:3", "q:1/blank u/blank a:2/blank a:3/blank", ["replace:1,2 missing a:1-1"])
  expect_rescans("a:3", "a:1/a:2 u/blank q:3/blank u/blank", ["replace:2,3,4 missing a:3-3"])
  expect_rescans("a:3", "a:1/a:2 separator/blank q:3/blank", ["after:1 missing a:3-3"])
}

test "a form that wasn't seen waits for any sheet that's to be replaced, but not for an insertion" {
  expect_rescans("a:1 b:1", "b:1/blank u/u separator/blank b:1/blank", [
    "replace:1 duplicate",
    "replace:4 duplicate",
  ])
  expect_rescans("a:4 b:1", "a:1/a:2", ["after:1 missing a:3-4", "end missing b:1-1"])
}

// ## Covers

test "a cover label needs a name and a count, and a form may still be named cover" {
  with_packet("cover:2", () => {
    for cover in ["x", ":1", "x:0", "x:4000", "X:1", "x:", "x:1:1", "cover=x:1"] {
      sign_in("north", "desk")
      expect_last_reply("desk", "PAGE loan d 1 cover={cover} 1 0", "ERR syntax")
    }

    expect announce("north", "loan long 1", "cover=x:3999", "image") == "OK 0"
    expect send("north", "RUN loan long") == "OK 1\n1 cover=x:3999 0 5"
    expect fit("end", :duplex("d"), "[app:1] cover:1/cover:2") == "OK 1 2"
    expect send("north", "SHEETS loan") == "OK 2\n1 cover=app:1/cover=app:1\n2 cover:1/cover:2"
    expect send("north", "RESCANS loan") == "OK 0"
  })
}

test "a cover label whose other side is different is stuck" {
  expect_rescans("a:2", "[app:1] a:1/a:2 [x:2] u/blank u/cover=y:1 u/blank", ["replace:5 stuck"])
  expect_rescans("a:2", "[app:1] a:1/a:2 cover=x:1/blank u/blank", ["replace:3 stuck"])
}

test "documents with too few or too many sheets hold up the release until they're scanned again" {
  with_packet("a:2", () => {
    three = "u/u ".repeat(3)
    expect fit("end", :duplex("d"), "[app:1] a:1/a:2 [stubs:2] u/blank [bank:2] {three}")
      == "OK 1 2 3 4 5 6 7 8"
    expect send("north", "RESCANS loan") == "OK 2\nreplace:3,4 miscount\nreplace:5,6,7,8 miscount"
    expect send("north", "RELEASE loan") == "ERR incomplete"
    expect fit("replace:3,4", :duplex("r"), "[stubs:2] u/blank u/blank") == "OK 9 10 11"
    expect send("north", "RELEASE loan") == "ERR incomplete"
    expect fit("replace:5,6,7,8", :duplex("s"), "[bank:3] {three}") == "OK 12 13 14 15"
    expect send("north", "RELEASE loan") == "OK"
  })
}

test "a miscount comes after the other lines, and a form that wasn't seen waits for it" {
  expect_rescans("a:4", "[app:2] a:1/a:2 [stubs:2] u/blank", [
    "after:2 missing a:3-4",
    "replace:3,4 miscount",
  ])
  expect_rescans("a:2 b:1", "[app:1] a:1/a:2 [w2:1]", ["replace:3 miscount"])
}

test "covers with one name are each asked for, with their documents" {
  expect_rescans("a:2", "[app:1] a:1/a:2 " + "[x:2] u/blank u/blank ".repeat(2), [
    "replace:3,4,5 duplicate",
    "replace:6,7,8 duplicate",
  ])
}

test "a form that's also scanned ahead of its cover is completed by keeping the covered copy" {
  with_packet("a:2", () => {
    expect fit("end", :duplex("d"), "a:1/a:2 [app:1] a:1/a:2") == "OK 1 2 3"
    expect send("north", "RESCANS loan") == "OK 2\nreplace:1 duplicate\nreplace:3 duplicate"
    expect send("north", "FIT loan replace:1 NOTHING") == "OK"
    expect fit("replace:3", :duplex("r"), "a:1/a:2") == "OK 4"
    expect_completed([("1 1 a a:1", "r-1"), ("1 2 a a:2", "r-2")])
  })
}

test "two forms in a cover's document get no line but the cover's" {
  expect_rescans("a:2", "[app:1] a:1/a:2 s:3/s:4", ["replace:1,2,3 miscount"])
  expect_rescans("a:2", "[app:3] a:1/a:2 u/blank s:1/s:2", ["replace:1,2,3,4 separator"])
  expect_rescans("a:2", "[app:3] a:1/a:2 s:1/blank t:1/t:3", ["replace:4 stuck"])
  expect_rescans("a:2", "[app:1] a:1/a:2 separator/blank s:1/blank t:1/blank", [
    "before:5 separator",
  ])
}

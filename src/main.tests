// These tests run the real main on a simulated network, disk and clock.
import tasks
import server/scenarios { checkpoint, close, power_loss, send_sigterm, start }
import ./scenes/client {
  announce, checksum, expect_completed, expect_last_reply, expect_release, expect_rescans,
  expect_sheets, Filed, first_piece, fit, last_piece, long_image, Runs, scan, send, send_piece,
  sheets_after, sign_in, upload, with_packet, with_server,
}
import ./stacks

with scenarios

// ## Signing in and opening a packet

test "a packet can be opened again only with the same checklist, even after a power failure" {
  with_server(() => {
    sign_in("north")
    expect send("north", "OPEN loan app:4 w2:1") == "OK"

    power_loss()
    close("north")
    start([])
    sign_in("north")
    expect send("north", "OPEN loan app:4") == "ERR exists"
    expect send("north", "OPEN loan app:4 w2:1") == "OK"
  })
}

test "a malformed line closes the connection, and the lines after it aren't run" {
  with_server(() => {
    for line in ["", "HELLO", "OPEN a", "OPEN a App:1", "OPEN a app:0", "OPEN a app:1 app:2"] {
      sign_in("north")
      expect_last_reply("north", "{line}\nOPEN loan app:1", "ERR syntax")
    }

    sign_in("north")
    expect send("north", "OPEN loan app:2") == "OK"
  })
}

test "a packet's forms have to be in the same order to open it again, even once it's released" {
  with_packet("a:2", () => {
    expect send("north", "OPEN two a:2 b:1") == "OK"
    expect send("north", "OPEN two b:1 a:2") == "ERR exists"

    expect fit("end", :duplex("d"), "a:1/a:2") == "OK 1"
    expect send("north", "RELEASE loan") == "OK"
    expect send("north", "OPEN loan a:2") == "OK"
    expect send("north", "FIT loan replace:1 NOTHING") == "ERR released"
  })
}

fn one_page_forms(count: Size) -> Text { List.filled_by(count, at => "form-{at}:1").join(" ") }

test "a request may reach each limit, and is malformed just past it" {
  with_packet("a:2", () => {
    expect send("north", "PAGE loan r 4000 a:1000 33554432 0") == "OK 0"
    expect send("north", "OPEN most {one_page_forms(100)}") == "OK"
    expect send("north", "OPEN {"n".repeat(64)} a:2") == "OK"

    too_large: List<Text> = [
      "PAGE loan r 4001 a:1 1 0",
      "PAGE loan r 1 a:1001 1 0",
      "PAGE loan r 1 a:1 33554433 0",
      "PIECE loan r 4000 0 262145 0",
      "OPEN more {one_page_forms(101)}",
      "OPEN {"n".repeat(65)} a:2",
    ]
    for request in too_large {
      sign_in("north", "desk")
      expect_last_reply("desk", request, "ERR syntax")
    }
  })
}

// ## Fitting runs into the stack

test "a FIT with the longest place and the longest names is read to its end" {
  with_server(() => {
    sign_in("north")
    name = "n".repeat(64)
    expect send("north", "OPEN {name} app:1") == "OK"

    // A rescan of one side can renumber a whole packet's sides for each of its 20,000 uploads.
    sides = 2 * stacks.max_sheets
    place = stacks.Place.replace(List.filled_by(sides, at => 20_000 * sides - at))
    expect send("north", "FIT {name} {place.word()} FLIPPED {name}:4000 {name}:4000") == "ERR count"
  })
}

// ## Rescans

test "the branch is asked for the one sheet whose back was missed" {
  with_packet("app:6", () => {
    scan("f", "app:1 app:3 app:5")
    scan("b", "app:6 app:2")
    expect send("north", "FIT loan end FLIPPED f:3 b:2") == "OK 1 2 3"
    expect send("north", "RESCANS loan") == "OK 1\nreplace:2 unpaired app:4-4"

    scan("r", "app:3 app:4")
    expect send("north", "FIT loan replace:2 DUPLEX r:2") == "OK 4"
    expect send("north", "RESCANS loan") == "OK 0"
  })
}

test "a pay stub isn't lost when each run misses a sheet, with a separator between the two" {
  with_packet("a:2", () => {
    scan("f", "separator u separator a:1 a:2")
    scan("b", "blank separator blank blank separator")
    expect send("north", "FIT loan end FLIPPED f:5 b:5") == "OK 1 2 3 4 5 6 7 8 9 10"
    expect send("north", "RESCANS loan") == "OK 1\nreplace:1,2,3,4,5,6,7,8,9,10 unpaired"

    scan("r", "separator separator u blank u blank separator separator a:1 blank a:2 blank")
    expect send("north", "FIT loan replace:1,2,3,4,5,6,7,8,9,10 DUPLEX r:12")
      == "OK 11 12 13 14 15 16"
    expect_completed([
      ("1 1 a a:1", "r-9"),
      ("1 2 a a:2", "r-11"),
      ("2 1 * unlabeled", "r-3"),
      ("2 2 * unlabeled", "r-5"),
    ])
  })
}

// ## Sheets that are fed again

test "a pay stub that's fed again after a jam is released once" {
  with_packet("a:4", () => {
    refed = "a:3/a:4 separator/blank u/blank"
    expect fit("end", :duplex("d"), "a:1/a:2 {refed} {refed} u/blank") == "OK 1 2 3 4 5 6 7 8"
    expect send("north", "RESCANS loan") == "OK 1\nreplace:2,3,4,5,6,7 duplicate"
    expect fit("replace:2,3,4,5,6,7", :duplex("r"), refed) == "OK 9 10 11"
    expect_completed([
      ("1 1 a a:1", "d-1"),
      ("1 2 a a:2", "d-2"),
      ("1 3 a a:3", "r-1"),
      ("1 4 a a:4", "r-2"),
      ("2 1 * unlabeled", "r-5"),
      ("2 2 * unlabeled", "d-15"),
    ])
  })
}

test "all of a repeated stretch is asked for, and nothing around it" {
  expect_rescans("a:2", "a:1/a:2 u/blank a:1/a:2 u/blank", ["replace:1,2,3,4 duplicate"])
  expect_rescans("a:2", "u/blank a:1/a:2 a:1/a:2 u/blank", ["replace:2,3 duplicate"])
}

test "repeated stretches that overlap all count" {
  expect_rescans("a:4", "u/blank a:1/a:2 u/blank u/blank a:1/a:2 u/blank u/blank a:3/a:4", [
    "replace:1,2,3,4,5,6,7 duplicate",
  ])
}

test "a repeat brings in no other sheets if it doesn't follow at once, or has no required page" {
  expect_rescans("a:4", "a:1/a:2 u/blank a:3/a:4 a:1/a:2 u/blank", [
    "replace:1 duplicate",
    "replace:4 duplicate",
  ])
  expect_rescans(
    "a:2",
    "a:1/a:2 separator/blank u/blank u/blank separator/blank s:1/blank s:1/blank s:3/blank",
    [],
  )
}

// ## Covers

test "a cover label needs a name and a count, and a form may still be named cover" {
  with_packet("cover:2", () => {
    for cover in ["x", ":1", "x:0", "x:4000", "X:1", "x:", "x:1:1", "cover=x:1"] {
      sign_in("north", "desk")
      expect_last_reply("desk", "PAGE loan d 1 cover={cover} 1 0", "ERR syntax")
    }

    expect announce("north", "loan long 1", "cover=x:3999", "image") == "OK 0"
    expect send("north", "RUN loan long") == "OK 1\n1 cover=x:3999 0 5"
    expect fit("end", :duplex("d"), "[app:1] cover:1/cover:2") == "OK 1 2"
    expect send("north", "SHEETS loan") == "OK 2\n1 cover=app:1/cover=app:1\n2 cover:1/cover:2"
    expect send("north", "RESCANS loan") == "OK 0"
  })
}

test "a cover label whose other side is different is stuck" {
  expect_rescans("a:2", "[app:1] a:1/a:2 [x:2] u/blank u/cover=y:1 u/blank", ["replace:5 stuck"])
  expect_rescans("a:2", "[app:1] a:1/a:2 cover=x:1/blank u/blank", ["replace:3 stuck"])
}

test "documents with too few or too many sheets hold up the release until they're scanned again" {
  with_packet("a:2", () => {
    three = "u/u ".repeat(3)
    expect fit("end", :duplex("d"), "[app:1] a:1/a:2 [stubs:2] u/blank [bank:2] {three}")
      == "OK 1 2 3 4 5 6 7 8"
    expect send("north", "RESCANS loan") == "OK 2\nreplace:3,4 miscount\nreplace:5,6,7,8 miscount"
    expect send("north", "RELEASE loan") == "ERR incomplete"
    expect fit("replace:3,4", :duplex("r"), "[stubs:2] u/blank u/blank") == "OK 9 10 11"
    expect send("north", "RELEASE loan") == "ERR incomplete"
    expect fit("replace:5,6,7,8", :duplex("s"), "[bank:3] {three}") == "OK 12 13 14 15"
    expect send("north", "RELEASE loan") == "OK"
  })
}

test "a miscount comes after the other lines, and a form that wasn't seen waits for it" {
  expect_rescans("a:4", "[app:2] a:1/a:2 [stubs:2] u/blank", [
    "after:2 missing a:3-4",
    "replace:3,4 miscount",
  ])
  expect_rescans("a:2 b:1", "[app:1] a:1/a:2 [w2:1]", ["replace:3 miscount"])
}

test "covers with one name are each asked for, with their documents" {
  expect_rescans("a:2", "[app:1] a:1/a:2 " + "[x:2] u/blank u/blank ".repeat(2), [
    "replace:3,4,5 duplicate",
    "replace:6,7,8 duplicate",
  ])
}

test "a form that's also scanned ahead of its cover is completed by keeping the covered copy" {
  with_packet("a:2", () => {
    expect fit("end", :duplex("d"), "a:1/a:2 [app:1] a:1/a:2") == "OK 1 2 3"
    expect send("north", "RESCANS loan") == "OK 2\nreplace:1 duplicate\nreplace:3 duplicate"
    expect send("north", "FIT loan replace:1 NOTHING") == "OK"
    expect fit("replace:3", :duplex("r"), "a:1/a:2") == "OK 4"
    expect_completed([("1 1 a a:1", "r-1"), ("1 2 a a:2", "r-2")])
  })
}

const bank: Text = "[bank:2] u/u u/u"
const mortgage: Text = "[app:1] a:1/a:2 [stubs:2] u/blank u/blank {bank}"

test "a missed side costs only a rescan of its own document" {
  with_packet("a:2", () => {
    expect fit("end", :flipped("f", "b"), mortgage, missed_back: 4) == "OK 1 2 3 4 5 6 7 8 9"
    expect_sheets("[app:1] a:1/a:2 [stubs:2] u/? u/? ?/blank {bank}")
    expect send("north", "RESCANS loan") == "OK 1\nreplace:4,5,6 unpaired"
    expect fit("replace:4,5,6", :duplex("r"), "u/blank u/blank") == "OK 10 11"
    expect_completed([
      ("1 1 a a:1", "f-2"),
      ("1 2 a a:2", "b-6"),
      ("2 1 *stubs unlabeled", "r-1"),
      ("2 2 *stubs unlabeled", "r-3"),
      ("3 1 *bank unlabeled", "f-7"),
      ("3 2 *bank unlabeled", "b-2"),
      ("3 3 *bank unlabeled", "f-8"),
      ("3 4 *bank unlabeled", "b-1"),
    ])
  })
}

test "a cover's missed side costs the documents on either side, even if the runs have one length" {
  (missed_back, line): (Int?, Str) =
    each((none, "replace:4,5,6,7,8,9,10,11,12 unpaired"), (4, "replace:4,5,6,7,8,9,10,11 unpaired"))
  with_packet("a:2", () => {
    expect fit("end", :flipped("f", "b"), mortgage, missed_front: 6, missed_back).starts_with("OK")
    expect send("north", "RESCANS loan") == "OK 1\n{line}"
  })
}

test "a part with a plain separator is paired only by its labels" {
  with_packet("a:2", () => {
    paper = "[app:1] a:1/a:2 separator/blank u/u [x:1] u/u"
    expect fit("end", :flipped("f", "b"), paper, missed_back: 6) == "OK 1 2 3 4 5 6 7 8"
    expect_sheets("[app:1] a:1/a:2 separator/? u/? ?/blank ?/u [x:1] u/?")
    expect send("north", "RESCANS loan") == "OK 2\nreplace:3,4,5,6 unpaired\nreplace:8 unpaired"
  })
}

// ## Rescans of one side

const two_stubs: Text = "[app:1] a:1/a:2 [stubs:2] u/u u/blank"

// Leaves sheets 4 to 6 as two fronts and one back, and uploads both of their backs as the run `r`.
fn with_missed_back(scenario: fn()) {
  with_packet("a:2", () => {
    expect fit("end", :flipped("f", "b"), two_stubs, missed_back: 4) == "OK 1 2 3 4 5 6"
    expect_sheets("[app:1] a:1/a:2 [stubs:2] u/? u/? ?/blank")
    expect send("north", "RESCANS loan") == "OK 1\nreplace:4,5,6 unpaired"
    scan("r", "blank u")
    scenario()
  })
}

// The release of `two_stubs`, whose form is as the first scan had it, and whose stubs have these
// images.
fn stub_pages(first_back: Str, images: [Text]) -> List<Filed> {
  form: List<Filed> = [("1 1 a a:1", "f-2"), ("1 2 a a:2", first_back)]
  form + List.filled_by(images.size, at => ("2 {at + 1} *stubs unlabeled", images[at]))
}

test "new backs are joined to the fronts that were first sent" {
  with_missed_back(() => {
    expect send("north", "FIT loan replace:4,5,6 BACKS r:2") == "OK 7 8"
    expect sheets_after(3) == ["7 unlabeled/unlabeled", "8 unlabeled/blank"]
    expect_completed(stub_pages(first_back: "b-3", ["f-4", "r-2", "f-5"]))
  })
}

test "new fronts are joined to the backs that were first sent, even after a restart" {
  with_packet("a:2", () => {
    expect fit("end", :flipped("f", "b"), two_stubs, missed_front: 5) == "OK 1 2 3 4 5 6"
    expect_sheets("[app:1] a:1/a:2 [stubs:2] u/? ?/u ?/blank")

    power_loss()
    close("north")
    start([])
    sign_in("north")
    scan("r", "u u")
    expect send("north", "FIT loan replace:4,5,6 FRONTS r:2") == "OK 7 8"
    expect_completed(stub_pages(first_back: "b-4", ["r-1", "b-2", "r-2"]))
  })
}

test "a cover whose front was missed is whole again after a rescan of the fronts" {
  with_packet("a:2", () => {
    paper = "[app:1] a:1/a:2 [x:1] u/u"
    expect fit("end", :flipped("f", "b"), paper, missed_front: 3) == "OK 1 2 3 4 5"
    expect_sheets("[app:1] a:1/a:2 u/? ?/cover=x:1 ?/u")
    scan("r", "cover=x:1 u")
    expect send("north", "FIT loan replace:3,4,5 FRONTS r:2") == "OK 6 7"
    expect_completed([
      ("1 1 a a:1", "f-2"),
      ("1 2 a a:2", "b-3"),
      ("2 1 *x unlabeled", "r-2"),
      ("2 2 *x unlabeled", "b-1"),
    ])
  })
}

test "README.md's rescan of the backs completes its packet" {
  with_packet("a:2", () => {
    expect fit("end", :flipped("f", "b"), mortgage, missed_back: 4) == "OK 1 2 3 4 5 6 7 8 9"
    for position in 1..=2 { upload("again {position}", "blank", "white\n") }
    expect send("north", "FIT loan replace:4,5,6 BACKS again:2") == "OK 10 11"
    expect sheets_after(3)[..2] == ["10 unlabeled/blank", "11 unlabeled/blank"]
    expect send("north", "RESCANS loan") == "OK 0"
  })
}

test "a new back completes its sheet in place, and can be fitted only once" {
  with_packet("a:6", () => {
    expect fit("end", :flipped("f", "b"), "a:1/a:2 a:3/a:4 a:5/a:6", missed_back: 2) == "OK 1 2 3"
    expect send("north", "RESCANS loan") == "OK 1\nreplace:2 unpaired a:4-4"
    scan("r", "a:4")
    expect send("north", "FIT loan replace:2 BACKS r:1") == "OK 4"
    expect sheets_after(0) == ["1 a:1/a:2", "4 a:3/a:4", "3 a:5/a:6"]
    expect send("north", "RESCANS loan") == "OK 0"
    expect send("north", "FIT loan replace:2 BACKS r:1") == "ERR fitted"
  })
}

test "new backs can be fitted to just part of a line" {
  with_packet("a:2", () => {
    scan("f", "a:1 u u")
    scan("b", "a:2")
    expect send("north", "FIT loan end FLIPPED f:3 b:1") == "OK 1 2 3"
    expect send("north", "RESCANS loan") == "OK 1\nreplace:2,3 unpaired"
    scan("r", "u")
    expect send("north", "FIT loan replace:2 BACKS r:1") == "OK 4"
    expect sheets_after(0) == ["1 a:1/a:2", "4 unlabeled/unlabeled", "3 unlabeled/?"]
    expect send("north", "RESCANS loan") == "OK 1\nreplace:3 unpaired"
  })
}

test "a new back from another form makes its sheet stuck" {
  with_packet("a:6", () => {
    expect fit("end", :flipped("f", "b"), "a:1/a:2 a:3/a:4 a:5/a:6", missed_back: 2) == "OK 1 2 3"
    scan("r", "b:2")
    expect send("north", "FIT loan replace:2 BACKS r:1") == "OK 4"
    expect sheets_after(0) == ["1 a:1/a:2", "4 a:3/b:2", "3 a:5/a:6"]
    expect send("north", "RESCANS loan") == "OK 1\nreplace:4 stuck a:4-4"
  })
}

test "a refused rescan of one side changes nothing, so its run can still be fitted" {
  side = each("BACKS", "FRONTS")
  with_missed_back(() => {
    before = sheets_after(0)
    for (place, count, reason) in [
      ("replace:3,4,5,6", 2, "paired"),
      ("replace:4,6", 2, "apart"),
      ("replace:9", 2, "stale"),
      ("replace:3,5", 2, "apart"),
      ("replace:3,9", 2, "stale"),
      ("replace:3", 1, "count"),
      ("replace:9", 3, "count"),
    ] {
      expect send("north", "FIT loan {place} {side} r:{count}") == "ERR {reason}"
      expect sheets_after(0) == before
    }

    expect send("north", "FIT loan replace:3 {side} f:5") == "ERR fitted"
    for place in ["end", "after:3", "before:4"] {
      expect_last_reply("north", "FIT loan {place} {side} r:2", "ERR syntax")
      sign_in("north")
      expect sheets_after(0) == before
    }

    expect send("north", "FIT loan replace:4,5,6 BACKS r:2") == "OK 7 8"
    expect send("north", "RELEASE loan") == "OK"
    expect send("north", "FIT loan replace:7 {side} r:2") == "ERR released"
  })
}

test "new backs that miss a side too are asked for again, and the ones that gave way aren't released" {
  with_missed_back(() => {
    scan("short", "u")
    expect send("north", "FIT loan replace:4,5,6 BACKS short:1") == "OK 7 8 9"
    expect sheets_after(3) == ["7 unlabeled/?", "8 unlabeled/?", "9 ?/unlabeled"]
    expect send("north", "RESCANS loan") == "OK 1\nreplace:7,8,9 unpaired"
    expect send("north", "FIT loan replace:7,8,9 BACKS r:2") == "OK 10 11"
    expect_completed(stub_pages(first_back: "b-3", ["f-4", "r-2", "f-5"]))
  })
}

test "a rescan of the side that was fine pairs nothing, and the other side then completes it" {
  with_missed_back(() => {
    scan("needless", "u u")
    expect send("north", "FIT loan replace:4,5,6 FRONTS needless:2") == "OK 7 8 9"
    expect send("north", "RESCANS loan") == "OK 1\nreplace:7,8,9 unpaired"
    expect send("north", "FIT loan replace:7,8,9 BACKS r:2") == "OK 10 11"
    expect_completed(stub_pages(first_back: "b-3", ["needless-1", "r-2", "needless-2"]))
  })
}

test "when new backs race with new fronts, only one run is fitted, and the other isn't used up" {
  with_missed_back(() => {
    scan("s", "u u")
    sign_in("north", "desk")
    replies = simulate(
      only: [],
      () => tasks.all(
        () => send("north", "FIT loan replace:4,5,6 BACKS r:2"),
        () => send("desk", "FIT loan replace:4,5,6 FRONTS s:2"),
      ),
    )

    if replies == ("OK 7 8", "ERR stale") {
      expect send("desk", "FIT loan replace:7,8 FRONTS s:2") == "ERR paired"
      expect_completed(stub_pages(first_back: "b-3", ["f-4", "r-2", "f-5"]))
    } else {
      expect replies == ("ERR stale", "OK 7 8 9")
      expect send("north", "FIT loan replace:7,8,9 BACKS r:2") == "OK 10 11"
      expect_completed(stub_pages(first_back: "b-3", ["s-1", "r-2", "s-2"]))
    }
  })
}

test "whatever fails, new backs that are sent again are fitted exactly once" {
  with_missed_back(() => {
    first = simulate(() => send("north", "FIT loan replace:4,5,6 BACKS r:2"))

    close("north")
    sign_in("north")
    second = send("north", "FIT loan replace:4,5,6 BACKS r:2")
    expect second == "ERR fitted" or (second == "OK 7 8" and first != "OK 7 8")
    expect_completed(stub_pages(first_back: "b-3", ["f-4", "r-2", "f-5"]))
  })
}

// ## Forms that aren't required

test "after a missed front, two statements with one form name each get their own page 3" {
  with_packet("a:2", () => {
    statements = "separator/blank s:1/s:2 s:3/blank separator/blank s:1/s:2 s:3/s:4"
    expect fit("end", :flipped("f", "b"), "a:1/a:2 {statements}", missed_front: 7).starts_with("OK")
    fronts = "separator/? s:1/? s:3/? separator/? s:1/?"
    expect_sheets("a:1/a:2 {fronts} ?/blank ?/s:2 ?/blank ?/blank ?/s:2 ?/s:4")
    place = "replace:2,3,4,5,6,7,8,9,10,11,12"
    expect send("north", "RESCANS loan") == "OK 1\n{place} unpaired"
    expect fit(place, :duplex("r"), statements) == "OK 13 14 15 16 17 18"
    expect_completed([
      ("1 1 a a:1", "f-1"),
      ("1 2 a a:2", "b-7"),
      ("2 1 s s:1", "r-3"),
      ("2 2 s s:2", "r-4"),
      ("2 3 s s:3", "r-5"),
      ("3 1 s s:1", "r-9"),
      ("3 2 s s:2", "r-10"),
      ("3 3 s s:3", "r-11"),
      ("3 4 s s:4", "r-12"),
    ])
  })
}

const upside_down: Text = "s:1/u u/s:2"

test "a statement with an upside-down sheet is released with each page once" {
  with_packet("a:2", () => {
    expect fit("end", :flipped("f", "b"), "a:1/a:2 separator/blank {upside_down}").starts_with("OK")
    expect_sheets("a:1/a:2 separator/? s:1/? u/? ?/blank ?/u ?/s:2")
    expect send("north", "RESCANS loan") == "OK 1\nreplace:2,3,4,5,6,7 unpaired"
    expect fit("replace:2,3,4,5,6,7", :duplex("r"), "separator/blank {upside_down}") == "OK 8 9 10"
    expect_completed([
      ("1 1 a a:1", "f-1"),
      ("1 2 a a:2", "b-4"),
      ("2 1 s s:1", "r-3"),
      ("2 2 s unlabeled", "r-4"),
      ("2 3 s unlabeled", "r-5"),
      ("2 4 s s:2", "r-6"),
    ])
  })
}

test "a covered statement with an upside-down sheet loses no page when a front is missed" {
  with_packet("a:2", () => {
    expect fit("end", :flipped("f", "b"), "[app:1] a:1/a:2 [x:2] {upside_down}", missed_front: 5)
      .starts_with("OK")
    expect send("north", "RESCANS loan") == "OK 1\nreplace:4,5,6 unpaired"
    expect fit("replace:4,5,6", :duplex("r"), upside_down) == "OK 7 8"
    expect_completed([
      ("1 1 a a:1", "f-2"),
      ("1 2 a a:2", "b-4"),
      ("2 1 s s:1", "r-1"),
      ("2 2 s unlabeled", "r-2"),
      ("2 3 s unlabeled", "r-3"),
      ("2 4 s s:2", "r-4"),
    ])
  })
}

const short_statement: Text = "a:1/a:2 separator/blank s:1/s:2 s:3/s:4"

test "new backs are joined to a statement's fronts only when the two agree" {
  with_packet("a:2", () => {
    expect fit("end", :flipped("f", "b"), short_statement, missed_back: 4).starts_with("OK")
    expect send("north", "RESCANS loan") == "OK 1\nreplace:2,3,4,5,6 unpaired"
    scan("short", "s:2 blank")
    expect send("north", "FIT loan replace:2,3,4,5,6 BACKS short:2") == "OK 7 8 9 10 11"
    expect sheets_after(1) == ["7 separator/?", "8 s:1/?", "9 s:3/?", "10 ?/blank", "11 ?/s:2"]
    scan("r", "s:4 s:2 blank")
    expect send("north", "FIT loan replace:7,8,9,10,11 BACKS r:3") == "OK 12 13 14"
    expect send("north", "RESCANS loan") == "OK 0"
  })
}

test "a statement that's required is paired by its page numbers" {
  with_packet("a:2 s:4", () => {
    expect fit("end", :flipped("f", "b"), short_statement, missed_back: 4).starts_with("OK")
    expect send("north", "RESCANS loan") == "OK 1\nreplace:4 unpaired s:4-4"
  })
}

test "a rescan of one side that's still short is paired by a required form's page numbers" {
  (fronts, backs, side, label, left) =
    each(("a:1 a:3", "blank", "BACKS", "a:2", "a:3/?"), ("u", "a:4 a:2", "FRONTS", "a:1", "?/a:4"))
  with_packet("a:4", () => {
    scan("f", fronts)
    scan("b", backs)
    runs = "f:{fronts.words().count()} b:{backs.words().count()}"
    expect send("north", "FIT loan end FLIPPED {runs}") == "OK 1 2 3"
    scan("r", label)
    expect send("north", "FIT loan replace:1,2,3 {side} r:1") == "OK 4 5"
    expect sheets_after(0) == ["4 a:1/a:2", "5 {left}"]
  })
}

// ## Two forms under one cover

test "a statement that's fed again after a jam, behind another cover, is released once" {
  with_packet("a:2", () => {
    refed = "s:1/s:2 [y:1] t:1/t:2"
    expect fit("end", :duplex("d"), "[app:1] a:1/a:2 [x:1] {refed} {refed}").starts_with("OK")
    expect send("north", "RESCANS loan") == "OK 2\nreplace:5,6,7 duplicate\nreplace:8,9 duplicate"
    expect fit("replace:5,6,7", :duplex("r"), "[y:1] t:1/t:2") == "OK 10 11"
    expect send("north", "FIT loan replace:8,9 NOTHING") == "OK"
    expect_completed([
      ("1 1 a a:1", "d-3"),
      ("1 2 a a:2", "d-4"),
      ("2 1 s s:1", "d-7"),
      ("2 2 s s:2", "d-8"),
      ("3 1 t t:1", "r-3"),
      ("3 2 t t:2", "r-4"),
    ])
  })
}

test "two forms in a cover's document get no line but the cover's" {
  expect_rescans("a:2", "[app:1] a:1/a:2 s:3/s:4", ["replace:1,2,3 miscount"])
  expect_rescans("a:2", "[app:3] a:1/a:2 u/blank s:1/s:2", ["replace:1,2,3,4 separator"])
  expect_rescans("a:2", "[app:3] a:1/a:2 s:1/blank t:1/t:3", ["replace:4 stuck"])
  expect_rescans("a:2", "[app:1] a:1/a:2 separator/blank s:1/blank t:1/blank", [
    "before:5 separator",
  ])
}

// ## Misread labels

test "a one-page form whose page number is misread keeps its attachments" {
  with_packet("a:1", () => {
    expect fit("end", :duplex("d"), "a:7/blank u/u") == "OK 1 2"
    expect send("north", "RESCANS loan") == "OK 1\nreplace:1 unexpected"
    expect fit("replace:1", :duplex("r"), "a:1/blank") == "OK 3"
    expect_completed([("1 1 a a:1", "r-1"), ("1 2 a unlabeled", "d-3"), ("1 3 a unlabeled", "d-4")])
  })
}

test "a form that wasn't seen waits for any sheet that's to be replaced, but not for an insertion" {
  expect_rescans("a:1 b:1", "b:1/blank u/u separator/blank b:1/blank", [
    "replace:1 duplicate",
    "replace:4 duplicate",
  ])
  expect_rescans("a:4 b:1", "a:1/a:2", ["after:1 missing a:3-4", "end missing b:1-1"])
}

test "a page whose form name is misread is asked for, and makes no document of its own" {
  with_packet("a:3", () => {
    expect fit("end", :duplex("d"), "a:1/blank q:2/blank a:3/blank") == "OK 1 2 3"
    expect send("north", "RESCANS loan") == "OK 1\nreplace:1,2 missing a:2-2"
    expect fit("replace:1,2", :duplex("r"), "a:1/blank a:2/blank") == "OK 4 5"
    expect_completed([("1 1 a a:1", "r-1"), ("1 2 a a:2", "r-3"), ("1 3 a a:3", "d-5")])
  })
}

test "missing pages bring in the forms beside them that aren't required, up to a separator" {
  expect_rescans("a:3", "q:1/blank u/blank a:2/blank a:3/blank", ["replace:1,2 missing a:1-1"])
  expect_rescans("a:3", "a:1/a:2 u/blank q:3/blank u/blank", ["replace:2,3,4 missing a:3-3"])
  expect_rescans("a:3", "a:1/a:2 separator/blank q:3/blank", ["after:1 missing a:3-3"])
}

// ## Starting up

test "the server won't start with a token in two roles, or a branch name that it couldn't list" {
  with_server(() => {
    send_sigterm()
    since = checkpoint()
    start([
      each(
        "BRANCH_TOKENS=north:token-of-ann-0123456789",
        "BRANCH_TOKENS=North Side:token-of-north-0123456789",
      ),
    ])
    expect since.exit_codes() == [2]
  })
}

// Rescans of just the backs, or just the fronts.
import tasks
import server/scenarios { close, power_loss, start }
import ./client {
  expect_completed, expect_last_reply, expect_sheets, Filed, fit, scan, send, sheets_after, sign_in,
  upload, with_packet,
}
import ./missed_sides { mortgage, short_statement }

with scenarios

const two_stubs: Text = "[app:1] a:1/a:2 [stubs:2] u/u u/blank"

// Leaves sheets 4 to 6 as two fronts and one back, and uploads both of their backs as the run `r`.
fn with_missed_back(scenario: fn()) {
  with_packet("a:2", () => {
    expect fit("end", :flipped("f", "b"), two_stubs, missed_back: 4) == "OK 1 2 3 4 5 6"
    expect_sheets("[app:1] a:1/a:2 [stubs:2] u/? u/? ?/blank")
    expect send("north", "RESCANS loan") == "OK 1\nreplace:4,5,6 unpaired"
    scan("r", "blank u")
    scenario()
  })
}

// The release of `two_stubs`, whose form is as the first scan had it, and whose stubs have these
// images.
fn stub_pages(first_back: Str, images: [Text]) -> List<Filed> {
  form: List<Filed> = [("1 1 a a:1", "f-2"), ("1 2 a a:2", first_back)]
  form + List.filled_by(images.size, at => ("2 {at + 1} *stubs unlabeled", images[at]))
}

// ## New runs that match

test "new backs are joined to the fronts that were first sent" {
  with_missed_back(() => {
    expect send("north", "FIT loan replace:4,5,6 BACKS r:2") == "OK 7 8"
    expect sheets_after(3) == ["7 unlabeled/unlabeled", "8 unlabeled/blank"]
    expect_completed(stub_pages(first_back: "b-3", ["f-4", "r-2", "f-5"]))
  })
}

test "new fronts are joined to the backs that were first sent, even after a restart" {
  with_packet("a:2", () => {
    expect fit("end", :flipped("f", "b"), two_stubs, missed_front: 5) == "OK 1 2 3 4 5 6"
    expect_sheets("[app:1] a:1/a:2 [stubs:2] u/? ?/u ?/blank")

    power_loss()
    close("north")
    start([])
    sign_in("north")
    scan("r", "u u")
    expect send("north", "FIT loan replace:4,5,6 FRONTS r:2") == "OK 7 8"
    expect_completed(stub_pages(first_back: "b-4", ["r-1", "b-2", "r-2"]))
  })
}

test "a cover whose front was missed is whole again after a rescan of the fronts" {
  with_packet("a:2", () => {
    paper = "[app:1] a:1/a:2 [x:1] u/u"
    expect fit("end", :flipped("f", "b"), paper, missed_front: 3) == "OK 1 2 3 4 5"
    expect_sheets("[app:1] a:1/a:2 u/? ?/cover=x:1 ?/u")
    scan("r", "cover=x:1 u")
    expect send("north", "FIT loan replace:3,4,5 FRONTS r:2") == "OK 6 7"
    expect_completed([
      ("1 1 a a:1", "f-2"),
      ("1 2 a a:2", "b-3"),
      ("2 1 *x unlabeled", "r-2"),
      ("2 2 *x unlabeled", "b-1"),
    ])
  })
}

test "README.md's rescan of the backs completes its packet" {
  with_packet("a:2", () => {
    expect fit("end", :flipped("f", "b"), mortgage, missed_back: 4) == "OK 1 2 3 4 5 6 7 8 9"
    for position in 1..=2 { upload("again {position}", "blank", "white\n") }
    expect send("north", "FIT loan replace:4,5,6 BACKS again:2") == "OK 10 11"
    expect sheets_after(3)[..2] == ["10 unlabeled/blank", "11 unlabeled/blank"]
    expect send("north", "RESCANS loan") == "OK 0"
  })
}

test "a new back completes its sheet in place, and can be fitted only once" {
  with_packet("a:6", () => {
    expect fit("end", :flipped("f", "b"), "a:1/a:2 a:3/a:4 a:5/a:6", missed_back: 2) == "OK 1 2 3"
    expect send("north", "RESCANS loan") == "OK 1\nreplace:2 unpaired a:4-4"
    scan("r", "a:4")
    expect send("north", "FIT loan replace:2 BACKS r:1") == "OK 4"
    expect sheets_after(0) == ["1 a:1/a:2", "4 a:3/a:4", "3 a:5/a:6"]
    expect send("north", "RESCANS loan") == "OK 0"
    expect send("north", "FIT loan replace:2 BACKS r:1") == "ERR fitted"
  })
}

test "new backs can be fitted to just part of a line" {
  with_packet("a:2", () => {
    scan("f", "a:1 u u")
    scan("b", "a:2")
    expect send("north", "FIT loan end FLIPPED f:3 b:1") == "OK 1 2 3"
    expect send("north", "RESCANS loan") == "OK 1\nreplace:2,3 unpaired"
    scan("r", "u")
    expect send("north", "FIT loan replace:2 BACKS r:1") == "OK 4"
    expect sheets_after(0) == ["1 a:1/a:2", "4 unlabeled/unlabeled", "3 unlabeled/?"]
    expect send("north", "RESCANS loan") == "OK 1\nreplace:3 unpaired"
  })
}

// ## New runs that don't

test "a new back from another form makes its sheet stuck" {
  with_packet("a:6", () => {
    expect fit("end", :flipped("f", "b"), "a:1/a:2 a:3/a:4 a:5/a:6", missed_back: 2) == "OK 1 2 3"
    scan("r", "b:2")
    expect send("north", "FIT loan replace:2 BACKS r:1") == "OK 4"
    expect sheets_after(0) == ["1 a:1/a:2", "4 a:3/b:2", "3 a:5/a:6"]
    expect send("north", "RESCANS loan") == "OK 1\nreplace:4 stuck a:4-4"
  })
}

test "new backs that miss a side too are asked for again, and the ones that gave way aren't released" {
  with_missed_back(() => {
    scan("short", "u")
    expect send("north", "FIT loan replace:4,5,6 BACKS short:1") == "OK 7 8 9"
    expect sheets_after(3) == ["7 unlabeled/?", "8 unlabeled/?", "9 ?/unlabeled"]
    expect send("north", "RESCANS loan") == "OK 1\nreplace:7,8,9 unpaired"
    expect send("north", "FIT loan replace:7,8,9 BACKS r:2") == "OK 10 11"
    expect_completed(stub_pages(first_back: "b-3", ["f-4", "r-2", "f-5"]))
  })
}

test "a rescan of the side that was fine pairs nothing, and the other side then completes it" {
  with_missed_back(() => {
    scan("needless", "u u")
    expect send("north", "FIT loan replace:4,5,6 FRONTS needless:2") == "OK 7 8 9"
    expect send("north", "RESCANS loan") == "OK 1\nreplace:7,8,9 unpaired"
    expect send("north", "FIT loan replace:7,8,9 BACKS r:2") == "OK 10 11"
    expect_completed(stub_pages(first_back: "b-3", ["needless-1", "r-2", "needless-2"]))
  })
}

test "new backs are joined to a statement's fronts only when the two agree" {
  with_packet("a:2", () => {
    expect fit("end", :flipped("f", "b"), short_statement, missed_back: 4).starts_with("OK")
    expect send("north", "RESCANS loan") == "OK 1\nreplace:2,3,4,5,6 unpaired"
    scan("short", "s:2 blank")
    expect send("north", "FIT loan replace:2,3,4,5,6 BACKS short:2") == "OK 7 8 9 10 11"
    expect sheets_after(1) == ["7 separator/?", "8 s:1/?", "9 s:3/?", "10 ?/blank", "11 ?/s:2"]
    scan("r", "s:4 s:2 blank")
    expect send("north", "FIT loan replace:7,8,9,10,11 BACKS r:3") == "OK 12 13 14"
    expect send("north", "RESCANS loan") == "OK 0"
  })
}

test "a rescan of one side that's still short is paired by a required form's page numbers" {
  (fronts, backs, side, label, left) =
    each(("a:1 a:3", "blank", "BACKS", "a:2", "a:3/?"), ("u", "a:4 a:2", "FRONTS", "a:1", "?/a:4"))
  with_packet("a:4", () => {
    scan("f", fronts)
    scan("b", backs)
    runs = "f:{fronts.words().count()} b:{backs.words().count()}"
    expect send("north", "FIT loan end FLIPPED {runs}") == "OK 1 2 3"
    scan("r", label)
    expect send("north", "FIT loan replace:1,2,3 {side} r:1") == "OK 4 5"
    expect sheets_after(0) == ["4 a:1/a:2", "5 {left}"]
  })
}

// ## Refusals, races and failures

test "a refused rescan of one side changes nothing, so its run can still be fitted" {
  side = each("BACKS", "FRONTS")
  with_missed_back(() => {
    before = sheets_after(0)
    for (place, count, reason) in [
      ("replace:3,4,5,6", 2, "paired"),
      ("replace:4,6", 2, "apart"),
      ("replace:9", 2, "stale"),
      ("replace:3,5", 2, "apart"),
      ("replace:3,9", 2, "stale"),
      ("replace:3", 1, "count"),
      ("replace:9", 3, "count"),
    ] {
      expect send("north", "FIT loan {place} {side} r:{count}") == "ERR {reason}"
      expect sheets_after(0) == before
    }

    expect send("north", "FIT loan replace:3 {side} f:5") == "ERR fitted"
    for place in ["end", "after:3", "before:4"] {
      expect_last_reply("north", "FIT loan {place} {side} r:2", "ERR syntax")
      sign_in("north")
      expect sheets_after(0) == before
    }

    expect send("north", "FIT loan replace:4,5,6 BACKS r:2") == "OK 7 8"
    expect send("north", "RELEASE loan") == "OK"
    expect send("north", "FIT loan replace:7 {side} r:2") == "ERR released"
  })
}

test "when new backs race with new fronts, only one run is fitted, and the other isn't used up" {
  with_missed_back(() => {
    scan("s", "u u")
    sign_in("north", "desk")
    replies = simulate(
      only: [],
      () => tasks.all(
        () => send("north", "FIT loan replace:4,5,6 BACKS r:2"),
        () => send("desk", "FIT loan replace:4,5,6 FRONTS s:2"),
      ),
    )

    if replies == ("OK 7 8", "ERR stale") {
      expect send("desk", "FIT loan replace:7,8 FRONTS s:2") == "ERR paired"
      expect_completed(stub_pages(first_back: "b-3", ["f-4", "r-2", "f-5"]))
    } else {
      expect replies == ("ERR stale", "OK 7 8 9")
      expect send("north", "FIT loan replace:7,8,9 BACKS r:2") == "OK 10 11"
      expect_completed(stub_pages(first_back: "b-3", ["s-1", "r-2", "s-2"]))
    }
  })
}

test "whatever fails, new backs that are sent again are fitted exactly once" {
  with_missed_back(() => {
    first = simulate(() => send("north", "FIT loan replace:4,5,6 BACKS r:2"))

    close("north")
    sign_in("north")
    second = send("north", "FIT loan replace:4,5,6 BACKS r:2")
    expect second == "ERR fitted" or (second == "OK 7 8" and first != "OK 7 8")
    expect_completed(stub_pages(first_back: "b-3", ["f-4", "r-2", "f-5"]))
  })
}

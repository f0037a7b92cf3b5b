// Fitting runs into the stack.
import tasks
import server/scenarios
import ./client { announce, fit, scan, send, send_piece, sheets_after, sign_in, with_packet }

with scenarios

test "a flipped stack and a duplex batch are fitted, and a rescan replaces one sheet" {
  with_packet("app:4 w2:1", () => {
    scan("f", "app:1 app:3")
    scan("b", "app:4 app:2")
    expect send("north", "FIT loan end FLIPPED f:2 b:2") == "OK 1 2"
    scan("d", "separator blank w2:1 blank")
    expect send("north", "FIT loan end DUPLEX d:4") == "OK 3 4"
    scan("r", "app:3 app:4")
    expect send("north", "FIT loan replace:2 DUPLEX r:2") == "OK 5"
    expect send("north", "FIT loan replace:4 NOTHING") == "OK"
    expect send("north", "SHEETS loan") == "OK 3\n1 app:1/app:2\n5 app:3/app:4\n3 separator/blank"
  })
}

test "a line can be answered with two runs, the second after the first" {
  with_packet("a:8", () => {
    expect fit("end", :duplex("d"), "a:1/a:2 a:3/a:6 a:7/a:8") == "OK 1 2 3"
    expect send("north", "RESCANS loan") == "OK 1\nreplace:2 stuck a:4-5"
    expect fit("replace:2", :duplex("r"), "a:3/a:4") == "OK 4"
    expect fit("after:4", :duplex("s"), "a:5/a:6") == "OK 5"
    expect sheets_after(0) == ["1 a:1/a:2", "4 a:3/a:4", "5 a:5/a:6", "3 a:7/a:8"]
    expect send("north", "RESCANS loan") == "OK 0"
  })
}

test "a run that was never sent is empty, and fitting nothing at the end adds nothing" {
  with_packet("a:2 b:1", () => {
    expect send("north", "RUN loan none") == "OK 0"
    expect send("north", "FIT loan end NOTHING") == "OK"
    expect send("north", "SHEETS loan") == "OK 0"
  })
}

test "a run is fitted only when all of its pages are whole, and a refused fit uses nothing up" {
  with_packet("app:4", () => {
    scan("f", "app:1")
    expect announce("north", "loan b 2", "app:2", "image") == "OK 0"
    expect send("north", "FIT loan end FLIPPED f:1 b:2") == "ERR count"
    expect send_piece("north", "loan b 2", 0, "image") == "OK 5"
    for runs in ["f:1 b:1", "f:1 b:2", "f:2 b:2", "f:1 none:1"] {
      expect send("north", "FIT loan end FLIPPED {runs}") == "ERR count"
    }

    expect announce("north", "loan b 1", "app:4", "image") == "OK 0"
    expect send("north", "FIT loan end FLIPPED f:1 b:2") == "ERR count"
    expect send_piece("north", "loan b 1", 0, "image") == "OK 5"
    expect send("north", "FIT loan end FLIPPED f:1 b:1") == "ERR count"
    expect send("north", "FIT loan end FLIPPED f:1 f:1") == "ERR fitted"
    expect send("north", "FIT loan end DUPLEX f:1") == "ERR odd"
    expect send("north", "FIT loan after:1 FLIPPED f:1 b:2") == "ERR stale"
    expect send("north", "FIT loan end FLIPPED f:1 b:2") == "OK 1 2"
    expect send("north", "SHEETS loan") == "OK 2\n1 app:1/app:2\n2 ?/app:4"
  })
}

test "a fitted run can't be changed, extended or fitted again" {
  with_packet("app:2", () => {
    scan("d", "app:1 app:2")
    expect send("north", "FIT loan end DUPLEX d:2") == "OK 1"
    expect send("north", "FIT loan end DUPLEX d:2") == "ERR fitted"
    expect announce("north", "loan d 2", "app:2", "another") == "ERR fitted"
    expect announce("north", "loan d 3", "app:3", "another") == "ERR fitted"
    expect send_piece("north", "loan d 2", 3, "more") == "ERR size"
  })
}

test "when two rescans of one sheet race, only one is fitted" {
  with_packet("app:2", () => {
    for run in ["d", "r0", "r1"] { scan(run, "app:1 app:2") }
    expect send("north", "FIT loan end DUPLEX d:2") == "OK 1"
    for i in 0..2 { sign_in("north", "desk-{i}") }
    replies = simulate(only: [], () => {
      tasks.map_index(2, i => send("desk-{i}", "FIT loan replace:1 DUPLEX r{i}:2"))
    })

    expect replies.sorted() == ["ERR stale", "OK 2"]
    expect send("north", "SHEETS loan") == "OK 1\n2 app:1/app:2"
  })
}

test "whatever fails, a fit that's sent again happens exactly once" {
  with_packet("app:2", () => {
    scan("d", "app:1 app:2")
    first = simulate(() => send("north", "FIT loan end DUPLEX d:2"))

    sign_in("north", "again")
    second = send("again", "FIT loan end DUPLEX d:2")
    expect second == "ERR fitted" or (second == "OK 1" and first != "OK 1")
    expect send("again", "SHEETS loan") == "OK 1\n1 app:1/app:2"
  })
}

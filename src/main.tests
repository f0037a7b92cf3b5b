// How the server starts, reads a request and opens a packet. The other tests that run the whole
// server are in scenes/, by topic.
import server/scenarios { checkpoint, close, power_loss, send_sigterm, start }
import ./scenes/client { expect_last_reply, fit, send, sign_in, with_packet, with_server }
import ./stacks

with scenarios

// ## Starting up

test "the server won't start with a token in two roles, or a branch name that it couldn't list" {
  with_server(() => {
    send_sigterm()
    since = checkpoint()
    start([
      each(
        "BRANCH_TOKENS=north:token-of-ann-0123456789",
        "BRANCH_TOKENS=North Side:token-of-north-0123456789",
      ),
    ])
    expect since.exit_codes() == [2]
  })
}

// ## Reading a request

test "a malformed line closes the connection, and the lines after it aren't run" {
  with_server(() => {
    for line in ["", "HELLO", "OPEN a", "OPEN a App:1", "OPEN a app:0", "OPEN a app:1 app:2"] {
      sign_in("north")
      expect_last_reply("north", "{line}\nOPEN loan app:1", "ERR syntax")
    }

    sign_in("north")
    expect send("north", "OPEN loan app:2") == "OK"
  })
}

fn one_page_forms(count: Size) -> Text { List.filled_by(count, at => "form-{at}:1").join(" ") }

test "a request may reach each limit, and is malformed just past it" {
  with_packet("a:2", () => {
    expect send("north", "PAGE loan r 4000 a:1000 33554432 0") == "OK 0"
    expect send("north", "OPEN most {one_page_forms(100)}") == "OK"
    expect send("north", "OPEN {"n".repeat(64)} a:2") == "OK"

    too_large: List<Text> = [
      "PAGE loan r 4001 a:1 1 0",
      "PAGE loan r 1 a:1001 1 0",
      "PAGE loan r 1 a:1 33554433 0",
      "PIECE loan r 4000 0 262145 0",
      "OPEN more {one_page_forms(101)}",
      "OPEN {"n".repeat(65)} a:2",
    ]
    for request in too_large {
      sign_in("north", "desk")
      expect_last_reply("desk", request, "ERR syntax")
    }
  })
}

test "a FIT with the longest place and the longest names is read to its end" {
  with_server(() => {
    sign_in("north")
    name = "n".repeat(64)
    expect send("north", "OPEN {name} app:1") == "OK"

    // A rescan of one side can renumber a whole packet's sides for each of its 20,000 uploads.
    sides = 2 * stacks.max_sheets
    place = stacks.Place.replace(List.filled_by(sides, at => 20_000 * sides - at))
    expect send("north", "FIT {name} {place.word()} FLIPPED {name}:4000 {name}:4000") == "ERR count"
  })
}

// ## Opening a packet

test "a packet can be opened again only with the same checklist, even after a power failure" {
  with_server(() => {
    sign_in("north")
    expect send("north", "OPEN loan app:4 w2:1") == "OK"

    power_loss()
    close("north")
    start([])
    sign_in("north")
    expect send("north", "OPEN loan app:4") == "ERR exists"
    expect send("north", "OPEN loan app:4 w2:1") == "OK"
  })
}

test "a packet's forms have to be in the same order to open it again, even once it's released" {
  with_packet("a:2", () => {
    expect send("north", "OPEN two a:2 b:1") == "OK"
    expect send("north", "OPEN two b:1 a:2") == "ERR exists"

    expect fit("end", :duplex("d"), "a:1/a:2") == "OK 1"
    expect send("north", "RELEASE loan") == "OK"
    expect send("north", "OPEN loan a:2") == "OK"
    expect send("north", "FIT loan replace:1 NOTHING") == "ERR released"
  })
}

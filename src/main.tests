// These tests run the real main on a simulated network, disk and clock.
import server/scenarios { close, power_loss, start, write_bytes }

with scenarios

fn with_server(scenario: fn()) {
  scenarios.run(
    main,
    settings: [
      "--listen",
      "127.0.0.1:8090",
      "BRANCH_TOKENS=north:token-of-north-0123456789,south:token-of-south-0123456789",
      "ANALYST_TOKENS=ann:token-of-ann-0123456789",
    ],
    scenario,
  )
}

// Sends a request on the named connection, which stays open. Returns the reply, which is empty if
// there wasn't one.
fn send(connection: Str, request: Str) -> Text {
  write_bytes(connection, "{request}\n", 10s).bytes().utf8_lossy().trim_end()
}

// Signs in on a connection that has the account's name, unless another is given.
fn sign_in(account: Str, connection: Str? = none) {
  expect send(connection else account, "LOGIN token-of-{account}-0123456789") == "OK"
}

fn expect_last_reply(connection: Str, request: Str, expected: Str) {
  reply = write_bytes(connection, "{request}\n", 10s)
  expect reply.bytes().utf8_lossy() == "{expected}\n"
  expect reply.is_closed()
  close(connection)
}

// ## Signing in and opening a packet

test "nothing is run for a caller who hasn't signed in" {
  with_server(() => {
    expect_last_reply("stranger", "OPEN loan app:1", "ERR denied")
    expect_last_reply("guesser", "LOGIN token-of-nobody\nOPEN loan app:1", "ERR denied")
  })
}

test "a packet can be opened again only with the same checklist, even after a power failure" {
  with_server(() => {
    sign_in("north")
    expect send("north", "OPEN loan app:4 w2:1") == "OK"

    power_loss()
    close("north")
    start([])
    sign_in("north")
    expect send("north", "OPEN loan app:4") == "ERR exists"
    expect send("north", "OPEN loan app:4 w2:1") == "OK"
  })
}

test "each branch has its own packets, and an analyst has none" {
  with_server(() => {
    for account in ["north", "south", "ann"] { sign_in(account) }
    expect send("north", "OPEN loan app:4") == "OK"
    expect send("south", "OPEN loan app:2") == "OK"
    expect_last_reply("ann", "OPEN loan app:4", "ERR denied")
  })
}

test "a malformed line closes the connection, and the lines after it aren't run" {
  with_server(() => {
    for line in ["", "HELLO", "OPEN a", "OPEN a App:1", "OPEN a app:0", "OPEN a app:1 app:2"] {
      sign_in("north")
      expect_last_reply("north", "{line}\nOPEN loan app:1", "ERR syntax")
    }

    sign_in("north")
    expect send("north", "OPEN loan app:2") == "OK"
  })
}

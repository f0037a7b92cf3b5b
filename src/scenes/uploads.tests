// Sending pages in pieces.
import tasks
import server/scenarios { close }
import ./client {
  announce, checksum, expect_completed, first_piece, last_piece, long_image, send, send_piece,
  sign_in, upload, with_packet,
}

with scenarios

test "a run that's cut off in the middle of a piece resumes after the last whole one" {
  with_packet("app:1", () => {
    expect announce("north", "loan f 1", "app:1", long_image) == "OK 0"
    expect send_piece("north", "loan f 1", 0, first_piece) == "OK 4096"
    expect send("north", "PIECE loan f 1 4096 8 {checksum(last_piece)}\nthe") == ""
    close("north")

    sign_in("north")
    expect send("north", "RUN loan f") == "OK 1\n1 app:1 4096 4104"
    expect announce("north", "loan f 1", "app:1", long_image) == "OK 4096"
    expect send_piece("north", "loan f 1", 4096, last_piece) == "OK 4104"
  })
}

test "a piece that's damaged, misplaced or the wrong size is refused, and the page carries on" {
  with_packet("app:1", () => {
    expect announce("north", "other f 1", "app:1", long_image) == "ERR missing"
    expect send_piece("north", "loan f 1", 0, first_piece) == "ERR missing"
    expect announce("north", "loan f 1", "app:1", long_image) == "OK 0"
    expect send_piece("north", "loan f 1", 0, "a".repeat(4095)) == "ERR size"
    expect send_piece("north", "loan f 1", 4096, last_piece) == "ERR offset"
    expect send_piece("north", "loan f 1", 0, first_piece) == "OK 4096"
    expect send_piece("north", "loan f 1", 0, first_piece) == "ERR offset"
    expect send("north", "PIECE loan f 1 4096 8 {checksum(last_piece)}\nthe End") == "ERR checksum"
    expect send_piece("north", "loan f 1", 4096, "{last_piece}!") == "ERR size"
    expect send_piece("north", "loan f 1", 4096, last_piece) == "OK 4104"
    expect send_piece("north", "loan f 1", 4104, "!") == "ERR size"
  })
}

test "pieces of two images never make up one page" {
  with_packet("app:1", () => {
    expect announce("north", "loan f 1", "app:1", long_image) == "OK 0"
    expect send_piece("north", "loan f 1", 0, "b".repeat(4096)) == "OK 4096"
    expect send_piece("north", "loan f 1", 4096, last_piece) == "ERR restart"
    expect send_piece("north", "loan f 1", 0, first_piece) == "OK 4096"

    expect announce("north", "loan f 1", "unlabeled", long_image) == "OK 4096"
    expect announce("north", "loan f 1", "blank", "another") == "OK 0"
    expect send_piece("north", "loan f 1", 0, "another") == "OK 7"
    expect send("north", "RUN loan f") == "OK 1\n1 blank 7 7"
  })
}

test "a corrected label keeps its page's image, and a checksum may be in capitals" {
  with_packet("a:2", () => {
    expect send("north", "PAGE loan d 1 a:7 4 F817A89F") == "OK 0"
    expect send("north", "PIECE loan d 1 0 4 F817A89F\none") == "OK 4"
    expect send("north", "PAGE loan d 1 a:1 4 f817a89f") == "OK 4"
    upload("d 2", "a:2", "two\n")
    expect send("north", "FIT loan end DUPLEX d:2") == "OK 1"
    expect_completed([("1 1 a a:1", "one\n"), ("1 2 a a:2", "two\n")])
  })
}

test "a piece that two connections send at once is counted once" {
  with_packet("app:1", () => {
    for i in 0..2 { sign_in("north", "scanner-{i}") }
    expect announce("north", "loan f 1", "app:1", long_image) == "OK 0"
    replies = simulate(only: [], () => {
      tasks.map_index(2, i => send_piece("scanner-{i}", "loan f 1", 0, first_piece))
    })

    expect replies.sorted() == ["ERR offset", "OK 4096"]
  })
}

test "whatever fails, a confirmed piece is kept" {
  with_packet("app:1", () => {
    expect announce("north", "loan f 1", "app:1", long_image) == "OK 0"
    reply = simulate(() => send_piece("north", "loan f 1", 0, first_piece))

    sign_in("north", "again")
    progress = announce("again", "loan f 1", "app:1", long_image)
    if progress != "OK 4096" {
      expect progress == "OK 0" and reply != "OK 4096"
      expect send_piece("again", "loan f 1", 0, first_piece) == "OK 4096"
    }

    expect send_piece("again", "loan f 1", 4096, last_piece) == "OK 4104"
  })
}

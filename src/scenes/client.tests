// What the scenes share. A scene is a test that runs the real main on a simulated network, disk and
// clock. Unless it says otherwise, the branch "north" works on the packet `loan`, and the analyst
// "ann" reads it. samples.tests has the notation for paper.
import crc
import server/scenarios { close, write_bytes }
import ../main
import ../protocol
import ../samples

// ## The server

pub fn with_server(scenario: fn()) {
  scenarios.run(
    main.main,
    settings: [
      "--listen",
      "127.0.0.1:8090",
      "BRANCH_TOKENS=north:token-of-north-0123456789,south:token-of-south-0123456789",
      "ANALYST_TOKENS=ann:token-of-ann-0123456789",
    ],
    scenario,
  )
}

// Starts the server, with the packet `loan` open and its branch signed in as "north".
pub fn with_packet(required: Str, scenario: fn()) {
  with_server(() => {
    sign_in("north")
    expect send("north", "OPEN loan {required}") == "OK"
    scenario()
  })
}

// ## Requests

// Sends a request, and any bytes that follow its line, on the named connection, which stays open.
// Returns the reply, which is empty if there wasn't one.
pub fn send(connection: Str, request: Str, bytes: Str = "") -> Text {
  write_bytes(connection, "{request}\n{bytes}", 10s).bytes().utf8_lossy().trim_end()
}

// Signs in on a connection that has the account's name, unless another is given.
pub fn sign_in(account: Str, connection: Str? = none) {
  expect send(connection else account, "LOGIN token-of-{account}-0123456789") == "OK"
}

pub fn expect_last_reply(connection: Str, request: Str, expected: Str) {
  reply = write_bytes(connection, "{request}\n", 10s)
  expect reply.bytes().utf8_lossy() == "{expected}\n"
  expect reply.is_closed()
  close(connection)
}

// ## Pages

// An image that takes two pieces.
pub const first_piece: Text = "a".repeat(4096)
pub const last_piece = "the end\n"
pub const long_image: Text = first_piece + last_piece

pub fn checksum(image: Str) -> Text { Int(crc.crc32(0, image)).hex(8) }

// These two take a page as "packet run position".
pub fn announce(connection: Str, page: Str, label: Str, image: Str) -> Text {
  send(connection, "PAGE {page} {label} {image.size} {checksum(image)}")
}

pub fn send_piece(connection: Str, page: Str, offset: Int, piece: Str) -> Text {
  send(connection, "PIECE {page} {offset} {piece.size} {checksum(piece)}", piece)
}

// Uploads a page to "run position", in the smallest pieces.
pub fn upload(place: Str, label: Str, image: Str) {
  expect announce("north", "loan {place}", label, image) == "OK 0"
  for offset in 0..image.size by 4096 {
    piece = image[offset..].first_bytes(4096)
    expect send_piece("north", "loan {place}", offset, piece) == "OK {offset + piece.size}"
  }
}

// Uploads a run. Unless its images are given, each is its run and position, such as "f-1".
pub fn scan(run: Str, labels: Str, images: [Text] = []) {
  for at, label in samples.in_full(labels).words().list() {
    upload("{run} {at + 1}", label, images.get(at) else "{run}-{at + 1}")
  }
}

// ## Sheets

// A kind of scan, with the names of its runs.
pub type Runs = duplex(Text) | flipped(fronts: Text, backs: Text)

// Scans the paper, fits it at the place and returns the reply. A missed side is given by its sheet,
// from 1. Any images are in the order of the paper, with each front and then its back.
pub fn fit(
  place: Str,
  runs: Runs,
  paper: Str,
  missed_front: Int? = none,
  missed_back: Int? = none,
  images: [Text] = [],
) -> Text {
  labels = samples.labels_of(paper)
  sides = List.filled_by(labels.size, at => at).filter(at => {
    (if at % 2 == 0 { missed_front } else { missed_back }) != at / 2 + 1
  })

  (kind, scanned): (Str, List<(Text, List<Int>)>) = match runs {
    :duplex(run) => ("DUPLEX", [(run, sides)])
    :flipped(fronts, backs) => {
      flipped = sides.filter(at => at % 2 == 1).reversed()
      ("FLIPPED", [(fronts, sides.filter(at => at % 2 == 0)), (backs, flipped)])
    }
  }

  var request = "FIT loan {place} {kind}"
  for (run, order) in scanned {
    scan(run, order.map(at => labels[at]).join(" "), order.filter_map(at => images.get(at)))
    request.add(" {run}:{order.size}")
  }

  send("north", request)
}

// The stack has just these sheets, numbered from 1.
pub fn expect_sheets(sheets: Str) {
  words = samples.in_full(sheets).words().list()
  expect send("north", "SHEETS loan")
    == protocol.listing(List.filled_by(words.size, at => "{at + 1} {words[at]}"))
}

// The lines of SHEETS, after that many sheets.
pub fn sheets_after(count: Size) -> List<Text> {
  send("north", "SHEETS loan").lines()[1 + count..].map(line => Text(line))
}

// On a new server, a duplex scan of the paper gets just this list.
pub fn expect_rescans(required: Str, paper: Str, lines: [Text]) {
  with_packet(required, () => {
    expect fit("end", :duplex("d"), paper).starts_with("OK")
    expect send("north", "RESCANS loan") == protocol.listing(lines)
  })
}

// ## Releases

// A page as its manifest line begins, such as "1 2 app app:2", and its image.
pub type Filed = (Text, Text)

// The first release has just these pages, and both MANIFEST and FETCH give each one's own image.
pub fn expect_release(pages: [Filed]) {
  expect send("ann", "MANIFEST 1")
    == protocol.listing(pages.map(((page, image)) => "{page} {image.size} {checksum(image)}"))
  for (page, image) in pages {
    numbers = page.words().list()[..2].join(" ")
    expect write_bytes("ann", "FETCH 1 {numbers}\n", 10s).bytes().utf8_lossy()
      == "OK {image.size} {checksum(image)}\n{image}"
  }
}

// Releases `loan`, which has nothing left to rescan, as just these pages.
pub fn expect_completed(pages: [Filed]) {
  expect send("north", "RESCANS loan") == "OK 0"
  expect send("north", "RELEASE loan") == "OK"
  sign_in("ann")
  expect_release(pages)
}

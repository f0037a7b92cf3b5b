// Releasing a packet, and what an analyst then gets.
import tasks
import server/scenarios { close, power_loss, start }
import ./client {
  announce, expect_completed, expect_release, Filed, first_piece, fit, last_piece, long_image, Runs,
  scan, send, send_piece, sign_in, upload, with_packet, with_server,
}
import ../samples { ScanKind }

with scenarios

// ## Releasing

test "a packet isn't released until its rescans are in, and can't change afterward" {
  with_packet("app:2", () => {
    expect send("north", "RELEASE loan") == "ERR incomplete"
    scan("f", "app:1 u")
    scan("b", "app:2")
    expect send("north", "FIT loan end FLIPPED f:2 b:1") == "OK 1 2"
    expect send("north", "RELEASE loan") == "ERR incomplete"

    scan("r", "u blank")
    expect send("north", "FIT loan replace:2 DUPLEX r:2") == "OK 3"
    for _ in 0..2 { expect send("north", "RELEASE loan") == "OK" }
    expect send("north", "FIT loan replace:3 NOTHING") == "ERR released"
    expect announce("north", "loan late 1", "app:1", "image") == "ERR released"
  })
}

test "a page that was under way at the release can't be finished afterward" {
  with_packet("app:2", () => {
    scan("d", "app:1 app:2")
    expect send("north", "FIT loan end DUPLEX d:2") == "OK 1"
    expect announce("north", "loan late 1", "unlabeled", "image") == "OK 0"
    expect send("north", "RELEASE loan") == "OK"

    expect send_piece("north", "loan late 1", 0, "image") == "ERR released"
    expect send("north", "RUN loan late") == "OK 1\n1 unlabeled 0 5"
  })
}

test "when a release races with taking a sheet out, only one of them happens" {
  with_packet("app:2", () => {
    scan("d", "app:1 app:2")
    expect send("north", "FIT loan end DUPLEX d:2") == "OK 1"
    sign_in("north", "desk")
    replies = simulate(
      only: [],
      () => tasks.all(
        () => send("north", "RELEASE loan"),
        () => send("desk", "FIT loan replace:1 NOTHING"),
      ),
    )
    expect replies is ("OK", "ERR released") | ("ERR incomplete", "OK")
  })
}

// ## Reading a release

test "after README.md's example, each page has its own image" {
  with_packet("app:3", () => {
    upload("fronts 1", "app:1", "one\n")
    upload("fronts 2", "app:3", "three\n")
    upload("backs 1", "app:2", "two\n")
    expect send("north", "FIT loan end FLIPPED fronts:2 backs:1") == "OK 1 2"
    upload("again 1", "app:3", "three\n")
    upload("again 2", "blank", "white\n")
    expect send("north", "FIT loan replace:2 DUPLEX again:2") == "OK 3"
    expect_completed([
      ("1 1 app app:1", "one\n"),
      ("1 2 app app:2", "two\n"),
      ("1 3 app app:3", "three\n"),
    ])
  })
}

test "an analyst gets a released packet's pages in order, byte for byte, after a power failure" {
  with_packet("app:2", () => {
    expect announce("north", "loan long 1", "app:1", long_image) == "OK 0"
    expect send_piece("north", "loan long 1", 0, first_piece) == "OK 4096"
    expect send_piece("north", "loan long 1", 4096, last_piece) == "OK 4104"
    scan("b", "app:2")
    scan("d", "u blank separator blank")
    expect send("north", "FIT loan end DUPLEX d:4") == "OK 1 2"
    expect send("north", "FIT loan end FLIPPED long:1 b:1") == "OK 3"
    expect send("north", "RELEASE loan") == "OK"

    power_loss()
    start([])
    sign_in("ann")
    expect send("ann", "RELEASES 0") == "OK 1\n1 north loan"
    expect send("ann", "RELEASES 1") == "OK 0"
    expect_release([
      ("1 1 app app:1", long_image),
      ("1 2 app app:2", "b-1"),
      ("2 1 * unlabeled", "d-1"),
    ])
    for page in ["1 0 1", "1 1 0", "1 1 3", "1 3 1", "2 1 1"] {
      expect send("ann", "FETCH {page}") == "ERR missing"
    }
  })
}

test "releases are listed a hundred at a time" {
  with_server(() => {
    sign_in("north")
    for number in 1..=101 {
      packet = "p{number}"
      expect send("north", "OPEN {packet} a:2") == "OK"
      for page in 1..=2 {
        expect announce("north", "{packet} d {page}", "a:{page}", "image") == "OK 0"
        expect send_piece("north", "{packet} d {page}", 0, "image") == "OK 5"
      }

      expect send("north", "FIT {packet} end DUPLEX d:2") == "OK 1"
      expect send("north", "RELEASE {packet}") == "OK"
    }

    sign_in("ann")
    first_hundred = List.filled_by(100, at => "\n{at + 1} north p{at + 1}").join("")
    expect send("ann", "RELEASES 0") == "OK 100{first_hundred}"
    expect send("ann", "RELEASES 100") == "OK 1\n101 north p101"
    expect send("ann", "RELEASES 101") == "OK 0"
  })
}

test "two statements with one form name are both released" {
  with_packet("a:2", () => {
    statement = "separator/blank s:1/s:2 s:3/s:4"
    expect fit("end", :duplex("d"), "a:1/a:2 {statement} {statement}") == "OK 1 2 3 4 5 6 7"
    expect_completed(
      [1, 2].map(page => ("1 {page} a a:{page}", "d-{page}"))
        + [1, 2, 3, 4].map(page => ("2 {page} s s:{page}", "d-{4 + page}"))
        + [1, 2, 3, 4].map(page => ("3 {page} s s:{page}", "d-{10 + page}"))
    )
  })
}

test "a cover names its document in the release, even after a restart" {
  with_packet("a:2", () => {
    stubs = "[stubs:2] u/blank u/u"
    expect fit("end", :duplex("d"), "[app:1] a:1/a:2 {stubs} separator/blank u/blank")
      == "OK 1 2 3 4 5 6 7"
    expect send("north", "RESCANS loan") == "OK 0"
    expect send("north", "SHEETS loan").starts_with("OK 7\n1 cover=app:1/cover=app:1\n")
    expect send("north", "RELEASE loan") == "OK"

    for _ in 0..2 {
      sign_in("ann")
      expect_release([
        ("1 1 a a:1", "d-3"),
        ("1 2 a a:2", "d-4"),
        ("2 1 *stubs unlabeled", "d-7"),
        ("2 2 *stubs unlabeled", "d-9"),
        ("2 3 *stubs unlabeled", "d-10"),
        ("3 1 * unlabeled", "d-13"),
      ])

      power_loss()
      close("ann")
      start([])
    }
  })
}

// ## Images from any run

type PieceCount = Int where 1 <= it <= 3
data Paper { kind: ScanKind, rescan: ScanKind?, pieces: PieceCount }
type Papers = List<Paper> where it.size <= 3

// Each piece of each image is different, though many have one size.
fn image_named(name: Str, pieces: PieceCount) -> Text {
  List.filled_by(pieces - 1, at => "{name} {at}".pad_end(4096)).join("") + name
}

fn ScanKind.runs(self, batch: Str) -> Runs {
  if self is :duplex { :duplex(batch) } else { :flipped("{batch}-f", "{batch}-b") }
}

// The required form is scanned last, and released first.
test "each FETCH gives the image that was last scanned for its page, whichever run that was" (
  application: Papers,
  statement: Papers,
  pay_stubs: Papers,
) {
  plain = Paper { kind: :flipped, rescan: none, pieces: 1 }
  with_packet("a:{2 * application.size + 2}", () => {
    var sheet_count = 0, expected = List<Filed>()
    for (document, form, drawn) in [
      (2, "*", pay_stubs),
      (3, "s", statement),
      (1, "a", application),
    ] {
      papers = drawn + [plain]
      labels = List.filled_by(2 * papers.size, at => if form == "*" {
        "unlabeled"
      } else {
        "{form}:{at + 1}"
      })

      sheets = labels.chunks(2).map(sides => sides.join("/"))
      var images = List.filled_by(
        labels.size,
        at => image_named("first {document} {at}", papers[at / 2].pieces),
      )

      var done = 0
      for batch in papers.chunks_by(paper => paper.kind) {
        runs = batch[0].kind.runs("d{document}-{done}")
        paper = sheets[done..][..batch.size].join(" ")
        expect fit("end", runs, paper, images: images[2 * done..]).starts_with("OK ")
        done += batch.size
      }

      first_number = sheet_count + 1
      sheet_count += papers.size
      for at, paper in papers {
        runs = paper.rescan?.runs("r{document}-{at}") else continue
        for side in 2 * at..2 * at + 2 {
          images[side] = image_named("again {document} {side}", paper.pieces)
        }

        place = "replace:{first_number + at}"
        expect fit(place, runs, sheets[at], images: images[2 * at..]).starts_with("OK ")
        sheet_count += 1
      }

      sheet_count += 1
      expect fit("end", :duplex("s{document}"), "separator/blank") == "OK {sheet_count}"
      for at, label in labels {
        expected.push(("{document} {at + 1} {form} {label}", images[at]))
      }
    }

    expect_completed(expected.sorted())
  })
}

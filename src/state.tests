// The tests of `State.rules` break each rule on purpose, which the commands never do.
import crc
import ./samples

const loan = PacketKey { branch: "north", name: "loan" }
const page: PageKey = (loan, "f", 1)

// Returns whether the rules allow this edit, starting from a released packet of one page.
fn is_allowed(make_edit: fn(edit State) fails Rejection) -> Bool {
  var before = State {}
  before.open_packet(loan, [forms.Requirement { form: "app", page_count: 1 }])
  checksum = crc.crc32(0, "image")
  before.announce_page(page, Header { label: :printed("app", 1), size: 5, checksum })
  _ = before.add_piece(page, PieceHeader { offset: 0, size: 5, checksum }, "image")
  _ = before.fit(loan, :end, [:single(before.finish_run(loan, "f", 1)[0])])
  before.release_packet(loan)

  var after = copy before, tx = saved_state.fake_tx("", Moment.epoch())
  make_edit(edit after)
  saved_state.run_rules(before, after, edit tx)
  tx.broken_rule is none
}

test "other packets can still be added" {
  expect is_allowed(state => {
    state.open_packet(PacketKey { ..loan, name: "other" }, state.packet(loan).required)
  })
}

test "a fitted page's image can't be changed" {
  expect not is_allowed(state => state.discard_pieces(page))
  expect not is_allowed(state => state.pieces.put(piece_key(page, 0), Piece { bytes: [1] }))
  expect not is_allowed(state => state.uploads.remove(page))
}

test "a released packet can't be changed" {
  expect not is_allowed(state => state.packets.remove(loan))
  expect not is_allowed(state => state.releases.put(1, Release { packet: loan, documents: [] }))
}

const second = PacketKey { ..loan, name: "second" }

// Saves a release of another packet, with one document that has these pages.
fn forge_release(edit state: State, labels: Str) {
  state.packets.insert(second, Packet {
    required: samples.checklist_of("app:2"),
    release_number: 2,
  })

  document = Document { form: "app", pages: samples.run_of("f", labels) }
  state.releases.insert(2, Release { packet: second, documents: [document] })
}

test "a release can be saved only if it's whole, and its packet is closed" {
  expect is_allowed(state => forge_release(edit state, "app:1 app:2"))
  for labels in ["app:1", "app:1 app:2 app:2"] {
    expect not is_allowed(state => forge_release(edit state, labels))
  }

  expect not is_allowed(state => state.releases.insert(2, state.release(1)))
}

test "an open packet's required forms can't be changed" {
  var before = State {}, tx = saved_state.fake_tx("", Moment.epoch())
  before.open_packet(loan, samples.checklist_of("app:2"))
  var after = copy before
  after.packets.put(loan, Packet { required: samples.checklist_of("app:1") })
  saved_state.run_rules(before, after, edit tx)
  expect tx.broken_rule is not none
}

test "a packet at its limit of uploads can still resume a page, but not start one" {
  var state = State {}
  state.open_packet(loan, [forms.Requirement { form: "app", page_count: 1 }])
  header = Header { label: :blank, size: 1, checksum: 0 }
  for count in 0..max_uploads_per_packet {
    state.announce_page((loan, Name("run-{count / 100}"), Position(count % 100 + 1)), header)
  }

  state.announce_page((loan, "run-0", 1), header)
  expect state.announce_page((loan, "another", 1), header) fails :full
}

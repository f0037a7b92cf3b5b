// What a branch can ask about a packet.
import ./protocol { listing, Query }
import ./rescans
import ./state { PacketKey, State }

// Returns the reply.
pub fn run(state: State, key: PacketKey, query: Query) -> Text {
  packet = state.packet(key)
  match query {
    :run(name) => listing(state.uploads_of(key, name).map(((position, upload)) => {
      "{position} {upload.header.label.word()} {upload.received} {upload.header.size}"
    }))
    :sheets => listing(packet.stack.sheets.map(sheet => "{sheet.number} {sheet.sides.word()}"))
    :rescans =>
      listing(rescans.needed(packet.required, packet.stack.sheets).map(rescan => rescan.line()))
  }
}

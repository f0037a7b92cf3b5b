// What a branch can do to a packet. Each command edits a draft of the State, which is discarded if
// the command is rejected.
import ./protocol { Command }
import ./state { PacketKey, PageKey, State }
import ./uploads { PieceHeader }

// Returns the reply.
pub fn run(edit state: State, key: PacketKey, command: Command) -> Text {
  match command {
    :open(required) => {
      state.open_packet(key, required)
      "OK"
    }
    :page(run, position, header) => {
      page: PageKey = (key, run, position)
      state.announce_page(page, header)
      "OK {state.upload(page).received}"
    }
  }
}

pub fn add_piece(edit state: State, page: PageKey, piece: PieceHeader, bytes: [u8]) -> Text {
  match state.add_piece(page, piece, bytes) {
    :kept => "OK {state.upload(page).received}"
    :restarted => "ERR restart"  // This isn't a Rejection, because the restart has to be saved.
  }
}

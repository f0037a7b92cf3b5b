// What a branch can do to a packet. Each command edits a draft of the State, which is discarded if
// the command is rejected.
import ./protocol { Command }
import ./state { PacketKey, State }

// Returns the reply.
pub fn run(edit state: State, key: PacketKey, command: Command) -> Text {
  match command {
    :open(required) => {
      state.open_packet(key, required)
      "OK"
    }
  }
}

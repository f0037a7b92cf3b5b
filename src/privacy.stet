// The rules that keep branches apart. They trust talk.stet to make each PacketKey from the branch
// that signed in.
part of state

import ./commands
import ./protocol { Command, Query }
import ./queries

// Every other packet is as it was, along with its pages and their images.
pub spec fn State.differs_only_in(self, before: State, key: PacketKey) -> Bool {
  (every other: PacketKey {
    other == key or identical(@packets.row(other), before.packets.row(other))
  })
    and (every page: PageKey {
      page.0 == key or identical(@uploads.row(page), before.uploads.row(page))
    })
    and every piece: PieceKey {
      piece.0 == key or identical(@pieces.row(piece), before.pieces.row(piece))
    }
}

// The requests about a packet as a whole. Those about pages walk a table, which a proof can't
// compare between two states, so scenes/access.tests covers them.
pub type PacketRequest = open(Checklist) | release | sheets | rescans

fn reply_to(edit state: State, key: PacketKey, request: PacketRequest) -> Text fails nothing {
  {
    match request {
      :open(required) => commands.run(edit state, key, :open(required))
      :release => commands.run(edit state, key, :release)
      :sheets => queries.run(state, key, :sheets)
      :rescans => queries.run(state, key, :rescans)
    }
  } catch reason {
    "ERR {reason.name}"
  }
}

// The reply, or the refusal, is the same in any two states that agree on the packet itself.
pub fn other_packets_change_no_reply(
  edit one: State,
  edit another: State,
  key: PacketKey,
  request: PacketRequest,
) -> Bool fails nothing {
  claim result

  if one.packets.get(key) != another.packets.get(key) { return true }
  reply_to(edit one, key, request) == reply_to(edit another, key, request)
}

// The stored data, and the rules that every change to it has to follow.
import server/saved_state
import server/store
import ./forms { Checklist }
import ./names { Name }
import ./rejection { Rejection }

// Each branch names its own packets.
pub data PacketKey { branch: Name, name: Name }
pub PacketKey is Ordered

pub data Packet { required: Checklist }

// Nothing is ever deleted from the archive, so its tables are on disk.
pub type State { packets: store.Table<PacketKey, Packet, store.OnDisk> = store.Table() }

pub State is store.Tables

pub const database = saved_state.Database<State>.new()

pub State is saved_state.Stored {
  // This runs after every change, and nothing is saved if a rule is broken.
  fn rules(_before: State, _after: State, edit _tx: saved_state.Tx) {}
}

// Opening a packet again with the same checklist does nothing, so a client can safely retry.
pub fn State.open_packet(edit self, key: PacketKey, required: Checklist) {
  match @packets.get(key) {
    some(packet) => if packet.required != required { fail Rejection.exists }
    none => @packets.insert(key, Packet { required })
  }
}

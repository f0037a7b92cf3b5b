// The stored data, and the rules that every change to it has to follow.
import server/saved_state
import server/store
import ./forms { Checklist }
import ./names { Name }
import ./pages { Position }
import ./rejection { Rejection }
import ./uploads { Header, PieceHeader, Progress, Upload }

const max_uploads_per_packet = 20_000

// Each branch names its own packets.
pub data PacketKey { branch: Name, name: Name }
pub PacketKey is Ordered

// A page's packet, its run and its position in that run.
pub type PageKey = (PacketKey, Name, Position)

// The same, and then the piece's offset.
type PieceKey = (PacketKey, Name, Position, Int)

fn piece_key(page: PageKey, offset: Int) -> PieceKey { (page.0, page.1, page.2, offset) }

pub data Packet { required: Checklist }

data Piece { bytes: List<u8> }

// Nothing is ever deleted from the archive, so its tables are on disk.
pub type State {
  packets: store.Table<PacketKey, Packet, store.OnDisk> = store.Table(),
  uploads: store.Table<PageKey, Upload, store.OnDisk> = store.Table(),
  pieces: store.Table<PieceKey, Piece, store.OnDisk> = store.Table(),
}

pub State is store.Tables

pub const database = saved_state.Database<State>.new()

pub State is saved_state.Stored {
  // This runs after every change, and nothing is saved if a rule is broken.
  fn rules(_before: State, _after: State, edit _tx: saved_state.Tx) {}
}

// ## Packets

pub fn State.packet(self, key: PacketKey) -> Packet {
  @packets.get(key) else fail Rejection.missing
}

// Opening a packet again with the same checklist does nothing, so a client can safely retry.
pub fn State.open_packet(edit self, key: PacketKey, required: Checklist) {
  match @packets.get(key) {
    some(packet) => if packet.required != required { fail Rejection.exists }
    none => @packets.insert(key, Packet { required })
  }
}

// ## Pages

pub fn State.upload(self, key: PageKey) -> Upload { @uploads.get(key) else fail Rejection.missing }

pub fn State.uploads_of(self, packet: PacketKey, run: Name) -> List<(Position, Upload)> {
  @uploads.all().under((packet, run)).map(row => (row.key().2, row.value()))
}

// Starts or resumes a page.
pub fn State.announce_page(edit self, key: PageKey, header: Header) {
  (packet, _, _) = key
  _ = @packet(packet)
  if not @uploads.has(key) {
    if @uploads.count_under(packet) >= max_uploads_per_packet { fail Rejection.full }
    return @uploads.insert(key, Upload(header))
  }

  var upload = @upload(key)
  if upload.announce(header) is :restarted { @discard_pieces(key) }
  @uploads.put(key, upload)
}

pub fn State.add_piece(edit self, key: PageKey, piece: PieceHeader, bytes: [u8]) -> Progress {
  var upload = @upload(key)
  progress = upload.add(piece, bytes)
  match progress {
    :kept => @pieces.insert(piece_key(key, piece.offset), Piece { bytes })
    :restarted => @discard_pieces(key)
  }

  @uploads.put(key, upload)
  progress
}

fn State.discard_pieces(edit self, page: PageKey) {
  for key in @pieces.all().under(page).keys() { @pieces.remove(key) }
}

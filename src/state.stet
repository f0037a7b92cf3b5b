// The stored data, and the rules that every change to it has to follow.
part privacy

import server/saved_state
import server/store
import ./documents { Document }
import ./forms { Checklist }
import ./names { Name }
import ./pages { Page, Position, Sides }
import ./rejection { Rejection }
import ./rescans
import ./stacks { Place, Stack }
import ./uploads { Header, PieceHeader, Progress, Upload }
import ./wholeness

const max_uploads_per_packet = 20_000

// Each branch names its own packets.
pub data PacketKey { branch: Name, name: Name }
pub PacketKey is Ordered

// A page's packet, its run and its position in that run.
pub type PageKey = (PacketKey, Name, Position)

// The same, and then the piece's offset.
type PieceKey = (PacketKey, Name, Position, Int)

fn piece_key(page: PageKey, offset: Int) -> PieceKey { (page.0, page.1, page.2, offset) }

pub data Packet { required: Checklist, stack: Stack = Stack.new(), release_number: Int? = none }

pub data Release { packet: PacketKey, documents: List<Document> }

data Piece { bytes: List<u8> }

// Nothing is ever deleted from the archive, so its tables are on disk.
pub type State {
  packets: store.Table<PacketKey, Packet, store.OnDisk> = store.Table(),
  uploads: store.Table<PageKey, Upload, store.OnDisk> = store.Table(),
  pieces: store.Table<PieceKey, Piece, store.OnDisk> = store.Table(),
  releases: store.Table<Int, Release, store.OnDisk> = store.Table(),  // Numbered from 1.
}

pub State is store.Tables

pub const database = saved_state.Database<State>.new()

pub State is saved_state.Stored {
  // This runs after every change, and nothing is saved if a rule is broken.
  fn rules(before: State, after: State, edit tx: saved_state.Tx) {
    pages_are_fixed = after.uploads.all_old_rows(before.uploads, upload => not upload.is_fitted)
      and after.pieces.all_changes(before.pieces, ((packet, run, position, _), _, _) => {
        not (before.uploads.get((packet, run, position))?.is_fitted else false)
      })

    tx.guard_rule("a page that has been fitted never changes", pages_are_fixed)

    releases_are_fixed = after.releases.all_old_rows(before.releases, _ => false)
      and after.packets.all_old_rows(before.packets, packet => packet.release_number is none)
    kept_releases_are_fixed = tx.keeps_rule("a released packet never changes", releases_are_fixed)
    proved require kept_releases_are_fixed

    checklists_are_fixed = after.packets.all_changes(before.packets, (_, was, now) => {
      was is none or was?.required == now?.required
    })

    kept_checklists_are_fixed =
      tx.keeps_rule("a packet's required forms never change", checklists_are_fixed)
    proved require kept_checklists_are_fixed

    releases_are_whole = after.releases.all_changes(before.releases, (number, _, now) => {
      now is some(release)
        and after.packets.get(release.packet) is some(packet)
        and packet.release_number == number
        and documents.has_every_page_once(packet.required, release.documents)
    })

    kept_releases_are_whole =
      tx.keeps_rule("a release has each required page exactly once", releases_are_whole)
    proved require kept_releases_are_whole
  }
}

// ## Packets

pub fn State.packet(self, key: PacketKey) -> Packet {
  @packets.get(key) else fail Rejection.missing
}

pub spec fn State.is_released(self, key: PacketKey) -> Bool {
  @packets.row(key) is some(packet) and packet.release_number is not none
}

pub fn State.unreleased_packet(self, key: PacketKey) -> Packet {
  packet = @packet(key)
  if packet.release_number is not none { fail Rejection.released }
  packet
}

// Opening a packet again with the same checklist does nothing, so a client can safely retry.
pub fn State.open_packet(edit self, key: PacketKey, required: Checklist) {
  match @packets.get(key) {
    some(packet) => if packet.required != required { fail Rejection.exists }
    none => @packets.insert(key, Packet { required })
  }
}

// Returns the numbers of the new sheets.
pub fn State.fit(edit self, key: PacketKey, place: Place, scanned: [Sides]) -> List<Int> {
  var packet = @unreleased_packet(key)
  numbers = packet.stack.fit(place, scanned)
  @packets.put(key, packet)
  numbers
}

// ## Releases

pub fn State.release(self, number: Int) -> Release {
  @releases.get(number) else fail Rejection.missing
}

pub fn State.releases_after(self, number: Int, limit: Size) -> List<(Int, PacketKey)> {
  @releases.all().after(number).limit(limit).map(row => (row.key(), row.value().packet))
}

// Releasing a packet again does nothing, so a client can safely retry. The release's number counts
// every branch's releases, so it's only for analysts to know.
pub fn State.release_packet(edit self, key: PacketKey) {
  // **An empty rescan list is all that it takes.**
  claim if (old @packets).row(key) is some(packet) and packet.release_number is none {
    succeeds == rescans.needed(packet.required, packet.stack.sheets).is_empty()
  }

  claim if succeeds {
    @packets.row(key) is some(packet) and packet.release_number is not none
  }

  // In a released packet, each cover has its count of sheets, its own name, and at most one form.
  claim if succeeds and (old @packets).row(key) is some(packet) and packet.release_number is none {
    wholeness.has_right_covers(packet.stack.sheets)
  }

  // What's saved is what was assembled from this packet's own sheets.
  claim if succeeds and (old @packets).row(key) is some(packet) and packet.release_number is none {
    @packets.row(key)?.release_number is some(number)
      and @releases.row(number) is some(release)
      and release.packet == key
      and release.documents == documents.assemble(packet.required, packet.stack.sheets)
  }

  packet = @packet(key)
  if packet.release_number is not none { return }
  if not rescans.needed(packet.required, packet.stack.sheets).is_empty() {
    fail Rejection.incomplete
  }

  number = @releases.size() + 1
  proof wholeness.checklist_is_distinct(packet.required)
  assembled = documents.assemble(packet.required, packet.stack.sheets)
  @releases.insert(number, Release { packet: key, documents: assembled })
  @packets.put(key, Packet { ..packet, release_number: number })
}

// ## Pages

pub fn State.upload(self, key: PageKey) -> Upload { @uploads.get(key) else fail Rejection.missing }

pub fn State.uploads_of(self, packet: PacketKey, run: Name) -> List<(Position, Upload)> {
  @uploads.all().under((packet, run)).map(row => (row.key().2, row.value()))
}

// Starts or resumes a page.
pub fn State.announce_page(edit self, key: PageKey, header: Header) {
  (packet, run, _) = key
  _ = @unreleased_packet(packet)
  if @uploads.get((packet, run, 1)) is some(first) and first.is_fitted { fail Rejection.fitted }
  if not @uploads.has(key) {
    if @uploads.count_under(packet) >= max_uploads_per_packet { fail Rejection.full }
    return @uploads.insert(key, Upload(header))
  }

  var upload = @upload(key)
  if upload.announce(header) is :restarted { @discard_pieces(key) }
  @uploads.put(key, upload)
}

pub fn State.add_piece(edit self, key: PageKey, piece: PieceHeader, bytes: [u8]) -> Progress {
  _ = @unreleased_packet(key.0)
  var upload = @upload(key)
  progress = upload.add(piece, bytes)
  match progress {
    :kept => @pieces.insert(piece_key(key, piece.offset), Piece { bytes })
    :restarted => @discard_pieces(key)
  }

  @uploads.put(key, upload)
  progress
}

// Closes a run and returns its pages. The scanner's own count is what shows that the run's last
// pages weren't lost.
pub fn State.finish_run(edit self, packet: PacketKey, run: Name, count: Position) -> List<Page> {
  claim @differs_only_in(old self, packet)

  found = @uploads_of(packet, run)
  if found.size != count or found[count - 1].0 != count { fail Rejection.count }

  var finished = List<Page>()
  for (position, upload) in found {
    var fitted = upload
    fitted.mark_fitted()
    @uploads.put((packet, run, position), fitted)
    finished.push(Page { run, position, label: upload.header.label })
  }

  finished
}

// The offset has to be where one of the page's pieces starts.
pub fn State.piece_at(self, page: PageKey, offset: Int) -> List<u8> {
  @pieces.get(piece_key(page, offset))?.bytes else panic("a page's pieces leave no gaps")
}

fn State.discard_pieces(edit self, page: PageKey) {
  claim @differs_only_in(old self, page.0)

  for key in @pieces.all().under(page).keys() {
    invariant @differs_only_in(old self, page.0)

    @pieces.remove(key)
  }
}

// One page's image, as it arrives in checked pieces.
import crc
import server/store
import ./pages { Label }
import ./rejection { Rejection }

pub const max_piece_size = 256 << 10

// Only a page's last piece may be smaller, which limits how many rows one page takes.
pub const min_piece_size = 4 << 10

pub type PageSize = Int where 1 <= it <= 32 << 20
pub type PieceSize = Int where 1 <= it <= max_piece_size

// What the scanner announces before it sends a page. The checksum is the whole image's CRC-32.
pub data Header { label: Label, size: PageSize, checksum: u32 }

// The size and the checksum, as the protocol writes them.
pub fn Header.image_words(self) -> Text { "{@size} {Int(@checksum).hex(8)}" }

pub data PieceHeader { offset: Size, size: PieceSize, checksum: u32 }

pub type Upload {
  pub readonly header: Header,
  pub readonly received: Size = 0,
  received_checksum: u32 = 0,
  pub readonly is_fitted: Bool = false,  // The page has gone into the stack, and is now fixed.
}
  claim @received <= @header.size
  // A complete page has the checksum that was announced for it.
  claim if @received == @header.size { @received_checksum == @header.checksum }

pub Upload is store.Row

pub fn Upload.new(header: Header) -> Upload { Upload { header } }

pub fn Upload.is_complete(self) -> Bool { @received == @header.size }

pub fn Upload.mark_fitted(edit self) {
  if @is_fitted { fail Rejection.fitted }
  if not @is_complete() { fail Rejection.count }
  @is_fitted = true
}

// What happens to the pieces that had already arrived.
pub type Progress = kept | restarted

// Announces the page again. The same image carries on from where it stopped, even with a corrected
// label, and another image starts from nothing.
pub fn Upload.announce(edit self, header: Header) -> Progress {
  if header.size == @header.size and header.checksum == @header.checksum {
    @header = header
    return :kept
  }

  self = Upload(header)
  :restarted
}

// Counts the next piece. If it's the last, and the whole image then has the wrong checksum, there's
// no telling which piece is at fault, so the page starts again.
pub fn Upload.add(edit self, piece: PieceHeader, bytes: [u8]) -> Progress {
  claim if succeeds {
    crc.crc32(0, bytes) == piece.checksum and piece.offset == old @received
  }

  // Any such piece is accepted if it's a fair size, and a refused one changes nothing.
  spec left = old @header.size - old @received
  claim if crc.crc32(0, bytes) == piece.checksum
      and piece.offset == old @received
      and min(min_piece_size, left) <= bytes.size <= left {
    succeeds
  }

  claim if fails { identical(self, old self) }

  claim if succeeds {
    @received == if result is :kept { old @received + bytes.size } else { 0 }
  }

  if crc.crc32(0, bytes) != piece.checksum { fail Rejection.checksum }
  if piece.offset != @received { fail Rejection.offset }
  remaining = @header.size - @received
  if not (min(min_piece_size, remaining) <= bytes.size <= remaining) { fail Rejection.size }

  checksum = crc.crc32(@received_checksum, bytes)
  if bytes.size == remaining and checksum != @header.checksum {
    self = Upload(@header)
    return :restarted
  }

  @received += bytes.size
  @received_checksum = checksum
  :kept
}

// Parses a line into a request, and writes listings. README.md lists the commands.
import ./forms { Checklist, PageNumber, Requirement }
import ./names { Name }
import ./pages { Cover, Label, Position, SheetCount, Side }
import ./rejection { Rejection }
import ./stacks { Place }
import ./uploads { Header, PageSize, PieceHeader, PieceSize }

// The requests that name a packet are a branch's, and the others are an analyst's.
pub type Request =
  | command(packet: Name, command: Command)
  | piece(packet: Name, run: Name, position: Position, piece: PieceHeader)  // Its bytes follow.
  | query(packet: Name, query: Query)
  | lookup(Lookup)
  | fetch(release: Int, document: Size, page: Size)

pub type Command =
  | open(Checklist)
  | page(run: Name, position: Position, header: Header)
  | fit(place: Place, scan: Scan)
  | release

pub data CountedRun { name: Name, page_count: Position }

// The runs that new sheets come from. With `nothing`, sheets are only taken out.
pub type Scan =
  | nothing
  | duplex(CountedRun)
  | flipped(fronts: CountedRun, backs: CountedRun)
  | one_side(side: Side, run: CountedRun)  // The other is kept from the sheets that it replaces.

pub type Query = run(Name) | sheets | rescans

pub type Lookup = releases(after: Int) | manifest(release: Int)

pub fn parse(line: [u8]) -> Request {
  text = line.utf8() else fail Rejection.syntax
  words = text.words().list()
  match words[..] {
    ["RELEASES", after] => :lookup(:releases(parse_number(after)))
    ["MANIFEST", release] => :lookup(:manifest(parse_number(release)))
    ["FETCH", release, document, page] =>
      :fetch(parse_number(release), parse_size(document), parse_size(page))
    [verb, packet, ..] => parse_branch_request(verb, parse_name(packet), words[2..])
    else => fail Rejection.syntax
  }
}

fn parse_branch_request(verb: Str, packet: Name, arguments: [Str]) -> Request {
  match (verb, arguments) {
    ("OPEN", required) => :command(packet, :open(parse_checklist(required)))
    ("PAGE", [run, position, label, size, checksum]) => {
      header = Header {
        label: parse_label(label),
        size: PageSize.of(parse_number(size)) else fail Rejection.syntax,
        checksum: parse_checksum(checksum),
      }

      :command(packet, :page(parse_name(run), parse_position(position), header))
    }
    ("PIECE", [run, position, offset, size, checksum]) => {
      piece = PieceHeader {
        offset: parse_size(offset),
        size: PieceSize.of(parse_number(size)) else fail Rejection.syntax,
        checksum: parse_checksum(checksum),
      }

      :piece(packet, parse_name(run), parse_position(position), piece)
    }
    ("FIT", [place, ..]) => :command(packet, parse_fit(parse_place(place), arguments[1..]))
    ("RELEASE", []) => :command(packet, :release)
    ("SHEETS", []) => :query(packet, :sheets)
    ("RESCANS", []) => :query(packet, :rescans)
    ("RUN", [run]) => :query(packet, :run(parse_name(run)))
    else => fail Rejection.syntax
  }
}

// Returns the token in a connection's first line.
pub fn parse_login(line: [u8]) -> Str? { (try line.utf8()).strip_prefix("LOGIN ") }

// A reply of several lines, which begins with their count.
pub fn listing(lines: [Text]) -> Text {
  var reply = "OK {lines.size}"
  for line in lines { reply.add("\n{line}") }
  reply
}

pub fn parse_checklist(words: [Str]) -> Checklist {
  required = words.map(word => {
    (form, page_count) = parse_form_and_number(word)
    Requirement { form, page_count }
  })

  Checklist.of(required) else fail Rejection.syntax
}

fn parse_place(word: Str) -> Place {
  match word.cut(':') {
    ("end", none) => :end
    ("before", some(number)) => :before(parse_number(number))
    ("after", some(number)) => :after(parse_number(number))
    ("replace", some(numbers)) => :replace(numbers.split(',').list().map(n => parse_number(n)))
    else => fail Rejection.syntax
  }
}

fn parse_fit(place: Place, words: [Str]) -> Command {
  scan: Scan = match words {
    ["NOTHING"] => :nothing
    ["DUPLEX", run] => :duplex(parse_counted_run(run))
    ["FLIPPED", fronts, backs] => :flipped(parse_counted_run(fronts), parse_counted_run(backs))
    ["BACKS", run] if place is :replace(_) => :one_side(:back, parse_counted_run(run))
    ["FRONTS", run] if place is :replace(_) => :one_side(:front, parse_counted_run(run))
    else => fail Rejection.syntax
  }

  :fit(place, scan)
}

fn parse_counted_run(word: Str) -> CountedRun {
  (name, some(count)) = word.cut(':') else fail Rejection.syntax
  CountedRun { name: parse_name(name), page_count: parse_position(count) }
}

pub fn parse_label(word: Str) -> Label {
  if word.strip_prefix("cover=") is some(cover) { return :cover(parse_cover(cover)) }
  match word {
    "unlabeled" => :unlabeled
    "blank" => :blank
    "separator" => :separator
    else => {
      (form, number) = parse_form_and_number(word)
      :printed(form, number)
    }
  }
}

fn parse_cover(word: Str) -> Cover {
  (name, some(digits)) = word.cut(':') else fail Rejection.syntax
  count = SheetCount.of(parse_number(digits)) else fail Rejection.syntax
  Cover { name: parse_name(name), count }
}

fn parse_checksum(word: Str) -> u32 {
  u32.of(word.parse_digits(16) else fail Rejection.syntax) else fail Rejection.syntax
}

fn parse_position(word: Str) -> Position {
  Position.of(parse_number(word)) else fail Rejection.syntax
}

fn parse_form_and_number(word: Str) -> (Name, PageNumber) {
  (form, some(digits)) = word.cut(':') else fail Rejection.syntax
  (parse_name(form), PageNumber.of(parse_number(digits)) else fail Rejection.syntax)
}

fn parse_size(word: Str) -> Size { Size.of(parse_number(word)) else fail Rejection.syntax }
fn parse_name(word: Str) -> Name { Name.of(word) else fail Rejection.syntax }
fn parse_number(word: Str) -> Int { word.parse_digits(10) else fail Rejection.syntax }

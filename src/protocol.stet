// Parses a line into a request. README.md lists the commands.
import ./forms { Checklist, PageNumber, Requirement }
import ./names { Name }
import ./pages { Label, Position }
import ./rejection { Rejection }
import ./stacks { Place }
import ./uploads { Header, PageSize, PieceHeader, PieceSize }

// Every request of a branch is about one of its own packets.
pub type Request =
  | command(packet: Name, command: Command)
  | piece(packet: Name, run: Name, position: Position, piece: PieceHeader)  // Its bytes follow.
  | query(packet: Name, query: Query)

pub type Command =
  | open(Checklist)
  | page(run: Name, position: Position, header: Header)
  | fit(place: Place, scan: Scan)
  | release

pub data CountedRun { name: Name, page_count: Position }

// The runs that new sheets come from. With `nothing`, sheets are only taken out.
pub type Scan = nothing | duplex(CountedRun) | flipped(fronts: CountedRun, backs: CountedRun)

pub type Query = run(Name) | sheets | rescans

pub fn parse(line: [u8]) -> Request {
  text = line.utf8() else fail Rejection.syntax
  words = text.words().list()
  [verb, packet, ..] = words[..] else fail Rejection.syntax
  match (verb, words[2..]) {
    ("OPEN", required) => :command(parse_name(packet), :open(parse_checklist(required)))
    ("PAGE", [run, position, label, size, checksum]) => {
      header = Header {
        label: parse_label(label),
        size: PageSize.of(parse_number(size)) else fail Rejection.syntax,
        checksum: parse_checksum(checksum),
      }

      :command(parse_name(packet), :page(parse_name(run), parse_position(position), header))
    }
    ("PIECE", [run, position, offset, size, checksum]) => {
      piece = PieceHeader {
        offset: Size.of(parse_number(offset)) else fail Rejection.syntax,
        size: PieceSize.of(parse_number(size)) else fail Rejection.syntax,
        checksum: parse_checksum(checksum),
      }

      :piece(parse_name(packet), parse_name(run), parse_position(position), piece)
    }
    ("FIT", [place, ..]) =>
      :command(parse_name(packet), :fit(parse_place(place), parse_scan(words[3..])))
    ("RELEASE", []) => :command(parse_name(packet), :release)
    ("SHEETS", []) => :query(parse_name(packet), :sheets)
    ("RESCANS", []) => :query(parse_name(packet), :rescans)
    ("RUN", [run]) => :query(parse_name(packet), :run(parse_name(run)))
    else => fail Rejection.syntax
  }
}

// Returns the token in a connection's first line.
pub fn parse_login(line: [u8]) -> Str? { (try line.utf8()).strip_prefix("LOGIN ") }

pub fn parse_checklist(words: [Str]) -> Checklist {
  required = words.map(word => {
    (form, page_count) = parse_form_and_number(word)
    Requirement { form, page_count }
  })

  Checklist.of(required) else fail Rejection.syntax
}

fn parse_place(word: Str) -> Place {
  match word.cut(':') {
    ("end", none) => :end
    ("before", some(number)) => :before(parse_number(number))
    ("after", some(number)) => :after(parse_number(number))
    ("replace", some(numbers)) => :replace(numbers.split(',').list().map(n => parse_number(n)))
    else => fail Rejection.syntax
  }
}

fn parse_scan(words: [Str]) -> Scan {
  match words {
    ["NOTHING"] => :nothing
    ["DUPLEX", run] => :duplex(parse_counted_run(run))
    ["FLIPPED", fronts, backs] => :flipped(parse_counted_run(fronts), parse_counted_run(backs))
    else => fail Rejection.syntax
  }
}

fn parse_counted_run(word: Str) -> CountedRun {
  (name, some(count)) = word.cut(':') else fail Rejection.syntax
  CountedRun { name: parse_name(name), page_count: parse_position(count) }
}

pub fn parse_label(word: Str) -> Label {
  match word {
    "unlabeled" => :unlabeled
    "blank" => :blank
    "separator" => :separator
    else => {
      (form, number) = parse_form_and_number(word)
      :printed(form, number)
    }
  }
}

fn parse_checksum(word: Str) -> u32 {
  u32.of(word.parse_digits(16) else fail Rejection.syntax) else fail Rejection.syntax
}

fn parse_position(word: Str) -> Position {
  Position.of(parse_number(word)) else fail Rejection.syntax
}

fn parse_form_and_number(word: Str) -> (Name, PageNumber) {
  (form, some(digits)) = word.cut(':') else fail Rejection.syntax
  (parse_name(form), PageNumber.of(parse_number(digits)) else fail Rejection.syntax)
}

fn parse_name(word: Str) -> Name { Name.of(word) else fail Rejection.syntax }
fn parse_number(word: Str) -> Int { word.parse_digits(10) else fail Rejection.syntax }

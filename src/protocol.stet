// Parses a line into a request. README.md lists the commands.
import ./forms { Checklist, PageNumber, Requirement }
import ./names { Name }
import ./rejection { Rejection }

// Every request of a branch is about one of its own packets.
pub type Request = command(packet: Name, command: Command)

pub type Command = open(Checklist)

pub fn parse(line: [u8]) -> Request {
  text = line.utf8() else fail Rejection.syntax
  words = text.words().list()
  [verb, packet, ..] = words[..] else fail Rejection.syntax
  match (verb, words[2..]) {
    ("OPEN", required) => :command(parse_name(packet), :open(parse_checklist(required)))
    else => fail Rejection.syntax
  }
}

// Returns the token in a connection's first line.
pub fn parse_login(line: [u8]) -> Str? { (try line.utf8()).strip_prefix("LOGIN ") }

fn parse_checklist(words: [Str]) -> Checklist {
  required = words.map(word => {
    (form, page_count) = parse_form_and_number(word)
    Requirement { form, page_count }
  })

  Checklist.of(required) else fail Rejection.syntax
}

fn parse_form_and_number(word: Str) -> (Name, PageNumber) {
  (form, some(digits)) = word.cut(':') else fail Rejection.syntax
  (parse_name(form), PageNumber.of(parse_number(digits)) else fail Rejection.syntax)
}

fn parse_name(word: Str) -> Name { Name.of(word) else fail Rejection.syntax }
fn parse_number(word: Str) -> Int { word.parse_digits(10) else fail Rejection.syntax }

// Parses a line into a request. README.md describes the commands.
import ./rejection { Rejection }
import ./stars { Name }

pub type Request = star(id: Name)

table Verb | arguments: Str {
  star     | "STAR_ID"
}

pub fn parse(line: Str) -> Request {
  words = line.words().list()
  verb = Verb.from_name((words.first() else "").lower_ascii())
    else fail Rejection(:unknown, "there's no such command")
  match (verb, words[1..]) {
    (:star, [id]) => :star(parse_name(id))
    else => fail Rejection(:bad, "usage: {verb.usage()}")
  }
}

fn Verb.usage(self) -> Text { "{@name.upper_ascii()} {@arguments}".trim_end() }

fn parse_name(word: Str) -> Name {
  Name.of(word) else fail Rejection(:bad, "a name has 1 to 64 ASCII characters")
}

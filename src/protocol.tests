// For the tests that have to try every command.
pub fn command_names() -> List<Text> { Verb.all.map(verb => verb.name.upper_ascii()) }

test "an argument that's malformed or out of range is refused" {
  line = each(
    "CONE 1 2",
    "CONE -1 0 1",
    "CONE 0 -90.001 1",
    "CONE 0 0 -1",
    "CONE 0 0 648001",
    "CONE 1e300 0 1",
    "CONE 0 NaN 1",
    "CONE 0 0 inf",
    "UPLOAD a 2027-02-30T00:00:00Z",
    "UPLOAD é 2027-01-06T22:15:00Z",
    "CHANGED a 0",
    "FETCH 1 0",
    "FETCH 1 10001",
    "CLOSE 99999999999999999999",
  )
  expect parse(line) fails Rejection { code: :bad, .. }
}

type Word = number(F64) | whole(Int) | other(Text)

test "no request makes the parser panic" (verb: Verb, words: List<Word>) {
  arguments = words.map(word => match word {
    :number(number) => "{number}"
    :whole(number) => "{number}"
    :other(text) => text
  })

  _ = parse("{verb.name} {arguments.join(" ")}") catch _ { return }
}

test "a time is kept in UTC, to the millisecond" {
  expect parse_time("2027-01-06T23:15:00.1239+01:00") == parse_time("2027-01-06T22:15:00.123Z")
}

import random
import ./sheet { Mistake }
import ./tests/helpers/samples { open_quote }

const today = 9  // 1970-01-10

test "a move has a date, a dog and two places" {
  log = "date,dog,from,to\n1970-01-02,Rex,Outside,A\n1970-01-10 00:01,Bo,,UNKNOWN\n"
  expect read_moves(log, today) == [
    Move { line: 2, when: When { day: 1 }, dog: Name("Rex"), from: :outside, to: :pen(Name("A")) },
    Move {
      line: 3,
      when: When { day: 9, second: 777_660 },
      dog: Name("Bo"),
      from: :unknown,
      to: :unknown,
    },
  ]
}

test "capitals don't make a different dog or pen" {
  expect Name("ZOË").key == Name("zoë").key
  expect read_place("Run 1").is_same(read_place("RUN 1"))
  expect not read_place("Run 1").is_same(read_place("Run 2"))
}

const marks = `!"#$%&'()*+,-./:;<=>?@[\]^_{|}~ ` + "`“”„\u{2033}\u{3003}–—…¿？·×→✓🐕\u{301}\u{fffd}"
const letters_and_digits = "aZ07éßБλאع犬あ한ก٣७３②Ⅳ"

test "a place is a pen just if it has a letter or a digit, of any script" (seed: u64) {
  var rng = random.new(seed)
  (chars, letter) = (marks.char_list(), each(letters_and_digits.char_list()))
  for mark in chars {
    var name = [mark] + List.filled_by(rng.below(3), _ => chars[rng.below(chars.size)])
    expect read_place(Text.from_chars(name)) == :unknown

    name.insert(rng.below(name.size + 1), letter)
    expect read_place(Text.from_chars(name)) == :pen(Name(Text.from_chars(name)))
  }
}

test "a result may be positive or negative" {
  expect read_results("date,dog,result\n1970-01-02,Rex,Positive\n1970-01-03,Bo,negative", today)
    == [
      TestResult { line: 2, day: 1, dog: Name("Rex"), finding: :positive },
      TestResult { line: 3, day: 2, dog: Name("Bo"), finding: :negative },
    ]
}

test "a result may be a vaccination or a titer, whatever its capitals" {
  tests = "date,dog,result\n1970-01-02,Rex,VACCINATED\n1970-01-03,Bo,Protective  Titer"
  expect read_results(tests, today).map(row => row.finding)
    == [:protective(:vaccination), :protective(:titer)]
}

test "a row that can't be understood is refused, and not skipped" {
  choices = "positive, negative, vaccinated or protective titer"
  (row, message) = each(
    ("1970-01-02,Rex,pos", "the result is \"pos\", but has to be {choices}"),
    ("1970-01-02,Rex,titer", "the result is \"titer\", but has to be {choices}"),
    ("1970-01-02, ,positive", "the dog has no name"),
    ("2/1/70,Rex,positive", "\"2/1/70\" isn't a date such as 2027-01-06 or 2027-01-06 14:30"),
    ("1970-01-11,Rex,positive", "1970-01-11 is after the report's date, 1970-01-10"),
  )
  expect read_results("date,dog,result\n{row}", today) fails Mistake { line: 2, message }
}

test "a result between two ditto marks isn't lost" {
  tests = "date,dog,result,lab\n1970-01-02,Bo,negative,\"\n1970-01-02,Rex,positive,\"\n"
  expect read_results(tests, today) fails Mistake { line: 2, message: open_quote }
}

table Note | text: Str       | is_refused: Bool {
  plain    | "shy"           | false
  quoted   | "\"shy, thin\"" | false
  long     | "\"Seen on:\n1970-01-01, by the vet\nshy, thin, hot, tired, sore, sick\"" | true
  ditto    | "\""            | true
  unclosed | "\"shy"         | true
  inches   | "12\""          | true
}

test "whatever the notes hold, every row is read, or a stray quote or a line break stops the run" {
  notes = [each(Note.all), each(Note.all), each(Note.all)]
  var rows: List<List<Text>> = [["date", "dog", "result"]]
  dogs: List<Text> = ["Ann", "Bo", "Cy"]
  column = each(0..=3)
  rows[0].insert(column, "note")
  for i, note in notes {
    rows.push(["1970-01-02", dogs[i], "positive"])
    rows[i + 1].insert(column, note.text)
  }

  results = read_results(rows.map(row => row.join(",")).join("\n"), today) catch _ {
    expect notes.any(note => note.is_refused)
    return
  }

  expect results.map(row => row.dog.text) == dogs
}

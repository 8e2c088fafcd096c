// The rows of the move log and of the test results.
import unicode
import ./calendar { Day, When, day_text }
import ./disease { Safeguard, Timings }
import ./sheet { Mistake, Row }

// The name of a dog or a pen. Names with the same key are the same, whatever their capitals.
pub data Name { key: Text, text: Text }

pub fn Name.new(text: Str) -> Name { Name { key: unicode.name_key(text), text } }

pub type Place = pen(Name) | outside | unknown

pub fn Place.text(self) -> Text {
  match self {
    :pen(name) => name.text
    :outside => "outside"
    :unknown => "unknown"
  }
}

// An unknown place can't be shown to be the same as any place, even another unknown one.
pub fn Place.is_same(self, other: Place) -> Bool {
  match self {
    :pen(name) => other is :pen(other_name) and name.key == other_name.key
    :outside => other is :outside
    :unknown => false
  }
}

pub data Move { line: Int, when: When, dog: Name, from: Place, to: Place }
pub type Finding = positive | negative | protective(Safeguard)
pub data TestResult { line: Int, day: Day, dog: Name, finding: Finding }

pub fn TestResult.is_positive(self) -> Bool { @finding is :positive }

pub const move_columns: List<Str> = ["date", "dog", "from", "to"]
pub const result_columns: List<Str> = ["date", "dog", "result"]

pub fn read_moves(text: Str, today: Day) -> List<Move> {
  sheet.read_rows(text, move_columns).map(row => parse_move(row, today))
}

pub fn parse_move(row: Row, today: Day) -> Move {
  Move {
    line: row.line,
    when: read_when(row, row.cells[0], today),
    dog: read_dog(row, row.cells[1]),
    from: read_place(row.cells[2]),
    to: read_place(row.cells[3]),
  }
}

pub fn read_results(text: Str, today: Day) -> List<TestResult> {
  sheet.read_rows(text, result_columns).map(row => parse_result(row, today))
}

pub fn parse_result(row: Row, today: Day) -> TestResult {
  TestResult {
    line: row.line,
    day: read_when(row, row.cells[0], today).day,
    dog: read_dog(row, row.cells[1]),
    finding: read_finding(row, row.cells[2]),
  }
}

// Refuses a vaccination or a titer whose timing the disease file doesn't give.
pub fn check_timings(results: [TestResult], timings: Timings) {
  for row in results {
    if row.finding is :protective(safeguard)
        and timings.protected_from(safeguard, row.day) is none {
      message = "a {safeguard.text} needs a row for {safeguard.timing.name} in the disease file"
      fail Mistake { line: row.line, message }
    }
  }
}

// A date in the future is most likely a slip, and a positive test with one would expose nobody.
fn read_when(row: Row, cell: Str, today: Day) -> When {
  when = When.parse(cell)
    else fail row.mistake("\"{cell}\" isn't a date such as 2027-01-06 or 2027-01-06 14:30")
  if when.day > today {
    fail row.mistake("{cell} is after the report's date, {day_text(today)}")
  }

  when
}

fn read_dog(row: Row, cell: Str) -> Name {
  if cell.is_empty() { fail row.mistake("the dog has no name") }
  Name(cell)
}

fn read_place(cell: Str) -> Place {
  if not cell.chars.any(is_letter_or_digit) { return :unknown }
  match cell.lower_ascii() {
    "outside" => :outside
    "unknown" => :unknown
    else => :pen(Name(cell))
  }
}

// A pen may be numbered with such digits as ② and Ⅳ, which `unicode.is_digit` leaves out.
fn is_letter_or_digit(char: Char) -> Bool {
  unicode.is_letter(char)
    or unicode.category(char) is :decimal_number | :letter_number | :other_number
}

fn read_finding(row: Row, cell: Str) -> Finding {
  match cell.lower_ascii() {
    "positive" => :positive
    "negative" => :negative
    "vaccinated" => :protective(:vaccination)
    "protective titer" => :protective(:titer)
    else => fail row.mistake(
      "the result is \"{cell}\", but has to be positive, negative, vaccinated or protective titer"
    )
  }
}

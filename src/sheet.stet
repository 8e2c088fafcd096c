// Reads the CSV files that the manager keeps.
import csv
import printf
import unicode

const line_breaks = ascii_set("\r\n")

// What's wrong with a file. It has no line if it's about the file as a whole.
pub data Mistake { line: Int?, message: Text }

pub data Row { line: Int, cells: List<Text> }

pub fn Row.mistake(self, message: Str) -> Mistake { Mistake { line: @line, message } }

// Returns the rows that aren't blank, each with the cells of `columns` in that order. The file may
// have its columns in any order, and others besides.
pub fn read_rows(text: Str, columns: [Str]) -> List<Row> {
  check_line_breaks(text)
  read_columns(text, columns, read_heading: tidy, read_cell: tidy) catch csv.ParseError(e) {
    fail Mistake { line: e.line, message: "{e.kind.message()}" }
  }
}

// The same, but a cell may have a line break, and the caller says how text is tidied.
pub fn read_columns(
  text: Str,
  columns: [Str],
  read_heading: fn(Str) -> Text,
  read_cell: fn(Str) -> Text,
) -> List<Row> {
  var reader = csv.named_reader(text, ',')
  reader.rename_columns(name => read_heading(name).lower_ascii())

  var positions = List<Int>()
  for column in columns {
    position = reader.names.find_where(name => name == column) else {
      message = "there's no column \"{column}\": the first line should be {columns.join(",")}"
      fail Mistake { line: none, message }
    }

    positions.push(position)
  }

  var rows = List<Row>()
  while reader.next() {
    if reader.row.all(cell => without_controls_or_placeholders(cell).is_blank()) { continue }
    rows.push(Row {
      line: reader.line,
      cells: positions.map(position => read_cell(reader.row[position])),
    })
  }

  rows
}

// To CSV, all that's between two stray quotes is one cell, even whole rows. Nobody can tell that
// from a note of several lines, so a row has to be one line.
fn check_line_breaks(text: Str) {
  lines = text.replace("\r\n", "\n").split_in(line_breaks)
  at = lines[..lines.size - 1].find_where(ends_inside_quotes) else return
  message = "a quote isn't closed on this line: "
    + "remove a stray quote, even if it's a ditto mark, or put the note on one line"
  fail Mistake { line: at + 1, message }
}

fn ends_inside_quotes(line: Str) -> Bool {
  if not line.has('"') { return false }
  _ = csv.rows(line, ',') catch e { return e.kind is :unclosed_quote }
  false
}

// Drops stray spaces and invisible characters, which would make two pens out of one. It takes the
// two steps below, in that order.
pub fn tidy(cell: Str) -> Text { printable_words(without_controls_or_placeholders(cell)) }

// Drops the control characters that aren't spaces, and U+FFFC, which stands for a picture in pasted
// text. U+2800, a blank in Braille, becomes a space. Unicode doesn't say to ignore any of these.
fn without_controls_or_placeholders(cell: Str) -> Text {
  Text.from_chars(cell.chars.filter_map(char => match char {
    '\u{2800}' => ' '
    '\u{fffc}' => none
    else => if unicode.category(char) is :control and not char.is_space() { none } else { char }
  }))
}

// Leaves single spaces between the words, and drops what Unicode says to ignore. A control
// character that's still there isn't dropped, but becomes U+FFFD, so that it's safe to print on a
// terminal.
pub fn printable_words(cell: Str) -> Text {
  visible = Text.from_chars(cell.char_list().filter(char => not unicode.is_default_ignorable(char)))
  printf.replace_control_chars(unicode.words(visible).join(" "))
}

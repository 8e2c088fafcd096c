// Reads the CSV files that the manager keeps.
import csv
import printf
import unicode

const line_breaks = ascii_set("\r\n")

// What's wrong with a file. It has no line if it's about the file as a whole.
pub data Mistake { line: Int?, message: Text }

pub data Row { line: Int, cells: List<Text> }

pub fn Row.mistake(self, message: Str) -> Mistake { Mistake { line: @line, message } }

// A file in a history was accepted when it was saved, perhaps by a version that refused less, and
// the manager can't correct it now.
pub type Origin = manager | history

// Returns the rows that aren't blank, each with the cells of `columns` in that order. The file may
// have its columns in any order, and others besides.
pub fn read_rows(text: Str, columns: [Str], origin: Origin = :manager) -> List<Row> {
  if origin is :manager { check_line_breaks(text) }
  read_columns(text, columns, origin) catch csv.ParseError(e) {
    fail Mistake { line: e.line, message: "{e.kind.message()}" }
  }
}

fn read_columns(text: Str, columns: [Str], origin: Origin) -> List<Row> {
  var reader = csv.named_reader(text, ',')
  reader.rename_columns(name => tidy(name).lower_ascii()) catch e {
    if origin is :manager { fail e }

    // When this was saved, a control character may have told two headings apart.
    reader.rename_columns(name => printable(name).lower_ascii())
  }

  var positions = List<Int>()
  for column in columns {
    position = reader.names.find_where(name => name == column) else {
      message = "there's no column \"{column}\": the first line should be {columns.join(",")}"
      fail Mistake { line: none, message }
    }

    positions.push(position)
  }

  var rows = List<Row>()
  while reader.next() {
    if reader.row.all(cell => without_controls(cell).is_blank()) { continue }
    rows.push(Row {
      line: reader.line,
      cells: positions.map(position => read_cell(reader.row[position], origin)),
    })
  }

  rows
}

// To CSV, all that's between two stray quotes is one cell, even whole rows. Nobody can tell that
// from a note of several lines, so a row has to be one line.
fn check_line_breaks(text: Str) {
  lines = text.replace("\r\n", "\n").split_in(line_breaks)
  at = lines[..lines.size - 1].find_where(ends_inside_quotes) else return
  message = "a quote isn't closed on this line: "
    + "remove a stray quote, even if it's a ditto mark, or put the note on one line"
  fail Mistake { line: at + 1, message }
}

fn ends_inside_quotes(line: Str) -> Bool {
  if not line.has('"') { return false }
  _ = csv.rows(line, ',') catch e { return e.kind is :unclosed_quote }
  false
}

fn read_cell(cell: Str, origin: Origin) -> Text {
  text = tidy(cell)

  // When this was saved, a control character may have been all of a dog's name.
  if origin is :history and text.is_empty() { printable(cell) } else { text }
}

// Drops stray spaces and invisible characters, which would make two pens out of one.
fn tidy(cell: Str) -> Text { printable(without_controls(cell)) }

// U+2800 is a blank in Braille, and U+FFFC stands for a picture in pasted text.
fn without_controls(cell: Str) -> Text {
  Text.from_chars(cell.chars.filter_map(char => match char {
    '\u{2800}' => ' '
    '\u{fffc}' => none
    else => if unicode.category(char) is :control and not char.is_space() { none } else { char }
  }))
}

// Leaves single spaces between the words, and nothing that Unicode says to ignore or that's unsafe
// to print on a terminal.
fn printable(cell: Str) -> Text {
  visible = Text.from_chars(cell.char_list().filter(char => not unicode.is_default_ignorable(char)))
  printf.replace_control_chars(unicode.words(visible).join(" "))
}

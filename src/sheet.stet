// Reads the CSV files that the manager keeps.
import csv
import printf
import unicode
import ./calendar { When }

// What's wrong with a file. It has no line if it's about the file as a whole.
pub data Mistake { line: Int?, message: Text }

pub data Row { line: Int, cells: List<Text> }

pub fn Row.mistake(self, message: Str) -> Mistake { Mistake { line: @line, message } }

// Returns the rows that aren't blank, each with the cells of `columns` in that order. The file may
// have its columns in any order, and others besides.
pub fn read_rows(text: Str, columns: [Str]) -> List<Row> {
  read_columns(text, columns) catch csv.ParseError(e) {
    fail Mistake { line: e.line, message: "{e.kind.message()}" }
  }
}

fn read_columns(text: Str, columns: [Str]) -> List<Row> {
  var reader = csv.named_reader(text, ',')
  reader.rename_columns(name => tidy(name).lower_ascii())

  var positions = List<Int>()
  for column in columns {
    position = reader.names.find_where(name => name == column) else {
      message = "there's no column \"{column}\": the first line should be {columns.join(",")}"
      fail Mistake { line: none, message }
    }

    positions.push(position)
  }

  var rows = List<Row>()
  while reader.next() {
    if reader.row.all(cell => cell.is_blank()) { continue }
    if is_several_rows(reader.row) {
      message = "a quote mark joins this row to the next: remove it, even if it's a ditto mark"
      fail Mistake { line: reader.line, message }
    }

    rows.push(Row {
      line: reader.line,
      cells: positions.map(position => tidy(reader.row[position])),
    })
  }

  rows
}

// To CSV, all that's between two stray quotes is one cell. A real note may have several lines too,
// but they don't each have a date and a cell for every column.
fn is_several_rows(cells: [Text]) -> Bool {
  text = cells.join(",")
  lines = text.lines().map(line => line.split(',').list())
  lines.size > 1 and lines.count(line => line.size >= cells.size and line.any(is_date)) > 1
}

fn is_date(cell: Str) -> Bool { When.parse(tidy(cell)) is not none }

// Drops stray spaces and invisible characters, which would make two pens out of one, and makes the
// cell safe to print on a terminal.
fn tidy(cell: Str) -> Text {
  visible = Text.from_chars(cell.char_list().filter(char => not unicode.is_default_ignorable(char)))
  printf.replace_control_chars(unicode.words(visible).join(" "))
}

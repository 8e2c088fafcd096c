// Reads the CSV files that the manager keeps.
import csv
import printf
import unicode

// What's wrong with a file. It has no line if it's about the file as a whole.
pub data Mistake { line: Int?, message: Text }

pub data Row { line: Int, cells: List<Text> }

pub fn Row.mistake(self, message: Str) -> Mistake { Mistake { line: @line, message } }

// Returns the rows that aren't blank, each with the cells of `columns` in that order. The file may
// have its columns in any order, and others besides.
pub fn read_rows(text: Str, columns: [Str]) -> List<Row> {
  read_columns(text, columns) catch csv.ParseError(e) {
    fail Mistake { line: e.line, message: "{e.kind.message()}" }
  }
}

fn read_columns(text: Str, columns: [Str]) -> List<Row> {
  var reader = csv.named_reader(text, ',')
  reader.rename_columns(name => tidy(name).lower_ascii())

  var positions = List<Int>()
  for column in columns {
    position = reader.names.find_where(name => name == column) else {
      message = "there's no column \"{column}\": the first line should be {columns.join(",")}"
      fail Mistake { line: none, message }
    }

    positions.push(position)
  }

  var rows = List<Row>()
  while reader.next() {
    if reader.row.all(cell => cell.is_blank()) { continue }
    rows.push(Row {
      line: reader.line,
      cells: positions.map(position => tidy(reader.row[position])),
    })
  }

  rows
}

// Drops stray spaces and invisible characters, which would make two pens out of one, and makes the
// cell safe to print on a terminal.
fn tidy(cell: Str) -> Text {
  visible = Text.from_chars(cell.char_list().filter(char => not unicode.is_default_ignorable(char)))
  printf.replace_control_chars(unicode.words(visible).join(" "))
}

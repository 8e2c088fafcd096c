import random
import ./tests/helpers/samples { open_quote }

test "columns are found by name, in any order, and cells are tidied" {
  expect read_rows("\u{feff}note, B ,a\r\n\"x, y\", Pen   1 ,Rex\u{1b}\r\n,,\r\n\r\n,2,3\r\n", [
    "a", "b",
  ]) == [Row { line: 2, cells: ["Rex", "Pen 1"] }, Row { line: 5, cells: ["3", "2"] }]
}

test "a missing column is refused, even in an empty file" {
  message = "there's no column \"a\": the first line should be a,b"
  expect read_rows(each("b\n1\n", ""), ["a", "b"]) fails Mistake { line: none, message }
}

test "a row of the wrong length is refused with its line" {
  expect read_rows("a,b\n1,2\n3\n", ["a", "b"]) fails Mistake { line: some(3), .. }
}

// A cell as it's written, and as it's read if it's sound. `is_open` is for one that leaves a quote
// open at a line break.
table Cell | written: Str          | read_as: Str?   | is_open: Bool {
  empty    | ""                    | ""              | false
  word     | "shy"                 | "shy"           | false
  date     | "1970-01-02"          | "1970-01-02"    | false
  quoted   | "\"shy, thin\""       | "shy, thin"     | false
  escaped  | "\"cut 2\"\", left\"" | "cut 2\", left" | false
  inches   | "12\""                | none            | false
  ditto    | "\""                  | none            | true
  unclosed | "\"shy"               | none            | true
  with_lf  | "\"shy\nthin\""       | none            | true
  with_cr  | "\"shy\rthin\""       | none            | true
  just_eol | "\"\r\n\""            | none            | true
}

fn Cell.text(self) -> Text { @read_as else panic("the cell is sound") }

// At most one cell has a quote, since two stray quotes on one line could make a sound pair.
fn draw_cells(edit rng: random.Rng, count: Int) -> List<Cell> {
  var cells = List.filled_by(count, _ => [Cell.empty, :word, :date][rng.below(3)])
  cells[rng.below(count)] = Cell.all[rng.below(Cell.all.size)]
  cells
}

test "each line is blank or is a row of its own, or else the run stops at a stray quote" (
  seed: u64,
) {
  var rng = random.new(seed)
  ending = each("\n", "\r\n")
  heading = draw_cells(edit rng, count: 1)
  lines = List.filled_by(each(0..=4), _ => draw_cells(edit rng, count: 3))
  var text = "a,{heading[0].written},b{ending}"
  for cells in lines {
    text.add("{cells.map(cell => cell.written).join(",")}{ending}")
  }

  all_lines = [heading] + lines
  if all_lines.find_where(cells => cells.any(cell => cell.is_open)) is some(at) {
    expect read_rows(text, ["a", "b"]) fails Mistake { line: at + 1, message: open_quote }
  } else if all_lines.any(cells => cells.has(:inches)) {
    expect read_rows(text, ["a", "b"]) fails Mistake { line: some(_), .. }
  } else {
    rows = List.filled_by(lines.size, at => Row {
      line: at + 2,
      cells: [lines[at][0].text(), lines[at][2].text()],
    })

    expect read_rows(text, ["a", "b"])
      == rows.filter(row => lines[row.line - 2].any(cell => cell is not :empty))
  }
}

// Every control character but the line breaks, and others that can't be seen.
fn unseen_codes() -> List<Int> {
  List.filled_by(0xa0, code => code).filter(code => code is 0..=9 | 11 | 12 | 14..=31 | 0x7f..=0x9f)
    + [0xa0, 0xad, 0x200b, 0x200e, 0x2028, 0x2800, 0x3000, 0x3164, 0xfeff, 0xfffc]
}

test "a character that can't be seen is a space or is nothing, in any cell and at any place" {
  code = each(unseen_codes())
  char = Char.of(u32(code)) else panic("that's a character")
  seen = if code is 9 | 11 | 12 | 0x85 | 0xa0 | 0x2028 | 0x2800 | 0x3000 { " " } else { "" }
  expect read_rows("{char}a,b{char}\n1,2", ["a", "b"]) == [Row { line: 2, cells: ["1", "2"] }]
  for at in 0..=5 {
    (start, end) = ("Pen 1"[..at], "Pen 1"[at..])
    expect read_rows("a,b\n{start}{char}{end},{char}", ["a", "b"])
      == read_rows("a,b\n{start}{seen}{end},", ["a", "b"])
  }
}

test "a row is still blank with a character that counts as a space or a zero-width space" {
  char = each(" ", "\u{2800}", "\u{200b}", "\u{fffc}", "\u{1a}")
  expect read_rows("a,b\n{char},{char}\n", ["a", "b"]) == []
}

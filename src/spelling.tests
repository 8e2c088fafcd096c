import random
import ./tests/helpers/reports { report_of, section }
import ./tests/helpers/samples { facts_of }

// Spellings of one pen have the same number, and pens that look alike have the same family. Family
// 0 isn't a pen.
table Spelling | text: Str      | pen: Int | family: Int {
  spaced       | "Pen 1"        | 1        | 1
  shouted      | "PEN 1"        | 1        | 1
  joined       | "Pen1"         | 2        | 1
  hyphenated   | "pen-1"        | 3        | 1
  scattered    | "P en - 1-"    | 4        | 1
  typeset      | "Pen\u{2010}1" | 5        | 1
  unbreakable  | "Pen\u{2011}1" | 6        | 1
  eleven       | "Pen 11"       | 7        | 2
  one_one      | "Pen 1-1"      | 8        | 2
  accented     | "Étage A"      | 9        | 3
  small_accent | "étagea"       | 10       | 3
  dotted       | "Pen.1"        | 11       | 4
  out_side     | "out-side"     | 12       | 5
  un_known     | "un known"     | 13       | 6
  outside      | "Outside"      | 0        | 0
  unknown      | "unknown"      | 0        | 0
}

test "each pen that looks like an earlier one gets one warning, after all the others" (seed: u64) {
  var rng = random.new(seed)
  cells = List.filled_by(2 * rng.below(10), _ => Spelling.all[rng.below(Spelling.all.size)])

  var expected = List<Text>()
  for at, cell in cells {
    if cell.family == 0 or cells[..at].any(earlier => earlier.pen == cell.pen) { continue }
    first = cells[..at].find_where(earlier => earlier.family == cell.family) else continue
    pens = "{cells[first].text} (line {2 + first / 2}) and {cell.text} (line {2 + at / 2})"
    expected.push("{pens} count as different pens. Check the spelling.")
  }

  // The file's order is neither that of the days nor that of the dogs.
  rows = List.filled_by(
    cells.size / 2,
    i => "{20 - i},dog{i % 3},{cells[2 * i].text},{cells[2 * i + 1].text}",
  )
  facts = facts_of(rows.map(row => row[..]), ["10,dog0,positive"])
  warnings = section(report_of(facts), "WARNINGS")
  expect warnings == warnings.filter(line => not line.contains("different pens")) + expected
}

test "columns are found by name, in any order, and cells are tidied" {
  expect read_rows("\u{feff}note, B ,a\r\n\"x, y\", Pen   1 ,Rex\u{1b}\r\n,,\r\n\r\n,2,3\r\n", [
    "a", "b",
  ]) == [Row { line: 2, cells: ["Rex\u{fffd}", "Pen 1"] }, Row { line: 5, cells: ["3", "2"] }]
}

test "a missing column is refused, even in an empty file" {
  message = "there's no column \"a\": the first line should be a,b"
  expect read_rows(each("b\n1\n", ""), ["a", "b"]) fails Mistake { line: none, message }
}

test "a row of the wrong length is refused with its line" {
  expect read_rows("a,b\n1,2\n3\n", ["a", "b"]) fails Mistake { line: some(3), .. }
}

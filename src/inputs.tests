import ./tests/helpers/files { files_of, with_vaccinations }

test "a titer is refused if only vaccinations have a timing" {
  moves = """
    2026-12-20 09:00,Rex,outside,Pen 1
    2026-12-20 09:00,Ann,outside,Pen 1
    """
  tests: List<Str> = ["2027-01-03,Rex,positive", "2027-01-04,Ann,protective titer"]
  inputs = files_of(moves, tests, with_vaccinations, on: 6)
  message = "a protective titer needs a row for protected_before_titer in the disease file"
  expect inputs.facts() fails BadInput { source: :tests, mistake: Mistake { line: 3, message } }
}

import ./helpers { whole }
import ./report
import ./wording

const error = "! LaTeX Error: Invalid UTF-8 byte \"B5.\nl.3 a\n\n\n"

test "an error in a listing of her results is no reason to delete them" {
  decoded = report.decode(whole("(./t.tex (./t.aux) (./data/simulation.out\n{error}))"))
  expect decoded.verdict == :fix_errors
  expect not wording.advice(decoded.complaints[0]).contains("Delete")
}

test "another run won't write her missing results" {
  expect report.decode(whole("(./t.tex\nNo file data/simulation.out.\n)")).verdict == :fix_missing
}

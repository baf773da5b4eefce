import ./advice
import ./agenda
import ./bib_messages
import ./fixtures { bibtex_log, lost_comma }

fn advice_on(body: Str) -> Text {
  items = agenda.make_agenda(bib_messages.read_log(bibtex_log(body)).complaints)
  advice.for_item(items[0]).join("\n")
}

test "no sign is taken by earlier advice, and none tells her to delete anything" {
  for entry in known {
    expect entry.signs.all(sign => advise(sign) == entry.words)
    expect not entry.words.lower_ascii().contains("delete")
  }
}

test "BibTeX with no \\bibdata is probably the wrong program" {
  expect advice_on("I found no \\bibdata command---while reading file thesis.aux\n")
    .contains("usually needs Biber, not BibTeX")
}

test "she's sent to the line before just if BibTeX says so of one of the errors" {
  plain = "I was expecting a `,' or a `}'---line 3 of file refs.bib\n : a = 1\n :       b\n"
  expect advice_on(plain).contains("missing comma") and not advice_on(plain).contains("line before")
  expect advice_on(each("", plain) + lost_comma).contains("may be on the line before")
}

test "an unfamiliar error still gets advice, and not TeX's" {
  expect advice_on("Style `a' not found---line 3 of file plain.bst\n").contains("BibTeX or Biber")
}

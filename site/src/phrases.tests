test "a quoted name may hold an apostrophe" {
  expect quoted_name("Citation `O'Neill' on page 3 undefined") == "O'Neill"
  expect quoted_name("Citation 'a:b' undefined") == "a:b"
  expect quoted_name("I can't find file `ch 2'.") == "ch 2"
}

test "a number that's too large is no number" {
  expect number_after("on input line 12.", "line ") == 12
  expect number_after("line 99999999999999999999", "line ") is none
}

test "a box's text loses its font names" {
  expect readable_box_text(`[]\T1/lmr/m/n/12 the (\T1/lmr/m/it/12 in situ\T1/lmr/m/n/12 ) rate`)
    == "the (in situ) rate"
}

test "a line or page number can be left out" {
  expect without_number("Oh on input line 12.", " on input line ") == "Oh."
  expect without_number("Marginpar on page iv moved.", " on page ") == "Marginpar moved."
}

test outside_quotes {
  "The key 'a)' isn't `O'Neill' or \"it's\"." => "The key  isn't  or ."
  "The authors' names"                        => "The authors' names"
  "The input '3,5"                            => none
}

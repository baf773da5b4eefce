test "files open and close among pages and pictures" {
  expect find_cues(") (./a.tex [1 <./b (1).png (PNG copy)>]) (./c.tex (./d.tex))")
    == [:close, :open("a.tex"), :close, :open("c.tex"), :open("d.tex"), :close, :close]
}

test "a remark that's closed on its line leaves no trace" {
  expect find_cues("Output written on a.pdf (3 pages (or so), 12 bytes).") == []
  expect find_cues("(./a.tex (melt.csv))") == [:open("a.tex"), :close]
}

test "a parenthesis among ordinary words is loose" {
  expect find_cues("Step 1) done (nearly") == [:loose_close, :loose_open]
}

test "a chapter's heading is a line of its own" {
  expect find_cues("Chapter 12.") == [:heading("Chapter 12")]
  expect find_cues("Chapter 12 is long.") == []
}

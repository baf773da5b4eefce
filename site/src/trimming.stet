// Copying from a terminal trims the spaces from the ends of rows. A row that was wrapped just after
// a space then stops short of the margin, and looks like a whole line. This puts those spaces back.
import ./cues
import ./error_paths { Piece, most_path_rows }
import ./openings
import ./paths
import ./rulers { Ruler }

// The last row doesn't count, since it may be a prompt.
pub fn may_be_trimmed(rows: [Str]) -> Bool {
  not rows.first_items(max(rows.size - 1, 0)).any(row => row.ends_with(" "))
}

// Says for each row how many spaces it may have lost.
fn find_gaps(rows: [Str], ruler: Ruler) -> List<Int> {
  // One space that's still at the margin shows that none has been trimmed there.
  if rows.any(row => row.ends_with(" ") and ruler.shortfall(row) == 0) {
    return List.filled(rows.size, 0)
  }

  List.filled_by(rows.size, at => {
    (row, next) = (rows[at], rows.get(at + 1) else "")
    if next.is_empty() { return 0 }

    // LuaTeX may have put the space after an error's line number past the margin.
    if ruler.is_uneven() and ruler.shortfall(row) == 0 and row.ends_with(":") and next[0] != ' ' {
      return if row.bytes.last_items(2)[0] is '0'..='9' and not next[0].is_digit() { 1 } else { 0 }
    }

    ruler.spaces_to_fill(row, next)
  })
}

fn pad(rows: [Str], gaps: [Int]) -> List<Text> {
  List.filled_by(rows.size, at => "{rows[at]}{" ".repeat(gaps[at])}")
}

// The log as it would be if every row that may have lost its spaces had.
type Guess { rows: [Str], is_full: List<Bool>, pieces: List<Piece?> }

// Whether the end of a row is inside an error's "path:line: ".
fn Guess.splits_error_path(self, at: Int) -> Bool {
  @pieces[at + 1] == :later or (@pieces[at] is not none and @rows[at].trim_end().ends_with(":"))
}

// Whether the end of a row is inside the name of a file that's being opened.
fn Guess.splits_opened_path(self, at: Int) -> Bool {
  if @pieces[at + 1] is not none or openings.opening(@rows[at + 1]) is not none { return false }
  var from = at, to = at + 1
  while from > 0 and @is_full[from - 1] and at - from < most_path_rows { from -= 1 }
  head = @rows[from..at + 1].join("")

  // Only a name with a root or quotes can have a space in it.
  names = head.split('(').list()
  if not names[1..].any(name => paths.is_rooted(name) or name.starts_with("\"")) { return false }

  while to + 1 < @rows.size and @is_full[to] and to - at < most_path_rows { to += 1 }
  tail = @rows[at + 1..to + 1].join("")
  cues.find_opened(head + tail) != cues.find_opened(head) + cues.find_opened(tail)
}

// The kinds of message whose words may be wrapped. LaTeX ends its own with a full stop.
type Speaker = latex | engine

// Who is speaking at the end of a row, given who was at its start.
fn Guess.speaker_after(self, at: Int, before: Speaker?) -> Speaker? {
  row = @rows[at]
  if @pieces[at] is not none or openings.may_quote_document(row) or row.starts_with("No file ") {
    return :latex
  }

  // pdfTeX's warning may begin anywhere, and a picture's ends with the picture.
  near = "{row}{(@rows.get(at + 1) else "").first_bytes(cues.interruption.size - 1)}"
  if before != :latex and (row.contains(">]") or row.starts_with("]")) {
    return if near.cut_last(']').1?.contains(cues.interruption) == true { :engine } else { none }
  }

  if near.contains(cues.interruption) or row.starts_with("warning  (") { :engine } else { before }
}

fn Guess.splits_message(self, at: Int, speaker: Speaker?) -> Bool {
  (row, next) = (@rows[at].trim_end(), @rows[at + 1])
  if next.starts_with(" ")
      or @pieces[at + 1] is not none
      or openings.strip_indent(next) is not none
      or openings.read_source_line(next) is not none {
    return false
  }

  match speaker {
    none => false
    some(:latex) => not row.ends_with(".") and match openings.opening(next) {
      // The document may have a "! " in it, but only an error has a context.
      some(:error) => not openings.begins_context(@rows.get(at + 2) else "")
      other => other is none
    }
    some(:engine) => next[0] is not ('<' | '\\')
      and openings.opening(next) is none
      and not cues.looks_like_chatter(next)
  }
}

// Says for each row how many spaces it has lost, as far as the text on each side shows.
fn find_losses(rows: [Str], ruler: Ruler) -> List<Int> {
  var gaps = find_gaps(rows, ruler)
  if gaps.all(gap => gap == 0) { return gaps }

  padded = pad(rows, gaps)
  guessed = padded.map(row => row[..])
  is_full = ruler.find_full(guessed)
  var guess = Guess { rows: guessed, is_full, pieces: error_paths.find_pieces(guessed, is_full) }
  var speaker: Speaker? = none
  for at in 0..gaps.size {
    speaker = if guess.is_full[at] { guess.speaker_after(at, speaker) } else { none }
    if gaps[at] == 0 { continue }
    is_lost = guess.splits_error_path(at)
      or guess.splits_opened_path(at)
      or (gaps[at] == 1 and guess.splits_message(at, speaker))
    if not is_lost {
      gaps[at] = 0
      guess.is_full[at] = false
      speaker = none
    }
  }

  gaps
}

pub fn restore_spaces(rows: [Str], ruler: Ruler) -> List<Text> {
  // Whatever is guessed, a row keeps its text and its place, and only gains spaces at its end.
  claim result.size == rows.size
  claim every at, row in rows {
    result[at].starts_with(row) and result[at].bytes[row.size..].all(byte => byte == ' ')
  }

  pad(rows, find_losses(rows, ruler))
}

// TeX breaks its log at a fixed width, even in the middle of a word. This puts the lines together.
import ./cues
import ./error_paths { Piece }
import ./openings
import ./paths
import ./rulers { Ruler }

pub data Line {
  text: Text,
  number: Int,               // Where it begins in the log, counting from 1.
  may_run_on: Bool = false,  // It reached the margin, or would have but for a trimmed space.
  names_file: Bool = false,  // It begins with an error's "path:line: ".
}

// A path such as "my notes/a.tex" can't be told from other words by its own line's text.
pub fn Line.opening(self) -> openings.Opening? {
  if @names_file { :error } else { openings.opening(@text) }
}

// Whether a row that follows a whole file name is something else. It might instead be more of a
// longer name, as when "a.out" goes on with "line.tex".
fn begins_new_words(row: Str) -> Bool {
  word = row.cut(' ').0.trim_suffix(".")
  match row.get(0) {
    some('A'..='Z' | '\\' | '>') => true
    some('a'..='z' | '0'..='9' | '*' | '-') => not word.has('.') and not word.has('/')
    else => false
  }
}

// Whether a line stops after a folder of the file that it's opening, so that more has to follow.
fn ends_in_folder(line: Str) -> Bool {
  line.bytes.last() is some('/' | '\\')
    and cues.find_cues("{line}rest.tex").last() is some(:open(path))
    and path.ends_with("/rest.tex")
}

// Whether a full line goes on in the next row, and didn't just happen to end at the margin.
fn goes_on(line: Str, next: Str, line_above: Str, piece: Piece?, ruler: Ruler) -> Bool {
  // TeX ends these with a line break of its own, so there's always another row, if only a blank.
  if openings.opening(line_above) == :hbox or openings.opening(line) == :warning { return true }

  // That holds for a note too, but LuaTeX's margin is too uneven to rely on.
  if openings.opening(line) == :note and not ruler.is_uneven() { return true }
  if openings.opening(line) == :missing_character and line.ends_with("!") { return false }
  if piece is not none { return piece == :later }
  if cues.read_heading(next) is not none { return false }

  // LaTeX's own "No file" ends in a full stop, so this is more of a path whose start was cut off.
  if line.ends_with("/") and openings.opening(next) == :missing_file and not next.ends_with(".") {
    return true
  }

  if openings.opening(next) is not none or openings.read_source_line(next) is not none {
    return ends_in_folder(line) or (openings.may_quote_document(line) and not line.ends_with("."))
  }

  // An error's words end with a full stop, and its context may begin with a macro or "<argument>".
  if line.ends_with(".")
      and next.get(0) is some('\\' | '<')
      and openings.read_error_line(line) is not none {
    return false
  }

  // The lower half of a context is cut to fit, so it only wraps if a warning has run on from it.
  if line.starts_with("  ") and openings.read_source_line(line_above) is not none {
    return "{line}{next}".contains(cues.interruption)
  }

  not (paths.has_known_extension(line) and begins_new_words(next))
}

// Only a line's ends tell whether it goes on, and to reread a long one for each row would be slow.
const telling_bytes = 1000

// Says for each row whether it continues the row above.
fn find_joins(rows: [Str], is_full: [Bool], pieces: [Piece?], ruler: Ruler) -> List<Bool> {
  var joins = List<Bool>(), line = "", line_above = ""
  for at, row in rows {
    is_joined = at > 0 and is_full[at - 1] and goes_on(line, row, line_above, pieces[at], ruler)
    if not is_joined { line_above = replace(edit line, "") }
    line.add(row)
    if line.size > 3 * telling_bytes {
      line = "{line.first_bytes(telling_bytes)}{line.last_bytes(telling_bytes)}"
    }

    joins.push(is_joined)
  }

  joins
}

spec fn all_text(lines: [Line]) -> [u8] { lines.flat_map(line => line.text.bytes.list()) }

pub fn unwrap(rows: [Str], engine: Str = "pdfTeX", may_be_trimmed: Bool = true) -> List<Line> {
  // Whichever rows are joined, no text is lost, added or moved.
  claim all_text(result) == rows.flat_map(row => row.bytes.list())

  ruler = Ruler(rows, engine)
  is_full = ruler.find_full(rows)
  pieces = error_paths.find_pieces(rows, is_full)
  joins = find_joins(rows, is_full, pieces, ruler)
  var lines = List<Line>()
  for at, row in rows {
    invariant all_text(lines) == rows[..at].flat_map(done => done.bytes.list())

    may_run_on =
      is_full[at] or (may_be_trimmed and ruler.spaces_to_fill(row, rows.get(at + 1) else "") == 1)
    if joins[at] and edit lines.last() is some(line) {
      line.text.add(row)
      line.may_run_on = may_run_on
    } else {
      lines.push(Line { text: row, number: at + 1, may_run_on, names_file: pieces[at] == :first })
    }
  }

  lines
}

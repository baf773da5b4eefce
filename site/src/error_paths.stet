// With -file-line-error, an error begins with "path:line: ". Once that's wrapped, its first row
// doesn't look like an error, and its last looks like one in another file. So this finds where each
// one ends, and works back to the row where it begins.
import ./cues
import ./openings
import ./paths

// Which piece of an error's "path:line: " a row begins with.
pub type Piece = first | later

// A row where the path might begin, with all the text from there to the end of "path:line: ".
type Start { row: Int, text: Str, path: Str, line: Int }

fn note_files(edit opened: Set<Text>, text: Str) {
  for path in cues.find_opened(text) { opened.add(paths.without_spaces(path)) }
}

// Whether a ":12: " ends in the text's last row, which begins at `from`.
fn completes_line_number(text: [u8], from: Int) -> Bool {
  near = max(from - 1, 0)
  end = near + (text[near..].find_bytes(": ") else return false)
  before = text[..end].find_last_where(c => not c.is_digit()) else return false
  text[before] == ':' and before + 1 < end
}

fn looks_like_fresh_start(above: Str, row: Str) -> Bool {
  // These end a file's name, a page, a picture and a font map.
  if paths.has_known_extension(above) or above.bytes.last() is some(']' | '>' | '}') { return true }

  // A path may have "/", "/./" or "/../" in the middle, but no other root.
  paths.is_rooted(row)
    and not row.starts_with("/")
    and above.trim_suffix(".").bytes.last() is not some('/' | '\\')
}

// TeX names a file that it has opened, so the look of the rows only decides if that wasn't seen.
fn choose_start(starts: [Start], rows: [Str], opened: Set<Text>) -> Int? {
  if starts.first_where(start => opened.has(paths.without_spaces(paths.tidy(start.path))))
      is some(start) {
    return start.row
  }

  likely = starts.filter(start => openings.opening(start.text) == :error).map(start => start.row)
  fresh = likely.find_last_where(
    at => at > 0 and looks_like_fresh_start(rows[at - 1].trim_end(), rows[at])
  )
  likely[(fresh else 0)..].first_where(at => rows[at].has('/') or rows[at].has('\\'))
    else likely.last()
}

// An error's words and its context take far fewer rows than this.
const most_error_rows = 40

// Even with a path that can't be made out, it's an error if TeX goes on to show the same line.
fn confirm_start(start: Start, below: [Str]) -> Int? {
  context = try below.first_items(most_error_rows).first_where(
    row => openings.read_source_line(row) is not none or openings.opening(row) is not none
  )
  (line, _) = try openings.read_source_line(context)
  if line == start.line and paths.has_known_extension(start.path) { start.row } else { none }
}

fn find_start(starts: [Start], rows: [Str], end: Int, opened: Set<Text>) -> Int? {
  choose_start(starts, rows, opened) else confirm_start(try starts.last(), rows[end + 1..])
}

// No system allows a path that takes more rows than this.
pub const most_path_rows = 80

// `text` is the rows from `from` to `to`, put together.
fn list_starts(text: Str, rows: [Str], from: Int, to: Int) -> List<Start> {
  var starts = List<Start>(), offset = 0
  for row in from..=to {
    rest = text[offset..]
    if to - row < most_path_rows and openings.read_error_line(rest)?.named is some((path, line)) {
      starts.push(Start { row, text: rest, path, line })
    }

    offset += rows[row].size
  }

  starts
}

pub fn find_pieces(rows: [Str], is_full: [Bool]) -> List<Piece?> {
  var pieces: List<Piece?> = List.filled(rows.size, none)
  ends_path = List.filled_by(rows.size, at => {
    if at == 0 or not is_full[at - 1] { return completes_line_number(rows[at], 0) }
    completes_line_number("{rows[at - 1]}{rows[at]}", rows[at - 1].size)
  })

  last = ends_path.find_last_where(it => it) else return pieces
  var opened = Set<Text>()

  // `text` holds the rows since `from`, which may all be one line.
  var text = "", from = 0, noted = 0
  for at, row in rows[..last + 1] {
    text.add(row)
    if is_full[at] and not ends_path[at] {
      // A file's name may end at the margin, and the next row would hide that.
      if paths.has_known_extension(row) {
        note_files(edit opened, text[noted..])
        noted = text.size
      }

      continue
    }

    note_files(edit opened, text)
    if ends_path[at]
        and find_start(list_starts(text, rows, from, at), rows, at, opened) is some(start) {
      pieces[start] = :first
      for later in start + 1..=at { pieces[later] = :later }
    }

    text.clear()
    from = at + 1
    noted = 0
  }

  pieces
}

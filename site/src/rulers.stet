// Measures a log's rows against its margin, as the engine that wrote them did.

pub const usual_width = 79

pub type Ruler { width: Int, engine: Text }

// These begin a banner, and the rows of the scripts that build a font.
fn is_never_wrapped(row: Str) -> Bool {
  ["This is ", "kpathsea: ", "mktex"].any(start => row.starts_with(start))
}

// Returns none for a log that isn't wrapped, as when max_print_line has been raised.
fn find_width(rows: [Str]) -> Int? {
  // Only plain rows have a length that's beyond doubt.
  lengths = rows.map(row => if is_never_wrapped(row) or not row.is_ascii() { 0 } else { row.size })
  if lengths.count(n => n == usual_width) >= lengths.count(n => n > usual_width + 1) {
    return usual_width
  }

  longest = try lengths.max()

  // A message that's repeated has the same length each time too, but it's whole.
  broken = rows.count(row => row.size == longest and row.bytes.last() is not some('.' | '!'))
  if broken >= 3 { longest } else { none }
}

pub fn Ruler.new(rows: [Str], engine: Str) -> Ruler {
  Ruler { width: find_width(rows) else Int.max_value(), engine }
}

// LuaTeX may go one column over the margin, or stop short of it.
pub fn Ruler.is_uneven(self) -> Bool { @engine.starts_with("Lua") }

// XeTeX counts characters, and the other engines count bytes.
fn Ruler.length(self, row: Str) -> Int {
  if row.is_ascii() { return row.size }
  if @engine == "XeTeX" { return row.char_count() }

  // A replacement character takes three bytes, and stands for one that couldn't be read.
  row.size - 2 * row.count("\u{FFFD}")
}

// How many columns a row stops short of the margin.
pub fn Ruler.shortfall(self, row: Str) -> Int { @width - @length(row) }

// Whether TeX had no room to put the start of `next` on this row.
pub fn Ruler.is_full(self, row: Str, next: Str) -> Bool {
  shortfall = @shortfall(row)
  if shortfall == 0 { return true }
  if @is_uneven() {
    // LuaTeX ends a row early if a character of several bytes would reach the margin.
    bytes = next.first_chars(1).size
    if shortfall == -1 or (bytes > 1 and 0 < shortfall <= bytes) { return true }
  }

  // In a paste, one replacement character may stand for three bytes of one that was cut in two.
  if 0 < shortfall <= 2 and row.ends_with("\u{FFFD}") and next.starts_with("\u{FFFD}") {
    return true
  }

  // A row is several widths long if log_file has joined it to mend a character, and an editor may
  // show each byte as a character.
  not row.is_ascii() and (shortfall % @width == 0 or row.char_count() == @width)
}

pub fn Ruler.find_full(self, rows: [Str]) -> List<Bool> {
  List.filled_by(rows.size, at => @is_full(rows[at], rows.get(at + 1) else ""))
}

// How many spaces would fill a row that isn't full, or 0 if that takes more than two.
pub fn Ruler.spaces_to_fill(self, row: Str, next: Str) -> Int {
  // No row is full with room for two spaces and the widest character.
  if row.size < @width - 6 or @is_full(row, next) { return 0 }
  if @is_full("{row} ", next) { 1 } else if @is_full("{row}  ", next) { 2 } else { 0 }
}

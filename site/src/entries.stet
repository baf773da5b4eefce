// Works out who is speaking on each line of a log. That decides whose parentheses count.
import ./cues
import ./openings { Opening }
import ./phrases
import ./unwrap { Line }

pub type Role =
  | chatter         // TeX's running commentary, where files open and close.
  | likely_chatter  // It looks like chatter, but may be more of a box's text.
  | start(Opening)
  | message     // The rest of a message's own words.
  | quote       // Text from the document.
  | open_quote  // A quote that TeX doesn't end, so that chatter may follow on the same line.
  | help

pub fn Role.is_chatter(self) -> Bool { self is :chatter | :likely_chatter }

// A note is only for the record, and the text that ran away belongs to the error below it.
pub spec fn Role.begins_complaint(self) -> Bool {
  self is :start(opening) and opening is not (:note | :runaway)
}

pub data Entry {
  text: Text,
  number: Int,
  role: Role,
  inner_run: Int? = none,  // Which of the runs inside the thesis's printed it, if one did.
}

pub fn Entry.is_own(self) -> Bool { @inner_run is none }

fn ends_message(line: Line) -> Bool {
  line.opening() is not none or cues.looks_like_chatter(line.text)
}

// TeX shows its context as pairs of lines, the text that it has read above the text that it hasn't.
// The last pair is from the source file or the command line.
fn is_last_context(line: Line) -> Bool {
  openings.read_source_line(line.text) is not none or line.text.starts_with("<*>")
}

fn is_context(line: Line) -> Bool { openings.begins_context(line.text) }

// Whether pdfTeX's warning runs on from a package's words. The next context is then that warning's.
fn is_interrupted(line: Line) -> Bool {
  line.text.contains(cues.interruption) and not is_context(line) and not line.text.starts_with(" ")
}

// Counts the lines up to the end of a context, if the message has one.
fn through_context(lines: [Line]) -> Int? {
  last = try lines.find_where(
    line => is_last_context(line) or ends_message(line) or is_interrupted(line)
  )
  if not is_last_context(lines[last]) { return none }

  // A lower half that's blank may have been lost in the copying.
  lower = lines.get(last + 1) else return last + 1
  if lower.text.is_empty() or lower.text.starts_with("  ") { last + 2 } else { last + 1 }
}

fn paragraph_size(lines: [Line]) -> Int {
  lines.find_where(line => line.text.is_blank() or ends_message(line) or is_last_context(line))
    else lines.size
}

fn run_together(lines: [Line]) -> Text { lines.map(line => line.text[..]).join(" ") }

// A package may break a line inside what it quotes, and then the next row can look like anything.
fn help_paragraph_size(lines: [Line]) -> Int {
  size = paragraph_size(lines)
  if phrases.outside_quotes(run_together(lines[..size])) is not none { return size }
  whole = lines.find_where(line => line.text.is_blank() or is_last_context(line)) else lines.size
  if lines[whole..].first_items(1).any(is_last_context) { return size }
  text = run_together(lines[..whole])
  if text.ends_with(".") and is_only_words(text) { whole } else { size }
}

// Whether nothing would be lost by taking this text for help, even if it's really chatter.
fn is_only_words(text: Str) -> Bool {
  words = phrases.outside_quotes(text) else return false
  cues.find_cues(words).is_empty() and not words.contains(cues.interruption)
}

// In a .log file every error has help, so the first sentence below it is that. A terminal gets
// none, and what a package prints there may end in a full stop too.
fn is_first_sentence(text: Str) -> Bool {
  words = phrases.outside_quotes(text) else ""
  text.ends_with(".") and not cues.changes_file(words) and not words.contains(cues.interruption)
}

// Newer packages put a blank row above their help, and between its paragraphs.
fn help_size(lines: [Line]) -> Int {
  var end = help_paragraph_size(lines)
  first = run_together(lines[..end])
  ends_in_quote = phrases.outside_quotes(first) is none
  if not (ends_in_quote or is_first_sentence(first) or is_only_words(first)) { return 0 }

  while lines[end..] is [gap, next, ..]
      and gap.text.is_blank()
      and next.text.get(0) is some('A'..='Z') {
    size = help_paragraph_size(lines[end + 1..])
    text = run_together(lines[end + 1..end + 1 + size])
    is_help = (end == 0 and is_first_sentence(text)) or is_only_words(text)
    if size == 0 or not is_help { break }
    end += 1 + size
  }

  end
}

fn after_error(lines: [Line]) -> List<Role> {
  end = through_context(lines) else return List.filled(paragraph_size(lines), Role.message)
  context = lines[..end].find_where(is_context) else end
  words = paragraph_size(lines[..context])

  var roles = List.filled(words, Role.message)
  roles.grow_by(context - words, :help)
  roles.grow_by(end - context, :quote)
  roles.grow_by(help_size(lines[end..]), :help)
  roles
}

fn after_warning(lines: [Line]) -> List<Role> {
  var end = 1
  while end < lines.size and not lines[end].text.is_blank() {
    if ends_message(lines[end]) and not lines[end - 1].may_run_on { break }
    if lines[end].opening() is not none { break }
    end += 1
  }

  List.filled(end - 1, Role.message)
}

// A box's text is usually one line, but an Ω or a ⊗ in it is printed as a line break, and a space
// that's trimmed at the margin leaves one too.
const most_box_lines = 12

// A shared drive's name often ends in a "$", which isn't math.
fn names_drive(word: Str) -> Bool {
  ["(/", "</", "\{/", `(\\`, `<\\`].any(root => word.contains(root))
}

fn looks_like_box_text(line: Line) -> Bool {
  words = line.text.split(' ').list().filter(word => not names_drive(word))
  words.any(word => ["$", "/m/n/", "/m/it/"].any(sign => word.contains(sign)))
    and line.opening() is none
}

// Judges the line below a box's text that reached the margin. Returns none if the box has ended.
fn role_below_margin(lines: [Line]) -> Role? {
  text = lines[0].text
  if text.is_blank() or text.starts_with(" ") or text.contains(cues.interruption) { return none }
  if lines[0].opening() is not none {
    // The document may have a "! " in it, but an error has a full stop or a context.
    is_quoted =
      text.starts_with("! ") and not text.ends_with(".") and through_context(lines[1..]) is none
    return if is_quoted { :quote } else { none }
  }

  is_plain = not cues.looks_like_chatter(text) and not cues.changes_file(text)
  if is_plain { :quote } else { :likely_chatter }
}

// In a .log file, a " []" below the text shows where it ends. A terminal doesn't get that.
fn after_hbox(lines: [Line]) -> List<Role> {
  for at in 1..min(lines.size, most_box_lines) {
    if lines[at].text == " []" { return List.filled(at + 1, Role.quote) }
    if lines[at].opening() is some(opening) {
      if opening != :error or not lines[at - 1].may_run_on { break }
    }
  }

  var roles = List.filled(min(1, lines.size), Role.quote)
  for at in 1..lines.size {
    if is_last_context(lines[at]) { break }
    if looks_like_box_text(lines[at]) {
      roles.push(:quote)
    } else if lines[at - 1].may_run_on and role_below_margin(lines[at..]) is some(role) {
      roles.push(role)
    } else {
      break
    }
  }

  roles
}

// The text that ran away is left out if it's empty, and an error always comes next.
fn after_runaway(lines: [Line]) -> List<Role> {
  match lines.first_items(2).map(line => line.opening() == :error) {
    [false, ..] | [true, true] => [:quote]
    else => []
  }
}

fn after_engine_warning(lines: [Line]) -> List<Role> {
  // TeX breaks the line before a macro's context, even if that leaves a blank row.
  has_context = match lines {
    [gap, next, ..] if gap.text.is_empty() => is_context(next) and not is_last_context(next)
    else => lines.first_items(1).any(is_context)
  }

  if not has_context { return [] }
  end = through_context(lines) else return []
  List.filled(end - 1, Role.quote) + [Role.open_quote]
}

// Returns the roles of the lines that belong with the first one.
fn roles_after(opening: Opening, lines: [Line]) -> List<Role> {
  rest = lines[1..]
  match opening {
    :error => after_error(rest)
    :runaway => after_runaway(rest)
    :warning => after_warning(lines)
    :engine_warning => after_engine_warning(rest)
    :hbox => after_hbox(rest)
    :note => List.filled(
      rest.find_where(line => openings.strip_indent(line.text) is none) else rest.size,
      Role.message,
    )
    :vbox | :missing_character | :missing_file => []
  }
}

// Returns the roles of the first line and those that belong with it.
fn next_roles(lines: [Line]) -> List<Role> {
  first = lines[0]
  if first.opening() is some(opening) { return [Role.start(opening)] + roles_after(opening, lines) }

  if is_last_context(first) { return after_error(lines) }

  // \showbox lists a box's characters.
  if first.text.starts_with(".") and first.text.contains(`.\`) { [:quote] } else { [:chatter] }
}

// A few messages share a line with the chatter. Returns where to cut such a line in two.
fn find_seam(text: Str) -> Int? {
  seam = match openings.opening(text) {
    none => try text.find_bytes(cues.interruption)
    some(:vbox) => (try text.find_bytes("is active")) + "is active".size
    some(:engine_warning) => try text.find_bytes(">]")
    else => return none
  }

  if 0 < seam < text.size { seam } else { none }
}

// Finds where a quote that TeX didn't end gives way to chatter or to another warning, if that's
// sure.
fn find_quote_seam(warning: Str, line: Line) -> Int? {
  (quote, next_warning) = line.text.cut_text(cues.interruption)

  // A warning about a page comes just as that page is printed, so the last page number in its quote
  // is TeX's own, unless the margin has cut the line short.
  if warning.contains("name\{page.")
      and not line.may_run_on
      and quote.find_last_bytes(" [") is some(seam)
      and cues.looks_like_chatter(quote[seam..]) {
    return seam
  }

  next_warning.map(_ => quote.size)
}

// Takes the start of a line as an entry, and leaves the rest to be read next.
fn cut_off(edit line: Line, seam: Int, role: Role) -> Entry {
  whole = replace(edit line.text, "")
  line.text = whole[seam..]
  Entry { text: whole[..seam], number: line.number, role }
}

pub fn classify(take lines: List<Line>) -> List<Entry> {
  var entries = List<Entry>(), at = 0
  while at < lines.size {
    start = at

    // Lua's errors and \show have no heading, but TeX still shows where it has stopped.
    if is_last_context(lines[at]) and lines[at].opening() is none {
      entries.push(Entry { text: "", number: lines[at].number, role: :start(:error) })
    }

    for role in next_roles(lines[at..]) {
      seam: Int? = match role {
        :chatter | :start(_) => find_seam(lines[at].text)
        :open_quote => find_quote_seam(lines[start].text, lines[at])
        else => none
      }

      if seam is some(cut) {
        entries.push(cut_off(edit lines[at], cut, role))
        break
      }

      entries.push(Entry { text: lines[at].text, number: lines[at].number, role })
      at += 1
    }
  }

  entries
}

// Picks names and numbers out of TeX's sentences.

const digits = ascii_set_where(c => c is '0'..='9')

pub fn number_after(text: Str, words: Str) -> Int? {
  rest = try text.cut_last_text(words).1
  rest.span(digits).parse_digits(10)
}

pub fn between(text: Str, start: Str, end: Str) -> Str? {
  (inside, some(_)) = (try text.cut_text(start).1).cut_text(end) else return none
  inside
}

// Finds a name that's quoted
// `like this' or 'like this'. It may hold an apostrophe, as O'Neill does.
pub fn quoted_name(text: Str) -> Str? {
  rest = try (text.cut_text(" `").1 else text.cut_text(" '").1)
  if rest.cut_text("' ") is (name, some(_)) { return name }
  if rest.cut_last('\'') is (name, some(_)) { name } else { none }
}

fn is_letter(byte: u8?) -> Bool { byte is some('a'..='z' | 'A'..='Z') }

// Leaves out whatever is in quotation marks. Returns none if the text ends inside them.
pub fn outside_quotes(text: Str) -> Text? {
  var words = "", from = 0, closer: u8? = none
  for at, c in text.bytes {
    if closer is none and c is '`' | '\'' | '"' and (at == 0 or text[at - 1] == ' ') {
      words.add(text[from..at])
      closer = if c == '"' { '"' } else { '\'' }
    } else if closer == c and not is_letter(text.get(at + 1)) {
      closer = none
      from = at + 1
    }
  }

  if closer is none { words + text[from..] } else { none }
}

pub fn last_command(text: Str) -> Text? { "\\{(try text.cut_last('\\').1).cut(' ').0}" }

// Leaves out a phrase such as " on input line 12", which is all that differs between repeats.
pub fn without_number(text: Str, words: Str) -> Text {
  (before, some(rest)) = text.cut_last_text(words) else return text
  number = rest.cut(' ').0.trim_suffix(".")
  "{before}{rest[number.size..]}"
}

// TeX shows a box's text with the name of each font, and "[]" for whatever isn't text.
pub fn readable_box_text(text: Str) -> Text {
  var readable = ""
  for at, piece in text.replace("[]", "").split('\\').list() {
    (font, rest) = piece.cut(' ')
    if at > 0 and font.count("/") == 4 {
      readable.add(rest else "")
    } else {
      readable.add(if at > 0 { "\\{piece}" } else { piece })
    }
  }

  readable.trim()
}

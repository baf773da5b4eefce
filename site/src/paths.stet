// File names, as TeX Live and MiKTeX print them.
import ./file_types { FileType }

// Who wrote a file decides whether it's worth sending someone to look at it.
pub type Origin = own | generated | library

pub fn base_name(path: Str) -> Str {
  (whole, name) = path.cut_last('/')
  name else whole
}

pub fn extension(path: Str) -> Str { path.cut_last('.').1 else "" }

pub fn file_type(path: Str) -> FileType { file_types.of_ending(extension(path).lower_ascii()) }

pub fn has_known_extension(path: Str) -> Bool { file_type(path) != :unknown }

pub fn is_listing(path: Str) -> Bool { file_type(path) == :listing }

// Gives each file one spelling, so that "./a.tex" and "a.tex" are counted together.
pub fn tidy(path: Str) -> Text {
  path.replace("\"", "").replace("\\", "/").replace("/./", "/").trim_prefix("./")
}

// A space that's trimmed at LuaTeX's uneven margin can't be put back, so paths are compared
// without.
pub fn without_spaces(path: Str) -> Text { path.replace(" ", "") }

// Whether a file came with TeX, whatever its ending.
pub fn is_installed(path: Str) -> Bool {
  lower = path.lower_ascii()
  ["texmf", "/texlive/", "/miktex"].any(folder => lower.contains(folder))
}

pub fn origin(path: Str) -> Origin {
  if is_installed(path) { return :library }
  match file_type(path) {
    :source | :unknown => :own
    :aux | :common_list | :rare_list | :bibliography | :index(_) => :generated
    :package | :listing => :library
  }
}

// Not every file of hers is LaTeX, since a listing may read a program.
pub fn is_source(path: Str) -> Bool { file_type(path) == :source and not is_installed(path) }

pub fn is_absolute(text: Str) -> Bool {
  has_drive = text.get(1) == ':' and text.get(2) is some('/' | '\\')
  has_drive or text.starts_with("/") or text.starts_with("~/")
}

pub fn is_rooted(text: Str) -> Bool {
  is_absolute(text) or ["./", "../", ".\\", "..\\"].any(root => text.starts_with(root))
}

// An extension begins with a letter, which tells "intro.tex" from "MiKTeX 2.9".
pub fn has_extension(path: Str) -> Bool {
  ending = extension(path)
  ending.get(0) is some('a'..='z' | 'A'..='Z')
    and ending.bytes.all(c => c is 'a'..='z' | 'A'..='Z' | '0'..='9' | '_' | '-')
}

// A name that starts at a folder may hold spaces and parentheses, as "./intro (copy).tex" does. It
// ends at the first break where `is_whole` accepts its last word.
fn rooted_name(text: Str, is_whole: fn(Str) -> Bool) -> Str? {
  var depth = 0, word = 0
  for at in 0..text.size {
    c = text[at]
    if c is not (' ' | '(' | ')' | '[' | '{' | '<') { continue }
    if depth == 0 and is_whole(text[word..at]) { return text[..at] }
    word = at + 1
    if is_rooted(text[word..]) and c != ')' { return none }
    if c == '(' { depth += 1 }
    if c == ')' { depth -= 1 }
    if depth < 0 { return none }
  }

  if is_whole(text[word..]) { text } else { none }
}

const name_breaks = ascii_set(" ()[\{<")

// Returns the file name that the text begins with, exactly as it's printed.
pub fn leading_name(text: Str) -> Str? {
  if text.strip_prefix("\"") is some(rest) {
    (name, some(_)) = rest.cut('"') else return none
    return if is_rooted(name) or has_known_extension(name) { text[..name.size + 2] } else { none }
  }

  word = text.cut_in(name_breaks).0
  if not is_rooted(text) {
    return if has_known_extension(word) { word } else { none }
  }

  if rooted_name(text, has_known_extension) is some(name) { return name }
  if rooted_name(text, has_extension) is some(name) { return name }
  if word.starts_with("./") and word != "./" { word } else { none }
}

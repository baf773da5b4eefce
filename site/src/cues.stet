// Finds the cues in a line of chatter: the signs that a file opens or closes, or a chapter begins.
import ./openings
import ./paths

pub type Cue =
  | open(path: Text)
  | close
  | loose_open   // A "(" with no file name after it, and no partner on its line.
  | loose_close  // A ")" that follows ordinary words, and so may be one of them.
  | heading(Text)

// This may begin in the middle of a line, even straight after a file's name.
pub const interruption = "pdfTeX warning"

const chapter_words: List<Text> = [
  "Chapter", "Appendix", "Kapitel", "Anhang", "Chapitre", "Annexe", "Capítulo", "Apéndice",
  "Capitolo", "Appendice", "Hoofdstuk", "Bijlage", "CHAPTER", "APPENDIX",
]

// LaTeX announces each chapter with a line such as "Chapter 3."
pub fn read_heading(text: Str) -> Str? {
  heading = try text.strip_suffix(".")
  (word, some(number)) = heading.cut(' ') else return none
  if chapter_words.has(word) and not number.has(' ') { heading } else { none }
}

pub fn looks_like_chatter(text: Str) -> Bool {
  // A package may be named like a file, as "(french.ldf)" is.
  if openings.strip_indent(text) is not none { return false }
  if read_heading(text) is not none { return true }
  rest = text.cut_text(interruption).0.trim_prefix(" ")
  if rest.strip_prefix("(") is some(name) { return paths.leading_name(name) is not none }
  rest.starts_with(")") or (rest.starts_with("[") and rest.get(1) is some('0'..='9'))
}

pub fn find_cues(text: Str) -> List<Cue> {
  claim match read_heading(text) {
    some(heading) => result == [Cue.heading(heading)]
    none => result.all(cue => cue is not :heading(_))
  }

  if read_heading(text) is some(heading) { return [:heading(heading)] }

  var cues = List<Cue>(), at = 0
  var follows_words = false, before_remarks = List<Bool>()
  while at < text.size {
    c = text[at]
    at += 1
    match c {
      '(' if paths.leading_name(text[at..]) is some(name) => {
        cues.push(:open(paths.tidy(name)))
        at += name.size
        follows_words = false
      }
      '(' => {
        cues.push(:loose_open)
        before_remarks.push(follows_words)
      }
      // A remark that's closed on its own line leaves no trace.
      ')' if cues.last() == :loose_open => {
        _ = cues.pop()
        follows_words = before_remarks.pop() else panic("each remark is noted as it opens")
      }
      ')' => cues.push(if follows_words { :loose_close } else { :close })
      // These end a page, a picture and a font map.
      ']' | '>' | '}' => follows_words = false
      ' ' => {}
      else => follows_words = true
    }
  }

  cues
}

// Whether a file opens or closes here, as only TeX would print it.
pub fn changes_file(text: Str) -> Bool { find_cues(text).any(cue => cue is :open(_) | :close) }

pub fn find_opened(text: Str) -> List<Text> {
  if not text.has('(') { return [] }
  text.split_text(interruption)
    .flat_map(find_cues)
    .filter_map(cue => if cue is :open(path) { path } else { none })
}

pub fn looks_like_latex(row: Str) -> Bool {
  openings.opening(row) is not none
    or openings.read_source_line(row) is not none
    or looks_like_chatter(row)
    or not find_opened(row).is_empty()
    or row.contains(interruption)
}

// A quote that's this long may have reached the margin, which can cut any sign in two.
const near_margin = 75

const after_close: List<Text> = [")", " )", " (", " [", interruption]

// Whether a quote that TeX didn't end may run on into chatter that changes the file.
pub fn may_hide_chatter(quote: Str) -> Bool {
  if quote.ends_with("...") { return false }
  if quote.size >= near_margin { return quote.has('(') or quote.has(')') }
  quote.ends_with(")")
    or after_close.any(sign => quote.contains("){sign}"))
    or find_cues(quote).any(cue => cue is :open(_))
}

// Any ")" in such a quote may be TeX's, with a package's words after it.
pub fn may_hide_close(quote: Str) -> Bool { not quote.ends_with("...") and quote.has(')') }

// XeTeX has another program, xdvipdfmx, write the PDF. If that fails, either or both may say so.
import ./entries { Entry }

// XeTeX's message has these words, and comes at the very end of its run.
pub const xetex_words = "(driver return code)"

pub fn is_xetex_error(text: Str) -> Bool {
  text.starts_with("Error ") and text.contains(xetex_words)
}

// xdvipdfmx's own row begins so. Under latexmk it only runs after XeTeX has finished.
pub const xdvipdfmx_start = "xdvipdfmx:fatal:"

pub fn is_xdvipdfmx_error(text: Str) -> Bool { text.starts_with(xdvipdfmx_start) }

// The PDF is written last, so its failure is the last error, whenever and however often it's told.
// xdvipdfmx gives the reason, so its row takes the place of XeTeX's.
pub fn add_xdvipdfmx_error(edit entries: List<Entry>, text: Str, number: Int) {
  for edit entry in entries {
    if entry.role == :start(:error) and is_xetex_error(entry.text) { entry.role = :start(:note) }
  }

  entries.push(Entry { text, number, role: :start(:error) })
}

// A .log file is often not quite UTF-8. pdfTeX wraps it between the bytes of a character, and
// prints a box's text in the font's own encoding.
import ./rulers

fn is_continuation(byte: u8) -> Bool { 0x80 <= byte < 0xc0 }

pub fn read_text(bytes: [u8]) -> Text {
  var mended = List<u8>(), row_start = 0, is_joined = false
  for at, row in bytes.lines() {
    splits_character = (mended.last() else 0) >= 0x80 and is_continuation(row.first() else 0)
    if at > 0 and not splits_character {
      // A joined row may look full by chance. If so, end it with a blank row, as TeX would.
      if is_joined and mended[row_start..].utf8_lossy().char_count() == rulers.usual_width {
        mended.push('\n')
      }

      mended.push('\n')
      row_start = mended.size
    }

    is_joined = splits_character
    mended.extend(row)
  }

  mended.utf8_lossy()
}

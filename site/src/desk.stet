// The page's state: the log that's open, and what she's looking at in it.
import ./agenda
import ./outline { Outline }
import ./report { Report, decode }

pub data Opened { name: Text, log: Text, report: Report }

pub var opened: Opened? = none
pub var refusal = ""
pub var chosen_part: Text? = none
pub var shown_entry: Int? = none

pub live parts = if @opened is some(opened) {
  outline.make_outline(opened.report)
} else {
  Outline()
}

pub live items = match @chosen_part {
  some(name) => agenda.make_agenda(@parts.get(name)?.complaints else [])
  none => agenda.make_agenda(@opened?.report.complaints else [])
}

// Text that isn't a log never replaces the log that's open.
pub fn open(name: Str, log: Str) {
  decoded = decode(log)
  if not decoded.is_log() {
    @refusal =
      "That doesn't look like a LaTeX log. It's the file that ends in .log, next to your PDF."
    return
  }

  close()
  @opened = Opened { name, log, report: decoded }
}

pub fn close() {
  @opened = none
  @shown_entry = none
  @chosen_part = none
  @refusal = ""
}

pub fn choose_part(name: Text?) { @chosen_part = name }

pub fn show_entry(entry: Int?) { @shown_entry = entry }

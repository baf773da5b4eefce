// The page's state: the log that's open, and what she's looking at in it.
import ./agenda
import ./report { Report, decode }

pub data Opened { name: Text, log: Text, report: Report }

pub var opened: Opened? = none
pub var refusal = ""

pub live items = agenda.make_agenda(@opened?.report.complaints else [])

// Text that isn't a log never replaces the log that's open.
pub fn open(name: Str, log: Str) {
  decoded = decode(log)
  if not decoded.is_log() {
    @refusal =
      "That doesn't look like a LaTeX log. It's the file that ends in .log, next to your PDF."
    return
  }

  close()
  @opened = Opened { name, log, report: decoded }
}

pub fn close() {
  @opened = none
  @refusal = ""
}

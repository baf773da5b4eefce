// The page's state: the log that's open, and what she's looking at in it.
import ./agenda
import ./log_file
import ./outline { Outline }
import ./report { Report, decode }

const most_megabytes = 20

pub type Opened { pub readonly name: Text, pub readonly log: Text, pub readonly report: Report }
  // The page only shows what `decode` gave, so the claims about that hold of the page's report.
  claim @report == decode(@log)

pub var opened = reopen()
pub var chosen_part: Text? = none

// The open log would hide a refusal, so there's only ever one of the two.
type Overlay = refusal(Text) | reader(entry: Int)

var overlay: Overlay? = none
pub live refusal: Text? = if @overlay is some(:refusal(reason)) { reason } else { none }
pub live shown_entry: Int? = if @overlay is some(:reader(entry)) { entry } else { none }

pub live parts = if @opened is some(opened) {
  outline.make_outline(opened.report)
} else {
  Outline()
}

pub live items = match @chosen_part {
  some(name) => agenda.make_agenda(@parts.get(name)?.complaints else [])
  none => agenda.make_agenda(@opened?.report.complaints else [])
}

// The log is kept for this tab alone, since a browser reloads tabs that have been left for a while.
fn reopen() -> Opened? {
  log = try Storage.get(:tab, "log")
  Opened { name: try Storage.get(:tab, "name"), log, report: decode(log) }
}

// Returns false, and tells her, if a log of this size would hang the page.
fn check_size(bytes: Int) -> Bool {
  if bytes <= most_megabytes * 1_000_000 { return true }
  @overlay = :refusal(
    "That's over {most_megabytes} MB, which is too large. Paste the first part of the log."
  )
  false
}

pub fn open(name: Str, log: Str) {
  open_file.stop()
  show(name, log)
}

pub fn paste(text: Str) {
  if text.is_blank() { return }
  open("Pasted log", text)
}

// Text that isn't a log never replaces the log that's open.
fn show(name: Str, log: Str) {
  if not check_size(log.size) { return }
  decoded = decode(log)
  if not decoded.is_log() {
    @overlay = :refusal(
      "That doesn't look like a LaTeX log. It's the file that ends in .log, next to your PDF."
    )
    return
  }

  close()
  @opened = Opened { name, log, report: decoded }
  Window.focus("verdict")

  // A log that doesn't fit in storage is still shown, and `close` has removed the one before it.
  _ = Storage.set(:tab, "name", name) and Storage.set(:tab, "log", log)
}

// She may drop a whole folder's files, so this looks for the log among them.
pub action open_file(files: List<File>) {
  restart if running

  file = files.first_where(it => Files.name(it).ends_with(".log")) else files.first() else return
  name = Files.name(file)
  if not check_size(Files.size(file)) { return }
  if await Files.read_bytes(file) is some(bytes) {
    show(name, log_file.read_text(bytes))
  } else {
    @overlay = :refusal("{name} couldn't be read. Try pasting it instead.")
  }
}

pub fn close() {
  @opened = none
  @overlay = none
  @chosen_part = none
  _ = Storage.set(:tab, "log", none)
}

pub fn choose_part(name: Text?) {
  @chosen_part = name
  Window.scroll_into_view("list-heading")
}

pub fn show_entry(entry: Int?) { @overlay = entry.map(at => Overlay.reader(at)) }

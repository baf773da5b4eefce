// The page's state: the logs that are open, and what she's looking at in them.
import ./agenda
import ./all_clear
import ./complaints { Source }
import ./drops
import ./log_file
import ./logs { Log, Opened, Refusal, most_megabytes }
import ./outline { Outline }

pub var opened = reopen()
pub var chosen_part: Text? = none

// The open log would hide a refusal, so there's only ever one of the two.
type Overlay = refusal(Text) | reader(source: Source, entry: Int)

var overlay: Overlay? = none
pub live refusal: Text? = if @overlay is some(:refusal(reason)) { reason } else { none }

pub live shown_entry: (Source, Int)? = if @overlay is some(:reader(source, entry)) {
  (source, entry)
} else {
  none
}

pub live parts = if @opened is some(opened) {
  outline.make_outline(opened.report)
} else {
  Outline()
}

pub live clear_parts = if @opened is some(opened) {
  all_clear.find_clear(opened.report, @parts)
} else {
  Set<Text>()
}

pub live items = match @chosen_part {
  some(name) => agenda.make_agenda(@parts.get(name)?.complaints else [])
  none => agenda.make_agenda(@opened?.report.complaints else [])
}

// The logs are kept for this tab alone, since a browser reloads tabs that have been left for a
// while.
table storage_keys(source: Source) -> (Str, Str) {
  :latex        => ("name", "log")
  :bibliography => ("bibliography name", "bibliography log")
}

fn load(source: Source) -> Log? {
  (name, text) = storage_keys(source)
  Log { name: try Storage.get(:tab, name), text: try Storage.get(:tab, text) }
}

// Returns false if the log doesn't fit.
fn save(source: Source, log: Log?) -> Bool {
  (name, text) = storage_keys(source)
  kept = log else return true
  Storage.set(:tab, name, kept.name) and Storage.set(:tab, text, kept.text)
}

fn forget() {
  for source in Source.all { _ = Storage.set(:tab, storage_keys(source).1, none) }
}

fn reopen() -> Opened? {
  logs.receive(none, Source.all.filter_map(load)) catch Refusal(_) { none }
}

fn list_names(names: [Text]) -> Text {
  (last, others) = (names[names.size - 1], names[..names.size - 1])
  if others.is_empty() { last } else { "{others.join(", ")} and {last}" }
}

fn refuse(refusal: Refusal) {
  @overlay = :refusal(match refusal {
    :not_a_log => "That doesn't look like a LaTeX log. It's the file that ends in .log, next to your PDF. BibTeX's or Biber's ends in .blg."
    :too_large =>
      "That's over {most_megabytes} MB, which is too large. Paste the first part of the log."
    :too_large_together => "With the log that's open, that's over {most_megabytes} MB, which is too large. Press New log to read it by itself."
    :several_logs(names) => "{list_names(names)} each hold a LaTeX log, so nothing was read. Drop just your thesis's own .log file, with any .blg files."
    :strays(names) => "{list_names(names)} {if names.size == 1 { "doesn't" } else { "don't" }} look like a LaTeX log, so nothing was read. Drop your thesis's own .log file, which is next to your PDF."
  })
}

pub fn open(name: Str, text: Str) {
  open_file.stop()
  show([Log { name, text }])
}

pub fn paste(text: Str) {
  if text.is_blank() { return }
  open("Pasted log", text)
}

// Whatever is refused leaves the open logs as they were.
fn show(given: [Log]) {
  received = logs.receive(@opened, given) catch Refusal(reason) {
    refuse(reason)
    return
  }

  close()

  // Logs that don't fit in storage are still shown. Neither is kept without the other, since
  // LaTeX's alone might reassure her.
  if not (save(:latex, received.latex) and save(:bibliography, received.bibliography)) { forget() }
  @opened = received
  Window.focus("verdict")
}

// Returns none if she's been told why they can't be read.
fn read_files(files: [File]) -> List<Log>? {
  if files.sum(file => Files.size(file)) > logs.most_bytes {
    refuse(:too_large)
    return none
  }

  var given = List<Log>()
  for file in files {
    name = Files.name(file)
    bytes = await Files.read_bytes(file) else {
      @overlay = :refusal("{name} couldn't be read. Try pasting it instead.")
      return none
    }

    given.push(Log { name, text: log_file.read_text(bytes) })
  }

  given
}

fn top_has_banner(file: File) -> Bool {
  top = Files.slice(file, 0, min(Files.size(file), drops.top_bytes))
  drops.has_banner(await Files.read_text(top) else "")
}

// Picks the files to try when the first have no log of LaTeX's.
fn find_others(files: [File]) -> List<File> {
  var others = List<File>()
  for file in files {
    match drops.turn_to_read(Files.name(file), files.size) {
      :first => {}
      :if_needed => others.push(file)
      :if_top_has_banner => if await top_has_banner(file) { others.push(file) }
    }
  }

  others
}

pub action open_file(files: List<File>) {
  restart if running

  if files.is_empty() { return }
  first = files.filter(file => drops.turn_to_read(Files.name(file), files.size) == :first)
  var given = await read_files(first) else return
  if not given.any(log => drops.has_banner(log.text)) {
    others = await find_others(files)
    given.append(await read_files(others) else return)
  }

  show(given)
}

pub fn close() {
  @opened = none
  @overlay = none
  @chosen_part = none
  forget()
}

pub fn choose_part(name: Text?) {
  @chosen_part = name
  Window.scroll_into_view("list-heading")
}

pub fn show_entry(source: Source, entry: Int) { @overlay = :reader(source, entry) }

pub fn close_reader() { @overlay = none }

// Puts the steps together, from a pasted log to all that the page shows.
import ./aftermath
import ./agenda
import ./complaints { Complaint, Place }
import ./entries { Entry }
import ./left_out
import ./messages
import ./nesting { Trace }
import ./places
import ./runs { Run }
import ./verdicts { Verdict }

pub data Report { run: Run, files: Trace, complaints: List<Complaint>, verdict: Verdict }

fn sums_up_fonts(warning: Complaint) -> Bool {
  warning.message.starts_with("Some font shapes")
    or warning.message.starts_with("Size substitutions")
}

// A run only repeats itself, and never what another has said.
fn any_beside(warning: Complaint, all: [Complaint], test: fn(Complaint) -> Bool) -> Bool {
  all.any(other => other.inner_run == warning.inner_run and test(other))
}

// Whether a warning only repeats what other complaints say, so that counting it would count twice.
fn is_echo(warning: Complaint, all: [Complaint]) -> Bool {
  claim if result {
    may_be_echo(warning) and all.any(other => is_as_bad(other, warning))
  }

  match warning.kind {
    :warning if warning.message.starts_with("There were undefined") =>
      any_beside(warning, all, other => other.kind is :citation | :reference | :bibliography)
    :warning if warning.message.starts_with("There were multiply") =>
      any_beside(warning, all, other => other.kind == :duplicate_label)
    :font if sums_up_fonts(warning) =>
      any_beside(warning, all, other => other.kind == :font and not sums_up_fonts(other))
    :missing_file => any_beside(
      warning,
      all,
      other => other.kind == :error and other.message.contains("`{warning.subject}' not found"),
    )
    else => false
  }
}

spec fn may_be_echo(warning: Complaint) -> Bool {
  warning.kind == :missing_file
    or (warning.kind == :warning and warning.message.starts_with("There were "))
    or (warning.kind == :font
      and (warning.message.starts_with("Some font shapes")
        or warning.message.starts_with("Size substitutions")))
}

// Whether a complaint that's always kept says as much against the PDF as an echo does.
spec fn is_as_bad(kept: Complaint, echo: Complaint) -> Bool {
  not may_be_echo(kept)
    and (verdicts.leaves_pdf_wrong(kept) or not verdicts.leaves_pdf_wrong(echo))
    and (echo.kind != :missing_file or kept.kind == :error)
}

pub spec fn is_error(entry: Entry) -> Bool { entry.role == :start(:error) }

// Puts the errors first, and leaves out the echoes.
fn arrange(found: [Complaint]) -> List<Complaint> {
  proved require places.is_in_log_order(found) and found.all(it => it.cause is none)
  claim every it in result { found.has(Complaint { ..it, cause: none }) }
  claim every it in result { it.kind == :error or it.cause is none }
  claim every it in found {
    result.any(kept => Complaint { ..kept, cause: none } == it)
      or (may_be_echo(it) and result.any(kept => is_as_bad(kept, it)))
  }

  claim result.all_distinct(it => it.entry)
  claim result.is_empty() == found.is_empty()
  claim if found.first_where(it => it.kind == :error) is some(first) { result.first() == first }

  errors = aftermath.mark_aftermath(found.filter(it => it.kind == :error))
  errors + found.filter(it => it.kind != :error and not is_echo(it, found))
}

pub fn decode(log: Str) -> Report {
  spec lines = result.run.entries
  spec is_whole = result.run.engine is not none and result.run.ending == :finished

  // A quote never changes the file, and nesting that can't be recovered is in doubt.
  claim nesting.only_chatter_moves(lines, result.files.positions)
  claim every position in result.files.positions {
    if position.visit is none or nesting.cannot_balance(result.run) { position.doubt is not none }
  }

  // Whatever a run inside the thesis's prints, the thesis goes on from where it was.
  claim nesting.ignores_inner_runs(result.run, result.files)

  // A chapter never comes back once the next has begun.
  claim nesting.keeps_latest_chapter(lines, result.files.positions)

  // Each complaint has a message of its own, and has the file and the doubt of that line.
  claim every it in result.complaints { places.is_faithful(it, lines, result.files) }
  claim result.complaints.all_distinct(it => it.entry)

  // Only an echo is dropped, and only the complaint of a left-out chapter is reworded.
  claim every original in places.find_complaints(lines, result.files) {
    result.complaints.any(it => Complaint { ..it, cause: none } == original)
      or may_be_echo(original)
      or left_out.may_be_left_out(lines, original.entry, result.files)
  }

  // No error is lost, and the log's first comes first, as one to fix.
  claim every at, line in lines {
    if is_error(line) { result.complaints.any(it => it.entry == at) }
  }

  claim if lines.find_where(is_error) is some(at) {
    result.complaints.first() is some(first)
      and first.entry == at
      and first.kind == :error
      and first.cause is none
  }

  // A chapter that's left out is a warning about the whole document, and so asks for no run.
  claim every it in result.complaints {
    if left_out.is_left_out(lines, it.entry, result.files) {
      it.kind == :warning and it.place == Place {}
    }
  }

  // She's never reassured by a log that has an error or is incomplete.
  claim (result.verdict == :rerun) == (is_whole and verdicts.may_only_need_rerun(result.complaints))
  claim (result.verdict is :fix_errors | :clear_helpers) == lines.any(is_error)
  claim if result.verdict == :polish {
    is_whole and result.complaints.all(it => it.kind.urgency is :warning | :cosmetic)
  }

  // Nor does dropping an echo, or listing something as a plain warning, make the news any better.
  claim every original in places.find_complaints(lines, result.files) {
    if not left_out.may_be_left_out(lines, original.entry, result.files) {
      (result.verdict != :polish or not verdicts.leaves_pdf_wrong(original))
        and (result.verdict != :rerun or original.kind != :missing_file)
    }
  }

  // Nor is she reassured while a line says that an index or a glossary is missing.
  claim if lines.any(messages.misses_index) { result.verdict is not (:polish | :rerun | :clean) }

  claim (result.verdict == :clean)
    == (is_whole and not lines.any(line => line.role.begins_complaint()))

  run = runs.last_run(log)
  files = nesting.follow_files(run)
  found = left_out.mark_left_out(places.find_complaints(run.entries, files), run.entries, files)
  complaints = arrange(found)
  prove every line in run.entries {
    if line.role.begins_complaint() { not found.is_empty() }
  }

  prove complaints.is_empty() == not run.entries.any(line => line.role.begins_complaint())
  verdict = verdicts.judge(complaints, run.is_whole())
  Report { run, files, complaints, verdict }
}

pub proof fn list_opens_with_first_error(log: Str) {
  claim if decode(log) returns report and report.run.entries.find_where(is_error) is some(at) {
    agenda.make_agenda(report.complaints).first() is some(item)
      and item.topic.kind == :error
      and item.complaints.first()?.entry == at
  }
}

// Whether there's any sign that TeX wrote this text.
pub fn Report.is_log(self) -> Bool {
  @run.has_top() or not @files.visits.is_empty() or not @complaints.is_empty()
}

// Puts the steps together, from a pasted log to all that the page shows.
import ./aftermath
import ./complaints { Complaint }
import ./left_out
import ./nesting { Trace }
import ./places
import ./runs { Run }
import ./verdicts { Verdict }

pub data Report { run: Run, files: Trace, complaints: List<Complaint>, verdict: Verdict }

// Whether a warning only repeats what other complaints say, so that counting it would count twice.
fn is_echo(warning: Complaint, all: [Complaint]) -> Bool {
  if warning.message.starts_with("There were undefined") {
    return all.any(other => other.kind is :citation | :reference | :bibliography)
  }

  if warning.message.starts_with("There were multiply") {
    return all.any(other => other.kind == :duplicate_label)
  }

  warning.kind == :missing_file
    and all.any(
      other => other.kind == :error and other.message.contains("`{warning.subject}' not found")
    )
}

pub fn decode(log: Str) -> Report {
  run = runs.last_run(log)
  files = nesting.follow_files(run)
  found = left_out.mark_left_out(places.find_complaints(run.entries, files), run.entries, files)
  errors = aftermath.mark_aftermath(found.filter(it => it.kind == :error))
  complaints = errors + found.filter(it => it.kind != :error and not is_echo(it, found))
  verdict = verdicts.judge(complaints, run.engine is not none and run.ending == :finished)
  Report { run, files, complaints, verdict }
}

// Whether there's any sign that TeX wrote this text.
pub fn Report.is_log(self) -> Bool {
  @run.engine is not none or not @files.visits.is_empty() or not @complaints.is_empty()
}

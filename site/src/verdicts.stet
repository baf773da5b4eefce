// What to do next, and above all whether another run may be enough.
import ./complaints { Complaint }
import ./file_types
import ./paths

pub table Verdict  | tone: Literal  | headline: Str {
  fix_errors       | "tone-error"   | "Fix the first error, then run again"
  clear_helpers    | "tone-error"   | "Delete LaTeX's helper files, then run again"
  fix_bibliography | "tone-error"   | "Fix the bibliography, then build it again"
  partial_log      | "tone-warning" | "This is only part of a log"
  run_bibliography | "tone-rerun"   | "Run BibTeX or Biber, then LaTeX twice"
  build_index      | "tone-rerun"   | "Build the index or glossary, then run again"
  rerun            | "tone-rerun"   | "Another run may be all you need"
  rerun_and_fix    | "tone-missing" | "Another run will help, but won't fix everything"
  fix_missing      | "tone-missing" | "Another run of LaTeX alone won't fix this"
  polish           | "tone-good"    | "Nothing urgent"
  clean            | "tone-good"    | "A clean run"
}

pub table explain(verdict: Verdict) -> Str {
  :fix_errors       => "Another run won't help until it's fixed. Later complaints often go with it. Paste the next log anywhere on this page."
  :clear_helpers    => "The first error is in a file that LaTeX wrote, which an interrupted run can damage. Delete the .aux files, and the .toc, .lof, .lot and .out that have the same name as your PDF. If it comes back, look at the heading, caption or label that it quotes."
  :fix_bibliography => "Running LaTeX again won't mend this. After the fix, run BibTeX or Biber, and then LaTeX twice. Paste the next log anywhere on this page."
  :partial_log      => "There's no error in this part, but the beginning or the end is missing. Paste the whole .log file to be sure."
  :run_bibliography => "There are no errors, but the bibliography hasn't been built or is out of date. Citations will be missing until it is."
  :build_index      => "There are no errors, but an index or a glossary hasn't been built. It will be missing from the PDF until it is, however often LaTeX is run."
  :rerun            => "There are no errors, and LaTeX hasn't finished settling its cross-references. Run it again before you hunt for any citation or label."
  :rerun_and_fix    => "LaTeX needs another run for its cross-references. Missing files, missing characters and repeated labels will still need you."
  :fix_missing      => "There are no errors, and LaTeX didn't ask for another run, but something is missing or wrong in the PDF."
  :polish           => "There are no errors, and LaTeX didn't ask for another run. Look through the rest before you hand it in."
  :clean            => "LaTeX finished without a single complaint."
}

// Whether running LaTeX again leaves this as it was, with the PDF still wrong.
fn outlasts_rerun(complaint: Complaint) -> Bool {
  complaint.kind is :missing_file | :duplicate_label | :missing_character or complaint.is_unfound
}

// This is only listed when a package has reported the references themselves in its own way, or not
// at all.
fn sums_up_undefined(complaint: Complaint) -> Bool {
  complaint.message.starts_with("There were undefined")
}

// The verdict tells her which endings to delete, so it would leave a file with any other in place.
// An error in one of those is still an error to fix, and its own advice says to delete the file.
fn may_go_with_its_file(error: Complaint) -> Bool {
  error.is_in_helper
    and error.place.doubt is none
    and file_types.of_ending(paths.extension(error.place.file else "")) is :aux | :common_list
}

pub spec fn may_only_need_rerun(complaints: [Complaint]) -> Bool {
  complaints.any(it => it.kind == :rerun)
    and not complaints.any(
      it => it.is_unfound
        or it.kind is :error | :bib_error | :bibliography | :index | :missing_file
          | :duplicate_label | :missing_character
    )
}

// Whether the log itself says that something is missing from the PDF, or wrong or out of date in
// it.
pub spec fn leaves_pdf_wrong(complaint: Complaint) -> Bool {
  complaint.kind.urgency is :error | :missing
    or complaint.kind is :bibliography | :index | :rerun
    or (complaint.kind == :warning and complaint.message.starts_with("There were undefined"))
}

pub fn judge(complaints: [Complaint], is_whole: Bool) -> Verdict {
  // She's told that another run may be all she needs just when a whole log asks for one, and has
  // nothing in it that a run is known not to mend.
  claim (result == :rerun) == (is_whole and may_only_need_rerun(complaints))

  // She's never told to relax over an error, a hole in the PDF or a log that's incomplete.
  claim if result is :polish | :clean {
    is_whole and complaints.all(it => it.kind.urgency is :warning | :cosmetic)
  }

  claim if result is :polish | :clean { not complaints.any(leaves_pdf_wrong) }
  claim (result == :build_index)
    == (is_whole
      and complaints.any(it => it.kind == :index)
      and not complaints.any(it => it.kind is :error | :bib_error | :bibliography))

  claim (result == :clean) == (is_whole and complaints.is_empty())
  claim (result is :fix_errors | :clear_helpers) == complaints.any(it => it.kind == :error)
  claim (result == :fix_bibliography)
    == (complaints.any(it => it.kind == :bib_error) and not complaints.any(it => it.kind == :error))

  if complaints.first_where(it => it.kind == :error) is some(first) {
    return if may_go_with_its_file(first) { :clear_helpers } else { :fix_errors }
  }

  if complaints.any(it => it.kind == :bib_error) { return :fix_bibliography }
  if not is_whole { return :partial_log }
  if complaints.any(it => it.kind == :bibliography) { return :run_bibliography }
  if complaints.any(it => it.kind == :index) { return :build_index }
  if complaints.any(it => it.kind == :rerun) {
    return if complaints.any(outlasts_rerun) { :rerun_and_fix } else { :rerun }
  }

  if complaints.any(it => it.kind.urgency == :missing or sums_up_undefined(it)) {
    return :fix_missing
  }

  if complaints.is_empty() { :clean } else { :polish }
}

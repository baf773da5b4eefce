// Adds what BibTeX or Biber said to the report on LaTeX's log.
import ./bib_messages { is_sound }
import ./complaints { Complaint }
import ./report { Report }
import ./verdicts

spec fn is_not_found(subject: Str, found: [Complaint]) -> Bool {
  found.any(it => it.is_unfound and it.subject == subject)
}

// LaTeX's complaints come first, and all that changes is the flag on each unfound key's.
spec fn keeps_latex(all: [Complaint], latex: [Complaint], found: [Complaint]) -> Bool {
  all.size >= latex.size and every at, it in latex {
    all[at]
      == Complaint { ..it, is_unfound: it.kind == :citation and is_not_found(it.subject, found) }
  }
}

spec fn cites(complaints: [Complaint], subject: Str) -> Bool {
  complaints.any(it => it.kind == :citation and it.subject == subject)
}

// Every error and warning is added once. A key is added once just if LaTeX doesn't report it.
spec fn adds_found(added: [Complaint], latex: [Complaint], found: [Complaint]) -> Bool {
  added.filter(it => not it.is_unfound) == found.filter(it => not it.is_unfound)
    and added.all(it => found.has(it))
    and every subject: Text {
      added.count(it => it.is_unfound and it.subject == subject)
        == if is_not_found(subject, found) and not cites(latex, subject) { 1 } else { 0 }
    }
}

spec fn cites_as_unfound(complaints: [Complaint], subject: Str) -> Bool {
  complaints.any(it => it.kind == :citation and it.is_unfound and it.subject == subject)
}

fn flag_unfound(latex: [Complaint], found: [Complaint]) -> List<Complaint> {
  claim result.size == latex.size and keeps_latex(result, latex, found)
  claim every missed in found {
    if missed.is_unfound and cites(latex, missed.subject) {
      cites_as_unfound(result, missed.subject)
    }
  }

  unfound = Set.of(found.filter(it => it.is_unfound).map(it => it.subject))
  latex.map(it => Complaint { ..it, is_unfound: it.kind == :citation and unfound.has(it.subject) })
}

// A key that LaTeX reports has its row already.
fn find_additions(latex: [Complaint], found: [Complaint]) -> List<Complaint> {
  proved require found.all(is_sound)
  claim adds_found(result, latex, found)
  claim every missed in found {
    if missed.is_unfound and not cites(latex, missed.subject) {
      cites_as_unfound(result, missed.subject)
    }
  }

  var listed = Set.of(latex.filter(it => it.kind == :citation).map(it => it.subject))
  var added = List<Complaint>()
  for at, complaint in found {
    invariant adds_found(added, latex, found[..at])
    invariant every subject: Text {
      listed.has(subject) == (cites(latex, subject) or is_not_found(subject, found[..at]))
    }

    if not complaint.is_unfound or listed.add(complaint.subject) { added.push(complaint) }
  }

  added
}

pub fn join(take latex: Report, found: [Complaint]) -> Report {
  proved require found.all(is_sound)
  claim result.run == latex.run and result.files == latex.files
  claim if found.is_empty() {
    result == latex
  } else {
    keeps_latex(result.complaints, latex.complaints, found)
  }

  claim adds_found(result.complaints[latex.complaints.size..], latex.complaints, found)

  claim every missed in found {
    if missed.is_unfound { cites_as_unfound(result.complaints, missed.subject) }
  }

  // LaTeX's first error is still the first complaint, and the verdict is still about it.
  claim if latex.complaints.first() is some(first)
      and first.kind == :error
      and not first.is_unfound {
    result.complaints.first() == first
      and (found.is_empty() or result.verdict is :fix_errors | :clear_helpers)
  }

  // She's never reassured over an error or an unfound key.
  claim if found.any(it => it.kind == :bib_error or it.is_unfound) {
    result.verdict is not (:clean | :polish | :rerun)
  }

  // Only an error of LaTeX's outranks one of the bibliography's.
  claim if found.any(it => it.kind == :bib_error) {
    if latex.complaints.any(it => it.kind == :error) {
      result.verdict is :fix_errors | :clear_helpers
    } else {
      result.verdict == :fix_bibliography
    }
  }

  if found.is_empty() { return latex }
  complaints = flag_unfound(latex.complaints, found) + find_additions(latex.complaints, found)
  verdict = verdicts.judge(complaints, latex.run.is_whole())
  Report { ..latex, complaints, verdict }
}

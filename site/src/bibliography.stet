// Adds what BibTeX or Biber said to the report on LaTeX's log.
import ./complaints { Complaint }
import ./report { Report }
import ./verdicts

// A key that LaTeX reports is only marked. Any other gets one complaint, however often it's named.
fn merge(latex: [Complaint], found: [Complaint]) -> List<Complaint> {
  unfound = Set.of(found.filter(it => it.is_unfound).map(it => it.subject))
  var listed = Set.of(latex.filter(it => it.kind == :citation).map(it => it.subject))
  var merged = latex.map(it => Complaint {
    ..it,
    is_unfound: it.kind == :citation and unfound.has(it.subject),
  })

  for complaint in found {
    if not complaint.is_unfound or listed.add(complaint.subject) { merged.push(complaint) }
  }

  merged
}

pub fn join(take latex: Report, found: [Complaint]) -> Report {
  if found.is_empty() { return latex }
  complaints = merge(latex.complaints, found)
  verdict =
    verdicts.judge(complaints, latex.run.engine is not none and latex.run.ending == :finished)
  Report { ..latex, complaints, verdict }
}

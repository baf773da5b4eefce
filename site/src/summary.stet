// The answer at the top of the page: what to do next, and where.
import ./doubts { Doubt }
import ./logs { Opened }
import ./verdicts
import ./wording

pub view Summary(opened: Opened) {
  report = opened.report

  <section class={report.verdict.tone} class.summary={true} aria-label="Verdict">
    if opened.latex is some(log) {
      <p class="facts">"{log.name} · {wording.describe_run(report.run)}"</p>
    }
    if opened.bibliography is some(log) {
      <p class="facts">"{log.name} · {wording.describe_build(opened.built)}"</p>
    }
    <h1 id="verdict" tabindex="-1">{report.verdict.headline}</h1>
    if report.complaints.first_where(it => it.kind.urgency == :error) is some(first)
        and first.place.file is not none {
      <p class="start">
        "Start in "
        <strong>{wording.describe_place(first.place)}</strong> if first.place.chapter
            is some(chapter) {
          " in {chapter}"
        }
      </p>
    }
    if opened.latex is not none or report.verdict != :partial_log {
      <p class="explanation">
        {verdicts.explain(report.verdict)}
        if report.verdict == :rerun_and_fix and report.complaints.any(it => it.is_unfound) {
          " So will any key that BibTeX or Biber didn't find."
        }
      </p>
    }
    if opened.latex is none {
      <p class="explanation">
        "This is just the bibliography's log. Paste LaTeX's log too, or drop its .log file, to see the rest."
      </p>
    }
    if report.files.positions.first()?.doubt is some(:unbalanced) {
      <p class="doubts">{Doubt.unbalanced.reason()}</p>
    }
    uncertain = report.complaints.count(it => it.place.doubt is not none)
    if uncertain > 0 {
      <p class="doubts">
        "The file is uncertain for {uncertain.with_noun("complaint", "complaints")}. "
        "Press a place that has a dashed outline to see why."
      </p>
    }
  </section>
}

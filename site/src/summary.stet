// The answer at the top of the page: what to do next, and where.
import ./nesting { Doubt }
import ./report { Report }
import ./verdicts
import ./wording

pub view Summary(name: Str, report: Report) {
  <section class={report.verdict.tone} class.summary={true} aria-label="Verdict">
    <p class="facts">"{name} · {wording.describe_run(report.run)}"</p>
    <h1 id="verdict" tabindex="-1">{report.verdict.headline}</h1>
    if report.complaints.first_where(it => it.kind == :error) is some(first)
        and first.place.file is not none {
      <p class="start">
        "Start in "
        <strong>{wording.describe_place(first.place)}</strong> if first.place.chapter
            is some(chapter) {
          " in {chapter}"
        }
      </p>
    }
    <p class="explanation">{verdicts.explain(report.verdict)}</p>
    if report.files.positions.first()?.doubt is some(:unbalanced) {
      <p class="doubts">{Doubt.unbalanced.reason()}</p>
    }
    uncertain = report.complaints.count(it => it.place.doubt is not none)
    if uncertain > 0 {
      <p class="doubts">
        "The file is uncertain for {uncertain.with_noun("complaint", "complaints")}. "
        "Press a place that has a dashed outline to see why."
      </p>
    }
  </section>
}

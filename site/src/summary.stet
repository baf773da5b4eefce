// The answer at the top of the page: what to do next, and where.
import ./report { Report }
import ./verdicts
import ./wording

pub view Summary(name: Str, report: Report) {
  <section class={report.verdict.tone} class.summary={true} aria-label="Verdict">
    <p class="facts">"{name} · {wording.describe_run(report.run)}"</p>
    <h1 id="verdict" tabindex="-1">{report.verdict.headline}</h1>
    if report.complaints.first_where(it => it.kind == :error) is some(first)
        and first.place.file is not none {
      <p class="start">"Start in " <strong>{wording.describe_place(first.place)}</strong></p>
    }
    <p class="explanation">{verdicts.explain(report.verdict)}</p>
  </section>
}

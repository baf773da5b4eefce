// The first screen, which asks for a log.
import uploads
import ./desk
import ./samples { Sample }

pub view Welcome() {
  <div class="welcome">
    <section>
      <h1>"Which file do I " <em>"actually"</em> " need to open?"</h1>
      <p class="lead">
        "Paste your thesis's LaTeX log. You'll get a short list of what to fix and in which chapter, "
        "with the real errors set apart from their aftermath."
      </p>
      <PasteForm/>
    </section>
    <section>
      <Specimen/>
      <h2>"Or try a sample"</h2>
      for sample in Sample.all {
        <button
          class="plain sample"
          aria-label={sample.title}
          on.click={desk.open("Sample: {sample.title}", sample.log)}
        >
          <strong>{sample.title}</strong>
          <span class="muted">{sample.summary}</span>
        </button>
      }
    </section>
  </div>
}

// A paste is decoded at once by the page. The button is for keyboards that insert text without one.
view PasteForm() {
  var draft = ""

  <form on.submit={desk.paste(@draft)}>
    <textarea
      aria-label="Your log"
      placeholder="Paste the whole log here, or drop the .log and .blg files"
      spellcheck="false"
      autofocus
      value={edit @draft}
    ></textarea>
    <div class="row">
      <button class="primary" disabled={@draft.is_blank()}>"Decode"</button>
      <uploads.FileButton accept=".log,.blg,.txt" on.files={desk.open_file(value)}>
        "Open a .log or .blg file"
      </uploads.FileButton>
      <small class="muted">"Your log never leaves this browser."</small>
    </div>
  </form>
}

view Specimen() {
  <figure aria-label="An example of a log and what it means">
    <pre>
      "[12] [13 <./figures/rig.pdf>]) " <b>"(./chapters/resu\nlts.tex"</b>
      "\n! Undefined control sequence.\nl.41 in July" <s>")"</s> " the discharge peaked at \\SI"
    </pre>
    <figcaption>"Open " <b>"chapters/results.tex"</b> " at line 41."</figcaption>
  </figure>
}

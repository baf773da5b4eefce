// The log itself, so that she can check any answer against it.
import icons { Icon }
import extra/code_view
import widgets/dialog
import widgets/tabs
import ./complaints { Source }
import ./desk
import ./logs { Opened }
import ./paths
import ./places
import ./report { Report }

table Form     | title: Str         | source: Source {
  unwrapped    | "Unwrapped"        | :latex
  original     | "As TeX wrote it"  | :latex
  bibliography | "Bibliography log" | :bibliography
}

// This many pixels of the log show above the complaint.
const lead_in = 160.0

pub view Reader(opened: Opened, source: Source, entry: Int) {
  var form: Form = if source == :latex { :unwrapped } else { :bibliography }
  live forms = Form.all.filter(it => opened.log_from(it.source) is not none)
  live number = match source {
    :latex => opened.report.run.entries.get(entry)?.number else 1
    :bibliography => entry + 1
  }

  // Nothing is marked in the other log.
  live complaint = opened.report.complaints.first_where(
    it => it.entry == entry and it.source == source and source == @form.source
  )

  task reveal_entry {
    restart on @form

    if @form.source != source { return }
    await next_draw()
    match @form {
      :unwrapped => Window.scroll_to_row("unwrapped", "{entry}", -lead_in)
      :original | :bibliography => Window.scroll_to_row("original", "{@number}", -lead_in)
    }
  }

  // A paste doesn't leave a dialog, so the page's own handler wouldn't hear it.
  <dialog.Sheet
    side={:right}
    on.paste={desk.paste(event.text)}
    class="reader"
    aria-label="The log"
    on.close={desk.close_reader()}
  >
    <div class="bar">
      <tabs.Tabs
        id="forms"
        aria-label="Form of the log"
        items={@forms}
        selected={@form}
        on.select={@form = value}
      >
        view label(choice) { {choice.title} }
      </tabs.Tabs>
      <button class="ghost icon" aria-label="Close the log" on.click={desk.close_reader()}>
        <Icon name={icons.x}/>
      </button>
    </div>
    if @complaint?.place.doubt is some(doubt) {
      <p class="alert warning">"This place is uncertain. {doubt.reason()}"</p>
    }
    <tabs.Panel id="forms" class="panel">
      match @form {
        :unwrapped => <Unwrapped report={opened.report} marked={@complaint?.entry}/>
        :original | :bibliography => <code_view.Lines
          key={@form.name}
          id="original"
          title="The original log"
          text={opened.log_from(@form.source)?.text else ""}
          marked={@complaint.map(_ => (@number, @number))}
        />
      }
    </tabs.Panel>
  </dialog.Sheet>
}

// Names the innermost file that's open as an entry begins.
fn file_at(report: Report, at: Int) -> Text {
  position = report.files.positions[at]
  name =
    position.visit.map(visit => paths.base_name(report.files.visits[visit].path)) else return ""
  if position.doubt is none { name } else { "? {name}" }
}

view Unwrapped(report: Report, marked: Int?) {
  live start = marked else 0
  live end = marked.map(at => places.message_end(report.run.entries, at)) else 0

  <p class="hint">
    "The margin names the file that's open as each line begins. " <mark>"Quoted text"</mark>
    " is from your document, and its parentheses don't count."
  </p>
  <div id="unwrapped" tabindex="0" role="region" aria-label="The unwrapped log">
    for at, line in report.run.entries key at row_height 21 {
      file = file_at(report, at)
      <div
        class="line"
        class.marked={@start <= at < @end}
        class.new-file={at > 0 and file != file_at(report, at - 1)}
      >
        <span class="file">{file}</span>
        <span class="line-number">"{line.number}"</span>
        <span class="text" class.speaks={line.role is :start(_) | :message}>
          if line.role is :quote | :open_quote { <Quote text={line.text}/> } else { {line.text} }
        </span>
      </div>
    }
  </div>
}

view Quote(text: Str) {
  words = text.trim_start()

  {text[..text.size - words.size]}
  if not words.is_empty() { <mark>{words}</mark> }
}

import test_tabs { css, open_tab }
import ./agenda
import ./answers { places_in }
import ./fixtures { bibtex_log, whole }
import ./logs { Log }
import ./page_steps { marked }
import ./typesetter { Step, typeset }
import ./wording

const banner = "This is XeTeX, Version 3.141592653-2.6-0.999996\n"

const written =
  "Output written on thesis.xdv (90 pages, 9000 bytes).\nTranscript written on thesis.log.\n"

const fatal = `xdvipdfmx:fatal: Unable to open "thesis.pdf".`
const no_pdf = "\n\nNo output PDF file written.\n"

test "a run isn't clean if xdvipdfmx then fails, unless a clean run follows" with test_tabs {
  run = "{banner}(./thesis.tex (./intro.tex [1]) )\n{written}"
  tab = open_tab("/")
  tab.paste(css("h1"), "{run}{fatal}{no_pdf}")
  expect tab.texts(css("h1, .start, .doubts, .item :is(h3, .count, .spot, samp)")) == [
    "Fix the first error, then run again",
    "The PDF couldn't be written",
    "Whole document",
    "! {fatal}",
  ]
  tab.click(css(".spot"))
  expect tab.texts(css(".marked :is(.line-number, .text)")) == ["5", fatal]

  tab.click("Close the log")
  tab.paste(css("h1"), "{run}{fatal}{no_pdf}{each(run, whole("(./thesis.tex)"))}")
  expect tab.texts(css("h1, .item")) == ["A clean run"]
}

test "XeTeX has finished if xdvipdfmx fails after it, and has stopped if it says so itself"
    with test_tabs {
  (end, facts) = each(
    ("Output written on thesis.xdv (90 pages, 9000 bytes).\n{fatal}", "90 pages"),
    (
      "Error 256 (driver return code) generating output;\nfile thesis.pdf may not be valid.",
      "stopped before the end",
    ),
  )
  tab = open_tab("/")
  tab.paste(css("h1"), "{banner}(./thesis.tex (./intro.tex [1]) )\n{end}\n")
  expect tab.texts(css(".facts, .item h3"))
    == ["Pasted log · XeTeX · {facts}", "The PDF couldn't be written"]
  expect marked(tab) == ["thesis.tex", "intro.tex"]
}

type End = written | driver_code | cut_off
type When = during(step: u8) | after | after_bibtex | twice

test "wherever xdvipdfmx fails, that's the last error, once, and the rest keep their places" (
  steps: List<Step>,
  end: End,
  when: When,
  is_alone: Bool,
) {
  set_time_limit(120s)
  row = each(fatal, "xdvipdfmx:fatal: File `a).png' not found. Invalid UTF-8 in (./b.tex")
  said: Text = if is_alone { "{row}\n" } else { "{row}{no_pdf}" }
  var tex = typeset([], true, false, engine: :xetex)
  for at, step in steps + [Step.input(:short)] {
    tex.perform(step, at + 1)
    if when is :during(drawn) and at == Int(drawn) % (steps.size + 1) {
      tex.print_on_new_line("")
      tex.let_print(said)
    }
  }

  if end == :written { tex.finish() }
  tex.print_on_new_line("")
  if end == :driver_code {
    tex.let_print(
      "Error 256 (driver return code) generating output;\nfile a.pdf may not be valid.\n"
    )
  }

  match when {
    :during(_) => {}
    :after => tex.let_print(said)
    :after_bibtex => tex.let_print("{bibtex_log("")}{said}")
    :twice => tex.let_print("{said}{said}")
  }

  decoded = logs.receive(none, [Log { name: "", text: tex.log() }]).report
  errors = agenda.make_agenda(decoded.complaints).filter(item => item.topic.kind == :error)
  expect errors.last()?.complaints
      .map(it => (it.subject, it.message, wording.describe_place(it.place)))
    == [("The PDF couldn't be written", row, "Whole document")]
  expect decoded.verdict == :fix_errors
  expect decoded.complaints
      .filter(it => it.message != row)
      .sorted_by(it => it.entry)
      .map(it => (it.kind, it.place.file, it.place.line))
    == tex.truths
}

fn in_intro(body: Str) -> Text { "{banner}(./thesis.tex (./intro.tex{body}))\n{written}" }

test "xdvipdfmx may cut in on a row of chatter, or between an error and its line" {
  error = "\n! Oh.\nl.3 a\n\n\n"
  body = each(" [1{fatal}{no_pdf}]{error}", "{fatal}{error}", error.replace("l.3", "{fatal}\nl.3"))
  expect places_in(in_intro(body)) == ["intro.tex, line 3", "Whole document"]
}

test "her own text can't be xdvipdfmx's row" {
  body = each(
    "\nOverfull \\hbox (1pt too wide) detected at line 3\n{fatal}\n []\n\n",
    "\n! Oh.\nl.3 (a){fatal}\n\n\n",
  )
  expect places_in(in_intro(body)) == ["intro.tex, line 3"]
}

// Puts runs, places and items into words.
import ./complaints { Place }
import ./runs { Run }

pub fn describe_run(run: Run) -> Text {
  var facts: List<Text> = [run.engine else "the top is missing"]
  facts.push(match run.ending {
    :finished => (run.pages else 0).with_noun("page", "pages")
    :stopped => "stopped before the end"
    :cut_off => "the end is missing"
  })

  if run.earlier_runs > 0 { facts.push("the last of {run.earlier_runs + 1} runs") }
  facts.join(" · ")
}

// Every place that the page shows is worded here, so none can lose its mark of doubt.
pub fn describe_place(place: Place) -> Text {
  claim if place.doubt is not none { result.ends_with(" (uncertain)") }

  var words: Text = place.file
    else if place.doubt is none { "Whole document" } else { "Unknown file" }
  if place.line is some(line) { words.add(", line {line}") }
  if place.package is some(package) { words.add(", while loading {package}") }
  if place.doubt is not none { words.add(" (uncertain)") }
  words
}

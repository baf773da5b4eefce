// Reads back the decoder's answers, in forms that the tests of several subjects compare.
import ./all_clear
import ./logs { Log }
import ./outline
import ./report { Report }
import ./typesetter { Truth }
import ./wording

fn list_places(decoded: Report) -> List<Text> {
  decoded.complaints.map(it => wording.describe_place(it.place))
}

// The place of each complaint, as the page words it.
pub fn places_in(log: Str) -> List<Text> { list_places(report.decode(log)) }

// The run's facts, and then those places.
pub fn run_and_places(log: Str) -> List<Text> {
  decoded = report.decode(log)
  [wording.describe_run(decoded.run)] + list_places(decoded)
}

// The names of the parts that are "All clear", in alphabetical order.
pub fn clear_in(log: Str) -> List<Text> {
  decoded = logs.receive(none, [Log { name: "", text: log }]).report
  all_clear.find_clear(decoded, outline.make_outline(decoded)).keys().sorted()
}

// The complaints that aren't in doubt, in the form of the stand-in for TeX's notes.
pub fn certain_places(log: Str) -> List<Truth> {
  report.decode(log).complaints
    .filter(it => it.place.doubt is none)
    .sorted_by(it => it.entry)
    .map(it => (it.kind, it.place.file, it.place.line))
}

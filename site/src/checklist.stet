// The list as plain text, to keep beside an editor or send to someone who can help.
import ./agenda
import ./all_clear
import ./complaints { Complaint }
import ./outline
import ./report { Report }
import ./wording

fn list_places(complaints: [Complaint]) -> Text {
  wording.spots_of(complaints).map(spot => spot.text()).join("; ")
}

pub fn write(report: Report) -> Text {
  var text = "{report.verdict.headline}\n"
  for at, item in agenda.make_agenda(report.complaints) {
    text.add("\n{at + 1}. {wording.title(item)}\n")
    if item.topic.kind.urgency == :error {
      text.add("   {list_places(item.to_fix())}\n")
      continue
    }

    for group in agenda.group_repeats(item.complaints) {
      note = if group.is_unfound() { " ({wording.unfound_note})" } else { "" }
      text.add("   - {group.subject}{note} — {list_places(group.complaints)}\n")
    }
  }

  parts = outline.make_outline(report)
  clear = all_clear.find_clear(report, parts)
  marked = outline.in_tree_order(parts).filter(name => clear.has(name))
  if not marked.is_empty() { text.add("\nAll clear: {marked.join("; ")}\n") }
  text
}

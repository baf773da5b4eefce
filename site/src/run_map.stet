// Draws the run's timeline. It only repeats the list, so screen readers and the Tab key skip it.
import ./desk
import ./paths
import ./report { Report }
import ./timeline
import ./wording

pub view RunMap(report: Report) {
  live layout = timeline.lay_out(report)

  if @layout.bars.is_empty() { return }
  <figure aria-hidden="true">
    <div class="track pins">
      for pin in @layout.pins key pin.step {
        complaint = pin.complaint
        <button
          class="plain pin tone-{complaint.kind.urgency.name}"
          class.hollow={complaint.cause is not none}
          tabindex="-1"
          aria-label="Show in the log"
          title="{complaint.subject} · {wording.describe_place(complaint.place)}"
          style.margin-left="{@layout.percent(pin.step)}%"
          style.width="{@layout.percent(1)}%"
          on.click={desk.show_entry(:latex, complaint.entry)}
        ></button>
      }
    </div>
    <div class="track">
      for at, bar in @layout.bars key at {
        <div
          class="file-bar"
          class.chosen={desk.chosen_part == bar.path}
          title={bar.path}
          style.grid-row="{bar.row + 1}"
          style.margin-left="{@layout.percent(bar.from)}%"
          style.width="{@layout.percent(bar.to - bar.from)}%"
        >
          {(desk.parts.get(bar.path)?.label else paths.base_name(bar.path)).trim_suffix(".tex")}
        </div>
      }
    </div>
    <figcaption>
      "The run from left to right, with each file under the one that opened it. "
      if @layout.pins.size < report.complaints.count(it => it.source == :latex) {
        "Each pin is the most urgent complaint near it."
      } else if not @layout.pins.is_empty() {
        "Each pin is a complaint, and a hollow one is likely aftermath."
      }
    </figcaption>
  </figure>
}

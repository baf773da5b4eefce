// Lays out a run from left to right, with a bar for each file and a pin for each complaint.
// Distances are in steps and not in lines, since most of a log's lines are about packages.
import ./complaints { Complaint }
import ./nesting { Visit }
import ./paths
import ./report { Report }

// Each change of file makes room for a label.
const steps_per_file = 4
const most_rows = 5
const most_pins = 90

pub data Bar { path: Text, row: Int, from: Int, to: Int }
pub data Pin { step: Int, complaint: Complaint }
pub data Timeline { bars: List<Bar>, pins: List<Pin>, steps: Int }

// Returns the visits to her files and her bibliography that are open, from the outermost in.
fn open_visits(innermost: Int?, visits: [Visit]) -> List<Int> {
  var open = List<Int>(), next = innermost
  while next is some(at) {
    path = visits[at].path
    if paths.origin(path) == :own or paths.extension(path) == "bbl" { open.push(at) }
    next = visits[at].outer.visit
  }

  open.reverse()
  open.truncate(most_rows)
  open
}

// Where pins would crowd each other, the most urgent one stands for its neighbors.
fn thin_out(pins: [Pin], steps: Int) -> List<Pin> {
  var kept = List<Pin>()
  for crowd in pins.chunks_by(pin => pin.step * most_pins / steps) {
    if crowd.min_by(pin => Int(pin.complaint.kind)) is some(pin) { kept.push(pin) }
  }

  kept
}

pub fn lay_out(report: Report) -> Timeline {
  visits = report.files.visits
  by_entry = Map.of(
    report.complaints.filter(it => it.source == :latex),
    complaint => (complaint.entry, complaint),
  )
  var bars = Map<Int, Bar>(), pins = List<Pin>(), step = 0
  var innermost: Int? = none, open = List<Int>()
  for at, position in report.files.positions {
    from = step

    // TikZ reads the whole thesis again for each picture, so an inner run's files get no bars.
    if position.visit != innermost and report.run.entries[at].is_own() {
      innermost = position.visit
      before = replace(edit open, open_visits(innermost, visits))
      if open != before and not open.is_empty() { step += steps_per_file }
    }

    if by_entry.get(at) is some(complaint) {
      pins.push(Pin { step, complaint })
      step += 1
    }

    if step == from { continue }
    for row, visit in open {
      bars.get_or_insert(visit, Bar { path: visits[visit].path, row, from, to: step }).to = step
    }
  }

  Timeline { bars: bars.values(), pins: thin_out(pins, step), steps: step }
}

pub fn Timeline.percent(self, steps: Int) -> F64 { 100.0 * F64(steps) / F64(@steps) }

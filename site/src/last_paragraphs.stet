// TeX reports a box when its paragraph ends, and a file's last paragraph may only end after the
// file has closed.
import ./complaints { Complaint, Place }
import ./cues
import ./entries { Entry }
import ./nesting { Position, Trace }
import ./paths
import ./phrases

// Reads the lines of a box that's "at lines 1--44".
fn read_range(entry: Entry) -> (Int, Int)? {
  if entry.role is not :start(:hbox | :vbox) { return none }
  (try phrases.number_after(entry.text, "at lines "), try phrases.number_after(entry.text, "--"))
}

// Whether the last thing in an entry is the ")" of a file, and not that of a remark.
fn ends_with_close(entry: Entry, before: Position, after: Position) -> Bool {
  rest = entry.text.trim_end().strip_suffix(")") else return false
  after.last_closed != before.last_closed and cues.find_cues(rest).last() != :loose_open
}

// Finds the boxes that follow a file's close, with only blank rows and boxes of the same range
// between. What another run prints doesn't come between.
pub fn find_boxes_after_close(entries: [Entry], positions: [Position]) -> Set<Int> {
  var boxes = Set<Int>(), last_words = Map<Int?, Int>()
  for at, entry in entries {
    above = last_words.get(entry.inner_run) else at
    is_blank = entry.role.is_chatter() and entry.text.is_blank()
    if is_blank or (entry.role == :quote and boxes.has(above)) { continue }
    if read_range(entry) is some(range)
        and (ends_with_close(entries[above], positions[above], positions[at])
          or (boxes.has(above) and read_range(entries[above]) == range)) {
      boxes.add(at)
    }

    last_words[entry.inner_run] = at
  }

  boxes
}

// Makes a line's place uncertain if its paragraph may be from another file. One that ends on an
// earlier line than it began must be, and is moved to a file of hers that has just closed.
pub fn move_box(edit box: Complaint, first: Entry, files: Trace, after_close: Set<Int>) {
  if first.role != :start(:hbox) { return }
  (from, to) = read_range(first) else return
  position = files.positions[box.entry]
  if after_close.has(box.entry)
      and position.last_closed is some(closed)
      and paths.origin(files.visits[closed].path) == :own {
    file = files.visits[closed].path
    if from > to {
      box.place = Place { file, line: from, chapter: position.chapter, doubt: :spans_files }
    } else {
      box.place.doubt = :after_close(file)
    }
  } else if from > to and box.place.package is none {
    box.place.doubt = :spans_files
  }
}

// LaTeX only misses an environment's \end when the document ends. It gives the line of the \begin,
// but not its file.
import ./complaints { Complaint, Place }
import ./entries { Entry }
import ./nested_places { by_nesting, is_outside_packages }
import ./nesting { Position, Trace, Visit }
import ./openings
import ./paths
import ./phrases

// Reads "\begin{itemize} on input line 57 ended by \end{document}", and returns the name and line.
pub fn read_left_open(complaint: Complaint) -> (Str, Int)? {
  if complaint.kind != :error or not complaint.message.contains(` ended by \end{document}`) {
    return none
  }

  name = try phrases.between(complaint.message, `LaTeX Error: \begin{`, "} on input line ")
  (name, try phrases.number_after(complaint.message, " on input line "))
}

// Lists her source files once each, in the order that they were opened.
fn list_sources(visits: [Visit]) -> Set<Text> {
  claim every visit in visits { paths.origin(visit.path) != :own or result.has(visit.path) }
  claim every path in result { paths.origin(path) == :own }

  var sources = Set<Text>()
  for visit in visits {
    if paths.origin(visit.path) == :own { sources.add(visit.path) }
  }

  sources
}

// An environment that's left open is at the line of its \begin. It only has a file if she has no
// other that it could be in, and is otherwise uncertain.
pub spec fn is_at_begin(complaint: Complaint, position: Position, visits: [Visit]) -> Bool {
  (_, line) = read_left_open(complaint) else return true
  complaint.place.line == line and match complaint.place.file {
    none => complaint.place.doubt is not none
    some(file) => every at, visit in visits {
      at >= position.visits_so_far or paths.origin(visit.path) != :own or visit.path == file
    }
  }
}

// Finds the \begin of an environment that's left open, given its error at the place where TeX
// stopped. Returns none for any other complaint.
fn locate_begin(complaint: Complaint, entries: [Entry], files: Trace) -> Place? {
  claim (result is none) == (read_left_open(complaint) is none)
  claim if result is some(place) {
    is_at_begin(Complaint { ..complaint, place }, files.positions[complaint.entry], files.visits)
      and is_outside_packages(place)
      and place.chapter is none
      and (files.positions[complaint.entry].doubt is none or place.doubt is not none)
  }

  (name, line) = try read_left_open(complaint)
  position = files.positions[complaint.entry]
  var sources = list_sources(files.visits[..position.visits_so_far])

  // An error may name a file that the log has lost the opening of.
  if complaint.place.file is some(file) and paths.origin(file) == :own { sources.add(file) }

  // Others of her files may have opened above a log that has lost its banner.
  if openings.read_banner(entries[0].text) is not none and sources.keys() is [file] {
    return Place { file, line, doubt: by_nesting(files.visits, position, none).doubt }
  }

  Place { line, doubt: :left_open(name, sources.keys()) }
}

pub fn move_to_begin(edit complaint: Complaint, entries: [Entry], files: Trace) {
  begin = locate_begin(complaint, entries, files) else return
  complaint.moved_from = replace(edit complaint.place, begin)
}

// LaTeX only misses an environment's \end when the document ends. It gives the line of the \begin,
// but not its file.
import ./complaints { Complaint }
import ./nesting { Visit }
import ./paths
import ./phrases

// Reads "\begin{itemize} on input line 57 ended by \end{document}", and returns the name and line.
pub fn read_left_open(complaint: Complaint) -> (Str, Int)? {
  if complaint.kind != :error or not complaint.message.contains(` ended by \end{document}`) {
    return none
  }

  name = try phrases.between(complaint.message, `LaTeX Error: \begin{`, "} on input line ")
  (name, try phrases.number_after(complaint.message, " on input line "))
}

// Lists her source files once each, in the order that they were opened.
pub fn list_sources(visits: [Visit]) -> Set<Text> {
  claim every visit in visits { paths.origin(visit.path) != :own or result.has(visit.path) }
  claim every path in result { paths.origin(path) == :own }

  var sources = Set<Text>()
  for visit in visits {
    if paths.origin(visit.path) == :own { sources.add(visit.path) }
  }

  sources
}

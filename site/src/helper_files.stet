// Which files are safe to delete. An extension doesn't tell, since a program's results may be in an
// .out file too, but LaTeX names its lists after the run.
import ./entries { Entry }
import ./file_types
import ./nesting { Visit }
import ./paths

// Reads "No file X.aux.", and returns X.
pub fn read_missing_aux(entry: Entry) -> Text? {
  if entry.role != :start(:missing_file) { return none }
  missing = paths.tidy(entry.text.trim_prefix("No file ").trim_suffix("."))
  try missing.strip_suffix(".aux")
}

// The first .aux file that a run looks for is its own, and has its name.
pub fn find_job(entries: [Entry], visits: [Visit]) -> Text? {
  for visit in visits {
    if visit.path.strip_suffix(".aux") is some(job) { return job }
  }

  try entries.filter_map(read_missing_aux).first()
}

pub fn is_helper(path: Str, job: Text?) -> Bool {
  // Running LaTeX brings the file back, with no help from another program.
  claim if result {
    paths.extension(path).lower_ascii() is "aux" | "toc" | "lof" | "lot" | "loa" | "lol" | "loe"
      | "out" | "tdo" | "brf"
  }

  (name, some(ending)) = path.cut_last('.') else return false
  file_types.of_ending(ending.lower_ascii()) is :aux | :common_list | :rare_list
    and (ending == "aux" or job == name)
    and not paths.is_installed(path)
}

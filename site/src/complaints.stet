// A complaint is one error or warning, with the place that it came from.
import ./doubts { Doubt }

// These are in order, from the most urgent.
pub table Urgency | label: Str {
  error           | "Error"
  missing         | "Missing or wrong"
  warning         | "Worth a look"
  cosmetic        | "Cosmetic"
}

// These are in order too.
pub table Kind      | urgency: Urgency {
  error             | :error
  bib_error         | :error
  missing_file      | :missing
  citation          | :missing
  reference         | :missing
  duplicate_label   | :missing
  missing_character | :missing
  bibliography      | :warning
  index             | :warning
  rerun             | :warning
  warning           | :warning
  overfull          | :cosmetic
  font              | :cosmetic
  underfull         | :cosmetic
}

// A line of the file that minted wrote for a code listing.
pub data Listing { path: Text, line: Int? }

pub data Place {
  file: Text? = none,  // With no doubt, none means the document as a whole.
  line: Int? = none,
  chapter: Text? = none,
  package: Text? = none,     // The package that the file was loading at the time.
  listing: Listing? = none,  // Or the listing that it was setting.
  doubt: Doubt? = none,
}

// The source on each side of the point where TeX stopped.
pub data Excerpt { before: Text, after: Text = "" }

// Which log a complaint is from: LaTeX's, or else BibTeX's or Biber's.
pub type Source = latex | bibliography

pub data Complaint {
  kind: Kind,
  subject: Text,  // What it's about, such as a citation's key. Repeats have the same subject.
  message: Text = "",
  excerpt: Excerpt? = none,
  excess: u32 = 0,  // How far an overfull box sticks out, in hundredths of a point.
  place: Place = Place {},
  moved_from: Place? = none,  // Where TeX stopped, if the fault is known to be elsewhere.
  // LaTeX wrote its file, and would write it again.
  is_in_helper: Bool = false,
  cause: Text? = none,  // For a likely aftermath, the subject of the first error that set it off.
  is_unfound: Bool = false,  // It's a citation whose key BibTeX or Biber didn't find.
  source: Source = :latex,
  inner_run: Int? = none,  // It's from this run inside the thesis's.
  entry: Int = 0,  // The index of the entry where it begins, or of the row in a bibliography log.
}

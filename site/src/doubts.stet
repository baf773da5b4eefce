// Why a place is uncertain.

pub type Doubt =
  // The nesting is unknown.
  | no_file
  | lost_track
  | unbalanced
  // A name may be damaged.
  | unknown_path
  | odd_name
  // TeX may have left the file before it complains.
  | spans_files
  | after_close(file: Text)
  | left_open(environment: Text, sources: List<Text>)
  // Biber doesn't name her .bib file.
  | temporary_copy
  | several_sources

pub fn Doubt.reason(self) -> Text {
  match self {
    :no_file => "No file is open at this point, so part of the log may be missing."
    :lost_track => "Something earlier in the log may or may not have opened or closed a file."
    :unbalanced => "The log's parentheses don't add up, so part of it may be missing."
    :unknown_path => "The log never opens a file by this name, so the name may have lost its start."
    :odd_name =>
      "This file's name has no extension, so it may be cut short or run into other words."
    :spans_files => "This paragraph begins in one file and ends in another."
    :temporary_copy => "Biber names a temporary copy, and no .bib file is named above it."
    :several_sources =>
      "Biber names a temporary copy, which may be of any .bib file that's named above it."
    :after_close(file) =>
      "This comes just after {file} closes, so it may be from that file's last paragraph."
    :left_open(_, _) => "LaTeX gives the line of the \\begin, but doesn't say which file it's in."
  }
}

// What a file's ending says about who makes it.

// An index or a glossary, with what builds it and the words for her entries in it.
pub table Index | builder: Str     | list: Str      | entry: Str {
  subjects      | "makeindex"      | "index"        | `\index`
  nomenclature  | "makeindex"      | "nomenclature" | `\nomenclature`
  glossary      | "makeglossaries" | "glossary"     | "glossary"
  acronyms      | "makeglossaries" | "acronym"      | "acronym"
}

pub type FileType =
  | source
  | package
  | listing  // minted writes these for her code listings.
  // LaTeX writes these as it runs. The verdict on deleting them only names the common ones.
  | aux
  | common_list
  | rare_list
  // Other programs build these.
  | bibliography
  | index(Index)
  | unknown

// The ending has no dot, and is only known in lower case.
pub table of_ending(ending: Str) -> FileType {
  "tex" or "ltx" or "tikz" or "pgf" or "pdf_tex" or "txt" => :source
  "sty" or "cls" or "clo" or "def" or "cfg" or "fd" => :package
  "ldf" or "bbx" or "cbx" or "lbx" or "dfu" or "mkii" => :package
  "pygtex" or "pygstyle" or "minted"        => :listing
  "aux"                                     => :aux
  "toc" or "lof" or "lot" or "out"          => :common_list
  "loa" or "lol" or "loe" or "tdo" or "brf" => :rare_list
  "bbl"                                     => :bibliography
  "ind"                                     => :index(:subjects)
  "nls"                                     => :index(:nomenclature)
  "gls"                                     => :index(:glossary)
  "acr"                                     => :index(:acronyms)
  else                                      => :unknown
}

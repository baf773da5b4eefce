// Makes a whole log, with its first and last lines.
pub fn whole(body: Str) -> Text {
  "{begun(body)}\nOutput written on thesis.pdf (3 pages, 900 bytes).\n"
}

// Makes a log that's cut off before its end.
pub fn begun(body: Str) -> Text { "This is pdfTeX, Version 3.141592653\n{body}" }

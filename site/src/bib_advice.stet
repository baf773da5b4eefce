// What to do about BibTeX's and Biber's errors, in plain words.

// An error gets this advice if its message holds any of the signs.
data Advice { signs: List<Text>, words: Text }

const known: List<Advice> = [
  Advice {
    signs: [`I found no \bibdata command`],
    words: "If you use biblatex, it usually needs Biber, not BibTeX, so have your editor run that. Otherwise your thesis needs a \\bibliography command that names your .bib file.",
  },
  Advice {
    signs: [`I found no \citation commands`],
    words: "BibTeX saw nothing cited. Add a \\cite and run LaTeX first, or run Biber if you use biblatex.",
  },
  Advice {
    signs: [`I found no \bibstyle command`, "open style file", "I found no style file"],
    words: "BibTeX needs a style that's installed. Check the name in your \\bibliographystyle command, or run Biber if you use biblatex.",
  },
  Advice {
    signs: ["open database file", "I found no database files", ".bib'!"],
    words: "Check the name, its capitals and its folder in your \\bibliography or \\addbibresource command. Then run LaTeX first.",
  },
  Advice {
    signs: ["Illegal, another"],
    words: "Your thesis has this command twice, or its class already has it. Keep just one.",
  },
  Advice {
    signs: ["Repeated entry"],
    words: "An earlier entry has the same key. Keep one of them, or give each its own key.",
  },
  Advice {
    signs: ["Case mismatch"],
    words: "One key is cited with different capitals. Spell it the same way everywhere.",
  },
  Advice {
    signs: ["any commas", "a comma at the end"],
    words: "Look at the names in that entry of your .bib file. Put \"and\" between people, not commas, and braces around an organization.",
  },
  Advice {
    signs: [
      "I was expecting",
      "You're missing",
      "immediately follows",
      "Unbalanced braces",
      "Illegal end of database file",
      "syntax error",
    ],
    words: "Look for a missing comma, brace or quotation mark in this entry or the one above it. Each field but the last has to end with a comma.",
  },
  Advice {
    signs: ["control file version"],
    words: "Your Biber and your biblatex don't match. Update both together.",
  },
  Advice {
    signs: [".bcf", "open auxiliary file"],
    words: "This needs a file that LaTeX writes. Run LaTeX to the end first, and build the bibliography from the same folder.",
  },
]

pub fn advise(message: Str) -> Text? {
  known.first_where(advice => advice.signs.any(sign => message.contains(sign)))?.words
}

// What TeX's errors mean, in plain words.
import ./pdf_driver

pub data Diagnosis {
  signs: List<Text>,  // An error has this diagnosis if its message holds any of these.
  title: Text,        // A "%" stands for the command, file or environment at fault.
  advice: Text,
  is_symptom: Bool = false,  // TeX often says this only because an earlier error confused it.
}

// This stands for the message of an error that has none of its own.
pub const no_heading = "TeX stopped here."

const diagnoses: List<Diagnosis> = [
  // This comes first, since the driver's words may hold any other sign.
  Diagnosis {
    signs: [pdf_driver.xetex_words, pdf_driver.xdvipdfmx_start],
    title: "The PDF couldn't be written",
    advice: "Close any program that has the PDF open. Otherwise it's usually a font or a picture, which the terminal's output names.",
  },
  Diagnosis {
    signs: ["Undefined control sequence"],
    title: "Unknown command %",
    advice: "Check its spelling, or load the package that defines it.",
  },
  Diagnosis {
    signs: ["Error: Environment "],
    title: "Unknown environment %",
    advice: "Check its spelling, or load the package that defines it.",
  },
  Diagnosis {
    signs: ["' not found", "I can't find file", "Unable to load picture"],
    title: "Can't find %",
    advice: "Check the name and its capitals. Paths start from the main file's folder. A .sty or .cls file may need installing.",
  },
  Diagnosis {
    signs: ["Unicode character", "Invalid UTF-8"],
    title: "A character that LaTeX can't set",
    advice: "It was probably pasted in, and may be invisible. Retype that spot, or use the LaTeX command for it.",
  },
  Diagnosis {
    signs: ["File ended while scanning"],
    title: "% is never closed",
    advice: "TeX reached the end of the file still looking for a closing brace or an \\end. Search for the quoted text, which is where it starts.",
  },
  Diagnosis {
    signs: ["Incomplete \\if"],
    title: "An \\if is never closed",
    advice: "TeX skipped everything from the line that the message gives, looking for a \\fi. If there's no \\if there, put \\protect before a command in a heading or caption.",
  },
  Diagnosis {
    signs: ["already defined"],
    title: "% is defined twice",
    advice: "Pick another name, or use \\renewcommand if you mean to replace it. Two packages may also clash.",
  },
  Diagnosis {
    signs: ["Option clash"],
    title: "A package is loaded twice, with different options",
    advice: "Load it once. If your class loads it, put \\PassOptionsToPackage before \\documentclass.",
  },
  Diagnosis {
    signs: ["TeX capacity exceeded"],
    title: "TeX ran out of room",
    advice: "This is nearly always a command that calls itself, or a file that inputs itself.",
  },
  Diagnosis {
    signs: [no_heading],
    title: "TeX stopped without naming an error",
    advice: "Press the place, and read just above it in the log. It's usually an error in Lua code, or a \\show that was left in.",
  },
  Diagnosis {
    signs: ["Emergency stop", "Fatal error occurred"],
    title: "TeX gave up",
    advice: "Check that the main file ends with \\end\{document}, and that every file that it names is there.",
  },
  Diagnosis {
    signs: ["Paragraph ended before"],
    title: "% is missing its closing brace",
    advice: "The paragraph ended first. Look above this line for the quoted text, and close the brace.",
    is_symptom: true,
  },
  Diagnosis {
    signs: ["Missing $ inserted", "Display math should end", "Bad math environment"],
    title: "Math and text are mixed up",
    advice: "A _ or ^ or a math command is outside $…$, or a $ has no partner. For an underscore in text, write \\_.",
    is_symptom: true,
  },
  Diagnosis {
    signs: [" ended by \\end"],
    title: "A \\begin and its \\end don't match",
    advice: "The message gives the line of the \\begin. Check that it has an \\end with the same name.",
    is_symptom: true,
  },
  Diagnosis {
    signs: ["Misplaced alignment tab"],
    title: "An & outside a table",
    advice: "For an ampersand in text, write \\&.",
    is_symptom: true,
  },
  Diagnosis {
    signs: ["Extra alignment tab", "Misplaced \\", "Missing \\cr"],
    title: "A table's row doesn't fit its columns",
    advice: "Count the & signs in this row, and check that the row above ends with \\\\.",
    is_symptom: true,
  },
  Diagnosis {
    signs: [
      "Too many }",
      "xtra }",
      "Missing }",
      "Missing \{",
      "\\endgroup",
      "\\endcsname",
      "\\right",
    ],
    title: "A brace or bracket has no partner",
    advice: "Count the braces, and any \\left and \\right, on this line and the few above it.",
    is_symptom: true,
  },
  Diagnosis {
    signs: ["Lonely \\item", "missing \\item"],
    title: "A list and its items don't match",
    advice: "Each \\item has to be inside a list, and each list has to begin with an \\item.",
    is_symptom: true,
  },
  Diagnosis {
    signs: ["no line here to end"],
    title: "A line break with no line to break",
    advice: "Remove the \\\\. For vertical space, use \\vspace or \\bigskip.",
    is_symptom: true,
  },
  Diagnosis {
    signs: ["Missing number", "Illegal unit of measure"],
    title: "A number or its unit is missing",
    advice: "A length such as 2cm was expected. If a [ follows a \\\\ here, put \{} between them.",
    is_symptom: true,
  },
  Diagnosis {
    signs: ["Missing \\begin\{document}"],
    title: "Text before \\begin\{document}",
    advice: "Look for a stray character in the preamble.",
    is_symptom: true,
  },
  Diagnosis {
    signs: ["\\caption outside float", "Not in outer par mode"],
    title: "A figure or its caption is out of place",
    advice: "A caption belongs in a figure or a table, and those can't go inside a box or each other.",
    is_symptom: true,
  },
]

pub fn diagnose(message: Str) -> Diagnosis? {
  diagnoses.first_where(diagnosis => diagnosis.signs.any(sign => message.contains(sign)))
}

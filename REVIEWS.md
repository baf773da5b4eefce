# Reviews

## 2027-01-08, of 4a2ca67

I built the site and pasted or dropped some 60 logs in Chromium: the ticket's cases 1, 6 and 7, one
run inside another, the same log twice, quotes that look like files, cut logs, CRLF, bibliography
logs in each order, reloads, and most of the gaps that README.md names. 1,500 damaged samples gave no
panic, and no mark beside a count. An 18 MB log opened in 9 seconds. There's no TeX here, so every log
is written from memory of its format.

### Bugs, worst first

**1. A run of LaTeX inside the thesis's run hides its errors, and gives "A clean run".** A terminal
shows this when the thesis builds a figure or a title page by `\write18{pdflatex figure}`:

    This is pdfTeX, Version 3.141592653
    (./thesis.tex (./chapters/methods.tex
    This is pdfTeX, Version 3.141592653
    (./figure.tex [1] )
    Output written on figure.pdf (1 page, 900 bytes).
    ! Undefined control sequence.
    l.41 the peak was \SI
                         {3}{m}
    [1]) )
    Output written on thesis.pdf (90 pages, 9000 bytes).

- Right: "Fix the first error", at chapters/methods.tex, line 41, with no mark on that file or on
  thesis.tex. README.md says that such a banner begins no new run, and that she's never reassured
  over an error.
- Seen: "A clean run", "1 page", no item, and "All clear: thesis.tex; chapters/methods.tex;
  figure.tex". The only hint is the notice that the parentheses don't add up, though they do.
- If the inner run opens `./thesis.tex` and writes thesis-figure0.pdf, as TikZ's does outside batch
  mode, it's "A clean run" and "All clear: thesis.tex" with no notice. Then an error above the inner
  run is lost too. An inner run in batch mode, which prints little but its banner, is read rightly.

**2. An error in rescanned text gets a wrong line, as certain, and a second error that never
happened.** Inside `\scantokens`, which packages use too, TeX shows the rescanned text as "l.1" above
the file's own line:

    This is pdfTeX, Version 3.141592653
    (./thesis.tex (./chapters/methods.tex
    ! Undefined control sequence.
    l.1 \foo
            
    l.55 \scantokens{\foo}
                          
    [1]) )
    Output written on thesis.pdf (90 pages, 9000 bytes).

- Right: one error, at chapters/methods.tex, line 55. TeX stopped once, and counts are to be exact.
- Seen: "Start in chapters/methods.tex, line 1", a second item "TeX stopped without naming an error"
  at line 55, and a count of 2. With `-file-line-error` the line is right, but the second error stays.

**3. A file with a warning is "All clear" if another file has an error about the same picture.** A
picture that's set with `[draft]` gets just the warning:

    This is pdfTeX, Version 3.141592653
    (./thesis.tex (./intro.tex

    LaTeX Warning: File `map.png' not found on input line 5.

    ) (./methods.tex
    ! LaTeX Error: File `map.png' not found.
    l.9 \includegraphics{map.png}
                                 
    ) )
    Output written on thesis.pdf (90 pages, 9000 bytes).

- Right: intro.tex, line 5 is listed, and intro.tex has no mark. The warning is from another file and
  line, so it's no echo of that error, and the ticket marks only a file with no complaint.
- Seen: only methods.tex, line 9 is listed, and the list ends with "All clear: intro.tex".

**4. An appendix's error is given to the last chapter, in a language whose chapters are read.**

    This is pdfTeX, Version 3.141592653
    (./thesis.tex
    Kapitel 1.
    Kapitel 2.
    Bilaga A.
    ! Undefined control sequence.
    l.900 \foo
              
    )
    Output written on thesis.pdf (90 pages, 9000 bytes).

- Right: Bilaga A, or no chapter. README.md says that a chapter ends when the next begins.
- Seen: "Start in thesis.tex, line 900 in Kapitel 2", as certain, and Kapitel 2 has the count and no
  mark. That's Swedish, and Portuguese "Capítulo 2." with "Apêndice A." does the same.

### For the owner to decide

I saw each of these. Most follow a rule or a gap in README.md, but they could hurt her.

**The file that she has to fix is "All clear":**

- The main file lacks `\end{document}`. The advice is to check its end, and it has the tick.
- A chapter has a repeated label, or an unclosed `{` ("\end occurred inside a group"). Every file has
  the tick, and for the brace the verdict is "Nothing urgent".
- A chapter leaves `\begin{itemize}` open, and thesis.tex's `\end{spacing}` meets it. Or its heading
  gives an error in the .toc. Every chapter has the tick.
- A box is from a file's last paragraph, and a font's note comes between the close and the box. Or
  two files close together, and it's from the inner one.
- One file is brought in as both `tables/u.tex` and `chapters/../tables/u.tex`. It's listed twice, and
  a complaint under one name leaves the tick on the other.
- The document prints a lone ")" in a run that stops. The error goes to the outer file, as certain.

**She's told "A clean run" on too little:**

- A whole log doesn't add up (decision 1). Every file also has the tick, even one that's never seen
  to close, whose complaints may be in the missing part.
- Biber dies with a Perl message and no ERROR row, or BibTeX's totals count errors that aren't in the
  paste. Nothing says that the bibliography's log is incomplete.
- She drops a clean figure.log with a failed thesis.log, or pastes a failed thesis and then a clean
  abstract.tex. Only the clean one is read. A stale texput.log likewise hides thesis.log.

**A place is wrong or missing:**

- A cut that leaves the parentheses balanced gives one chapter's complaint to the one before it, as
  certain. An environment that's left open in a .bbl is at that line of her only source file.
- Where thesis.tex holds the chapters, a complaint in the .bbl, or in an appendix.tex that follows
  them, takes the last chapter's mark. The .bbl's error is said to be "in Chapter 2".
- A heading in lower case, "chapter 1.", as I recall KOMA-Script's, gives no chapters at all.
- A thesis that's kept under a folder named MiKTeX, and opened by full paths, has no files of hers.
- A whole log from `-draftmode`, with no "Output written" row, is "only part of a log".

# Reviews

Each review describes the commit that it names. Since then these have been fixed: the first review's
bug 1, the second's bugs 1, 2 and 5, and the gaps about a repeated label, an unclosed brace, two
dropped logs and xdvipdfmx. README.md lists those that remain.

## 2027-01-08, of 4a2ca67

I built the site and pasted or dropped some 60 logs in Chromium: the ticket's cases 1, 6 and 7, one
run inside another, the same log twice, quotes that look like files, cut logs, CRLF, bibliography
logs in each order, reloads, and most of the gaps that README.md names. 1,500 damaged samples gave no
panic, and no mark beside a count. An 18 MB log opened in 9 seconds. There's no TeX here, so every log
is written from memory of its format.

### Bugs, worst first

**1. A run of LaTeX inside the thesis's run hides its errors, and gives "A clean run".** A terminal
shows this when the thesis builds a figure or a title page by `\write18{pdflatex figure}`:

    This is pdfTeX, Version 3.141592653
    (./thesis.tex (./chapters/methods.tex
    This is pdfTeX, Version 3.141592653
    (./figure.tex [1] )
    Output written on figure.pdf (1 page, 900 bytes).
    ! Undefined control sequence.
    l.41 the peak was \SI
                         {3}{m}
    [1]) )
    Output written on thesis.pdf (90 pages, 9000 bytes).

- Right: "Fix the first error", at chapters/methods.tex, line 41, with no mark on that file or on
  thesis.tex. README.md says that such a banner begins no new run, and that she's never reassured
  over an error.
- Seen: "A clean run", "1 page", no item, and "All clear: thesis.tex; chapters/methods.tex;
  figure.tex". The only hint is the notice that the parentheses don't add up, though they do.
- If the inner run opens `./thesis.tex` and writes thesis-figure0.pdf, as TikZ's does outside batch
  mode, it's "A clean run" and "All clear: thesis.tex" with no notice. Then an error above the inner
  run is lost too. An inner run in batch mode, which prints little but its banner, is read rightly.

**2. An error in rescanned text gets a wrong line, as certain, and a second error that never
happened.** Inside `\scantokens`, which packages use too, TeX shows the rescanned text as "l.1" above
the file's own line:

    This is pdfTeX, Version 3.141592653
    (./thesis.tex (./chapters/methods.tex
    ! Undefined control sequence.
    l.1 \foo
            
    l.55 \scantokens{\foo}
                          
    [1]) )
    Output written on thesis.pdf (90 pages, 9000 bytes).

- Right: one error, at chapters/methods.tex, line 55. TeX stopped once, and counts are to be exact.
- Seen: "Start in chapters/methods.tex, line 1", a second item "TeX stopped without naming an error"
  at line 55, and a count of 2. With `-file-line-error` the line is right, but the second error stays.

**3. A file with a warning is "All clear" if another file has an error about the same picture.** A
picture that's set with `[draft]` gets just the warning:

    This is pdfTeX, Version 3.141592653
    (./thesis.tex (./intro.tex

    LaTeX Warning: File `map.png' not found on input line 5.

    ) (./methods.tex
    ! LaTeX Error: File `map.png' not found.
    l.9 \includegraphics{map.png}
                                 
    ) )
    Output written on thesis.pdf (90 pages, 9000 bytes).

- Right: intro.tex, line 5 is listed, and intro.tex has no mark. The warning is from another file and
  line, so it's no echo of that error, and the ticket marks only a file with no complaint.
- Seen: only methods.tex, line 9 is listed, and the list ends with "All clear: intro.tex".

**4. An appendix's error is given to the last chapter, in a language whose chapters are read.**

    This is pdfTeX, Version 3.141592653
    (./thesis.tex
    Kapitel 1.
    Kapitel 2.
    Bilaga A.
    ! Undefined control sequence.
    l.900 \foo
              
    )
    Output written on thesis.pdf (90 pages, 9000 bytes).

- Right: Bilaga A, or no chapter. README.md says that a chapter ends when the next begins.
- Seen: "Start in thesis.tex, line 900 in Kapitel 2", as certain, and Kapitel 2 has the count and no
  mark. That's Swedish, and Portuguese "Capítulo 2." with "Apêndice A." does the same.

### For the owner to decide

I saw each of these. Most follow a rule or a gap in README.md, but they could hurt her.

**The file that she has to fix is "All clear":**

- The main file lacks `\end{document}`. The advice is to check its end, and it has the tick.
- A chapter has a repeated label, or an unclosed `{` ("\end occurred inside a group"). Every file has
  the tick, and for the brace the verdict is "Nothing urgent".
- A chapter leaves `\begin{itemize}` open, and thesis.tex's `\end{spacing}` meets it. Or its heading
  gives an error in the .toc. Every chapter has the tick.
- A box is from a file's last paragraph, and a font's note comes between the close and the box. Or
  two files close together, and it's from the inner one.
- One file is brought in as both `tables/u.tex` and `chapters/../tables/u.tex`. It's listed twice, and
  a complaint under one name leaves the tick on the other.
- The document prints a lone ")" in a run that stops. The error goes to the outer file, as certain.

**She's told "A clean run" on too little:**

- A whole log doesn't add up (decision 1). Every file also has the tick, even one that's never seen
  to close, whose complaints may be in the missing part.
- Biber dies with a Perl message and no ERROR row, or BibTeX's totals count errors that aren't in the
  paste. Nothing says that the bibliography's log is incomplete.
- She drops a clean figure.log with a failed thesis.log, or pastes a failed thesis and then a clean
  abstract.tex. Only the clean one is read. A stale texput.log likewise hides thesis.log.

**A place is wrong or missing:**

- A cut that leaves the parentheses balanced gives one chapter's complaint to the one before it, as
  certain. An environment that's left open in a .bbl is at that line of her only source file.
- Where thesis.tex holds the chapters, a complaint in the .bbl, or in an appendix.tex that follows
  them, takes the last chapter's mark. The .bbl's error is said to be "in Chapter 2".
- A heading in lower case, "chapter 1.", as I recall KOMA-Script's, gives no chapters at all.
- A thesis that's kept under a folder named MiKTeX, and opened by full paths, has no files of hers.
- A whole log from `-draftmode`, with no "Output written" row, is "only part of a log".

## 2027-01-08, of e408968

This second look went where the first didn't, and its bugs are in addition to those above. In
Chromium I tried some 75 logs with packages', LuaTeX's and other programs' messages. I also tried
real pastes and drops, one set of files over another, the log's reader, choosing each file, and a
phone's width. Of 900 generated logs with known answers, 898 had every place, count and mark right.
The other two were short, unwrapped terminal logs, which were sound but came out uncertain. Logs of
100,000 missing characters, 20,000 boxes, 3,000 errors or 3,000 files each opened within 3 seconds.
No proved claim failed. There's still no TeX here, so the formats are from memory.

### Bugs, worst first

Each log below begins with `This is pdfTeX, Version 3.141592653` and ends with
`Output written on thesis.pdf (90 pages, 9000 bytes).`, unless it says otherwise.

**1. A new, failed thesis.log is dropped on the page, and the old one's "A clean run" stays.** Open a
clean thesis.log. Then drop these three together, in this order, as a folder lists them:

- missfont.log, which TeX leaves when it has missed a font, with the one row `mktextfm larm1200`
- thesis.blg, with `This is BibTeX, Version 0.99d` and `The top-level auxiliary file: thesis.aux`
- the new thesis.log:

      (./thesis.tex (./methods.tex
      ! Undefined control sequence.
      l.9 \foo

      [1]) )

The answers:

- Right: "Fix the first error", at methods.tex, line 9, as the reverse order gives. Or else a
  refusal, as there is without the .blg. README.md reads only the first .log, but it also says that
  the page names what it has read.
- Seen: "thesis.log · pdfTeX · 90 pages", "thesis.blg · BibTeX on thesis.aux", "A clean run" and a
  tick on every file, after a reload too. Those are the names that she has just dropped, but the
  thesis.log is the old one. There's no notice, and missfont.log is never named. An empty thesis.log
  with a .blg does the same.

**2. A font that's built during the run hides all that follows, and gives "A clean run".** This is
like the first review's bug 1, but has no second LaTeX. A terminal shows it when a font is first used:

    (./thesis.tex (./intro.tex
    kpathsea: Running mktextfm larm1200
    This is METAFONT, Version 2.71828182
    Output written on larm1200.600gf (256 characters, 53000 bytes).
    [1]) (./methods.tex
    ! Undefined control sequence.
    l.9 \foo

    [2]) )

- Right: "Fix the first error", at methods.tex, line 9, and 90 pages. She's never to be reassured
  over an error.
- Seen: "A clean run", "256 pages", no item, a tick on thesis.tex and intro.tex, and no methods.tex.
  The only hint is the notice that the parentheses don't add up, though they do.

**3. A warning is lost if its class has a space in its name,** as from `\ClassWarning{PhD Thesis}`:

    (./thesis.tex (./front.tex

    Class PhD Thesis Warning: No supervisor given on input line 4.

    [1]) )

- Right: one warning at front.tex, line 4, and no tick, as "Class PhDThesis" gives. A run is only
  clean if no message in it complains.
- Seen: "A clean run", no item, and both files "All clear".

**4. One of LuaTeX's closing warnings makes a sound log uncertain, and takes every tick away.** It's
what a link with no target gives, such as a footnote in a table. The banner is LuaHBTeX's:

    (./thesis.tex (./intro.tex [1]) (./methods.tex [2]))
    warning  (pdf backend): unreferenced destination with name 'Hfootnote.1'

- Right: a warning about the whole document, with all three files marked, as pdfTeX's "warning (dest)"
  for the same link gives. This isn't among README.md's reasons for doubt in a sound log.
- Seen: "Unknown file (uncertain)", "part of the log may be missing", and no mark at all. So it is
  with pdfTeX's closing "pdfTeX warning: pdflatex (file …pfb): glyph `Euro' undefined".

**5. An error in the index gets false advice, which loses the index.** It's from `\index{flow_rate}`:

    (./thesis.tex (./thesis.aux) (./thesis.ind
    ! Missing $ inserted.
    l.12   \item flow_
                      rate, 4
    [1]) )

- Right: she's sent to that `\index` entry, as a .bbl's error sends her to the .bib file. README.md
  says that she's only told to delete a file that LaTeX wrote, and that makeindex builds this one.
- Seen: "LaTeX wrote this file, so don't edit it. Delete it and run again.", in place of the advice
  about the underscore. That leaves her with no index, and the error returns once it's built. A .gls
  and an .nls do the same. helper_files.tests expects this advice for an .ind.

**6. A damaged picture gets the advice for a missing `\end{document}`.** This log has no "Output
written" row:

    (./thesis.tex (./methods.tex [1
    !pdfTeX error: pdflatex (file ./map.png): libpng: internal error
     ==> Fatal error occurred, no output PDF file produced!

- Right: an item about map.png, or at least pdfTeX's own words as its title.
- Seen: "TeX gave up", and "Check that the main file ends with \end{document}, and that every file
  that it names is there". The page does quote the message, but the copied list never names map.png.
  A font that can't be opened gets the same.

**7. Two labels are counted as one, under a name that neither has.** With methods.tex open:

    LaTeX Warning: Reference `eq:Stokes' law' on page 1 undefined on input line 3.

    LaTeX Warning: Reference `eq:Stokes' flow' on page 1 undefined on input line 9.

- Right: "2 broken cross-references", each by its name. Counts are to be exact.
- Seen: "1 broken cross-reference", "eq:Stokes", "2 times".

### For the owner to decide

I saw each of these too.

**She's reassured on too little:**

- XeTeX writes its .xdv, and then "xdvipdfmx:fatal: …" and "No output PDF file written." follow, as
  under latexmk. It's "A clean run", since rows after the run's end are never read.
- A run that ends "No pages of output." is "A clean run", with every tick, though there's no PDF.
- "Empty bibliography", an undefined acronym and "Float too large for page" are "Nothing urgent".

**A place is wrong:**

- A chapter's last page is only set after its file closes. If that page is overfull, the box goes to
  thesis.tex or the next chapter, as certain, and the chapter with the fault is "All clear".
- "Incomplete \if" in the middle of methods.tex goes to a table's file that closed some lines
  earlier, as certain, if nothing was printed between. The help says that no file has ended.
- An emergency stop is always the aftermath of the error before it, even of an unrelated one in
  another chapter. The chapter where TeX stopped then has no count.

**The advice or the count misleads:**

- A list of her own that LaTeX writes, such as thesis.loc, is "1 missing file" on a first run, and
  she's told that another run won't fix it.
- With cleveref, one repeated label is "2 repeated labels": `a` and `a@cref`.
- An error in the old LaTeX3 form, where every row begins with "!", counts as seven errors in five
  items, one of which has no title.

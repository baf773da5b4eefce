Latexmk: applying rule 'pdflatex'...
This is pdfTeX, Version 3.141592653-2.6-1.40.28 (TeX Live 2026) (preloaded format=pdflatex)
entering extended mode
(./meltwater.tex
LaTeX2e <2025-11-01>
(/usr/local/texlive/2026/texmf-dist/tex/latex/base/report.cls
Document Class: report 2025/01/22 v1.4n Standard LaTeX document class
) (/usr/local/texlive/2026/texmf-dist/tex/latex/natbib/natbib.sty)
(./meltwater.aux) [1] [2] (./chapters/introduction.tex
Chapter 1.

Package natbib Warning: Citation `rothlisberger1972' on page 3 undefined on inp
ut line 14.

[3] [4]) (./chapters/background.tex
Chapter 2.

Package natbib Warning: Citation `Shreve1972' on page 5 undefined on input line
 9.

[5] [6] [7] [8]) (./meltwater.bbl [9])

Package natbib Warning: There were undefined citations.

(./meltwater.aux)

LaTeX Warning: Label(s) may have changed. Rerun to get cross-references right.

 )
Output written on meltwater.pdf (9 pages, 4816022 bytes).
Transcript written on meltwater.log.
Latexmk: applying rule 'bibtex meltwater'...
This is BibTeX, Version 0.99d (TeX Live 2026)
The top-level auxiliary file: meltwater.aux
The style file: plainnat.bst
Database file #1: glaciers.bib
I was expecting a `,' or a `}'---line 14 of file glaciers.bib
 :   
 :   title = {Water flow in glaciers: j{\"o}kulhlaups, tunnels and veins},
(Error may have been on previous line)
I'm skipping whatever remains of this entry
Warning--string name "june" is undefined
--line 22 of file glaciers.bib
Warning--I didn't find a database entry for "Shreve1972"
Warning--empty year in nye1976
(There was 1 error message)
Latexmk: Errors, so I did not complete making targets

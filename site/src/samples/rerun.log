This is pdfTeX, Version 3.141592653-2.6-1.40.28 (TeX Live 2026) (preloaded format=pdflatex 2026.4.2)  7 JAN 2027 23:48
entering extended mode
**meltwater.tex
(./meltwater.tex
LaTeX2e <2025-11-01>
(/usr/local/texlive/2026/texmf-dist/tex/latex/base/report.cls
Document Class: report 2025/01/22 v1.4n Standard LaTeX document class
(/usr/local/texlive/2026/texmf-dist/tex/latex/base/size12.clo
File: size12.clo 2025/01/22 v1.4n Standard LaTeX file (size option)
)) (/usr/local/texlive/2026/texmf-dist/tex/latex/amsmath/amsmath.sty) (/usr/loc
al/texlive/2026/texmf-dist/tex/latex/natbib/natbib.sty
Package: natbib 2010/09/13 8.31b (PWD, AO)
) (./meltwater.aux)
No file meltwater.toc.
[1] [2] (./chapters/introduction.tex
Chapter 1.

Package natbib Warning: Citation `rothlisberger1972' on page 3 undefined on inp
ut line 14.


LaTeX Warning: Reference `ch:results' on page 4 undefined on input line 40.

[3] [4]) (./chapters/background.tex
Chapter 2.

Package natbib Warning: Citation `rothlisberger1972' on page 5 undefined on inp
ut line 9.


Package natbib Warning: Citation `nye1976' on page 6 undefined on input line 31
.

[5] [6] [7] [8]) (./meltwater.bbl [9])

Package natbib Warning: There were undefined citations.

(./meltwater.aux)

LaTeX Warning: There were undefined references.


LaTeX Warning: Label(s) may have changed. Rerun to get cross-references right.

 )
Output written on meltwater.pdf (9 pages, 4816022 bytes).

This is pdfTeX, Version 3.141592653-2.6-1.40.28 (TeX Live 2026) (preloaded format=pdflatex 2026.4.2)  7 JAN 2027 23:48
entering extended mode
**meltwater.tex
(./meltwater.tex
LaTeX2e <2025-11-01>
(/usr/local/texlive/2026/texmf-dist/tex/latex/base/report.cls
Document Class: report 2025/01/22 v1.4n Standard LaTeX document class
(/usr/local/texlive/2026/texmf-dist/tex/latex/base/size12.clo
File: size12.clo 2025/01/22 v1.4n Standard LaTeX file (size option)
)) (/usr/local/texlive/2026/texmf-dist/tex/latex/amsmath/amsmath.sty) (/usr/loc
al/texlive/2026/texmf-dist/tex/latex/natbib/natbib.sty
Package: natbib 2010/09/13 8.31b (PWD, AO)
) (./meltwater.aux)
(./meltwater.toc) [1] [2] (./chapters/introduction.tex
Chapter 1.

Package natbib Warning: Citation `rothlisberger1972' on page 3 undefined on inp
ut line 14.


Overfull \hbox (9.51633pt too wide) in paragraph at lines 27--31
\T1/lmr/m/n/12 ask three ques-tions: i) where the wa-ter goes, ii) how fast, an
d iii) why
 []

[3] [4]) (./chapters/background.tex
Chapter 2.
[5] [6] [7] [8 <./figures/gorner-catchment-overview.pdf>]) (./chapters/methods.
tex
Chapter 3.

Package natbib Warning: Citation `rothlisberger1972' on page 9 undefined on inp
ut line 22.


Package natbib Warning: Citation `nye1976' on page 9 undefined on input line 23
.

[9] [10]
! LaTeX Error: Environment algin undefined.

See the LaTeX manual or LaTeX Companion for explanation.
l.88 \begin{algin}
                  
Your command was ignored.

! Misplaced alignment tab character &.
l.89   Q &
          = k S^{4/3} \bigl( \nabla\phi
I can't figure out why you would want to use a tab mark
here.

! Missing $ inserted.
<inserted text> 
                $
l.89   Q &= k S^
                {4/3} \bigl( \nabla\phi
I've inserted a begin-math/end-math symbol since I think
you left one out. Proceed, with fingers crossed.

! LaTeX Error: \begin{document} ended by \end{algin}.

See the LaTeX manual or LaTeX Companion for explanation.
l.91 \end{algin}
                
Your command was ignored.

! Missing $ inserted.
<inserted text> 
                $
l.91 \end{algin}
                
I've inserted a begin-math/end-math symbol since I think
you left one out. Proceed, with fingers crossed.

[11] [12 <./figures/dye-injection-sites.pdf>] [13 <./figures/rig.pdf>]) (./chap
ters/results.tex
Chapter 4.
! Undefined control sequence.
l.41 in July) the discharge peaked at \SI
                                         {18}{m^3/s}
The control sequence at the end of the top line
of your error message was never \def'ed.


LaTeX Warning: Reference `fig:moulin-map' on page 14 undefined on input line 45
.

[14] (./tables/dye-traces.tex

Overfull \hbox (48.30571pt too wide) in paragraph at lines 4--19
 [][] 
 []

) [15]
! Undefined control sequence.
l.63 A lag of \SI
                 {40}{min} (see below
The control sequence at the end of the top line
of your error message was never \def'ed.


Package natbib Warning: Citation `rothlisberger1972' on page 16 undefined on in
put line 77.

[16] [17]) (./chapters/discussion.tex
Chapter 5.

Overfull \hbox (0.84021pt too wide) in paragraph at lines 33--39
\T1/lmr/m/n/12 two ex-pla-na-tions re-main: a) the chan-nel closes overnight, o
r b) it
 []


LaTeX Warning: Reference `fig:moulin-map' on page 19 undefined on input line 52
.

[18] [19] [20] [21]) (./meltwater.bbl [22]

Underfull \hbox (badness 10000) in paragraph at lines 61--64
[]\T1/lmr/m/n/12 Data avail-able from the Alpine Mass Bal-ance Archive (ac-cess
ed
 []

[23] [24])

LaTeX Warning: Float too large for page by 14.2pt on input line 58.


Package natbib Warning: There were undefined citations.

(./meltwater.aux)

LaTeX Warning: There were undefined references.


LaTeX Warning: Label(s) may have changed. Rerun to get cross-references right.

 )
Output written on meltwater.pdf (24 pages, 4816022 bytes).


Package natbib Warning: Citation `rothlisberger1972' on page 16 undefined on in
put line 77.

[16] [17]) (./chapters/discussion.tex
Chapter 5.

Overfull \hbox (0.84021pt too wide) in paragraph at lines 33--39
\T1/lmr/m/n/12 two ex-pla-na-tions re-main: a) the chan-nel closes overnight, o
r b) it
 []


LaTeX Warning: Reference `fig:moulin-map' on page 19 undefined on input line 52
.

[18] [19] [20] [21]) (./meltwater.bbl [22]

Underfull \hbox (badness 10000) in paragraph at lines 61--64
[]\T1/lmr/m/n/12 Data avail-able from the Alpine Mass Bal-ance Archive (ac-cess
ed
 []

[23] [24])

LaTeX Warning: Float too large for page by 14.2pt on input line 58.


Package natbib Warning: There were undefined citations.

(./meltwater.aux)

LaTeX Warning: There were undefined references.

 )
Output written on meltwater.pdf (24 pages, 4816022 bytes).

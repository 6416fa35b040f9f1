# Reviews

## 2027-01-07, at 6a153f7

I tried the built server with the ticket's six cases, about 40 odd papers, 600 papers whose names clash
with the main file or its .bbl, and 71,000 previews of random TeX. I also tried each role and a stranger,
repeated and racing freezes, uploads cut short, a restart, 16 MiB texts, 1,999 files and the limit on
figures. Nothing panicked or was lost, and nothing took over 3 seconds. There's no TeX here, so what the
service did was seen, but what TeX would do with it is from my knowledge of TeX.

### Bugs, worst first
Each of these papers freezes with no warning, under the default settings.

1. **A figure gets the name of the PDF that the journal's TeX writes.**
   - Input: main.tex is `\includegraphics{figures/main}`, and the paper has figures/main.pdf. The same
     happens for knots.tex, as `main`, with figures/knots.pdf.
   - Right answer: the figure gets another name, such as main-2.pdf, or the paper is blocked. The paper
     compiles in its folders, and by rule 2 the reference has to lead to the same content.
   - It did: submitted main.tex, as `\includegraphics{main.pdf}`, beside main.pdf. Compiling main.tex
     writes its output over that figure. `\verbatiminput{runs/knots.log}` likewise became knots.log,
     beside knots.tex, and `\lstinputlisting{runs/knots.out}` became knots.out, which hyperref writes.
2. **A figure with an overlay is left out.** This takes beamer or beamerarticle, so it's rare in a paper.
   - Input: main.tex is `\includegraphics<2>[width=3cm]{figs/a}`, and the paper has figs/a.pdf.
   - Right answer: a.pdf is submitted and the path is rewritten, or the paper is blocked. It's a
     configured command with its path in braces, so rules 1 and 3 apply.
   - It did: submitted main.tex alone, unchanged. A figure that's missing doesn't block either.
3. **A figure whose extension is among its options gets it twice.** This is an old way to name a figure
   that has a dot in its name.
   - Input: main.tex is `\includegraphics[type=pdf,ext=.pdf,read=.pdf]{figs/a0.5}`, and the paper has
     figs/a0.5.pdf.
   - Right answer: the path becomes `a0.5`, or the paper is blocked, by rule 2.
   - It did: kept the options and wrote `a0.5.pdf`, for which graphicx opens a0.5.pdf.pdf.

### For the owner to decide
These follow README.md or NOTES.md, but could hurt an author. Each was seen, and freezes unless it says so.

**Printed text is cut**
- A .bbl loses the rest of a line at a `%` in an address, with its closing brace, so the reference list
  won't compile. `\doi{10.1/a%3Cb}.` became `\doi{10.1/a%`. So it goes for `\burl{…}`, and for an `\href`
  whose `{https://…%28…}` is on the next line, where BibTeX puts a long one. The author didn't write
  that text and won't look at it, so I'd decide this first. It's NOTES.md's first open question.
- So does a `%` in an address in a `filecontents`, in `\mint{c}|a % b|`, or in `\MakeShortVerb`'s bars.
- The rest of the file goes after `|\end{document}|` in such bars, after
  `\@ifundefined{x}\relax\endinput`, and after `\ifx\a\b\endinput\newif\ifz\fi`.
- `\ifx\ifdraft\iffalse text \fi` loses its text, as does a `comment` that `\declaretheorem` defines.
- A .bib entry with a `%` before just its `@book{k,` loses that line. BibTeX would still have read it.
- `\end{comment} % old` leaves `{} %`, which is an error before a table's `\hline`.

**Private text reaches the editor**
- Scraps after `\end{document}` do if they have a stray `\fi`, or a `}` that closes an earlier stray `{`,
  or if the `\end{document}` is in a file that's input before them.
- So does `\ann{…}`, where `\ann` is the author's macro for a private `\todo`, and text after `\ifdraft`
  or `\if0`, or after `\iffalse` or `\endinput` in a .sty file.
- So do a .bib file's `@comment{…}`, its text between entries, and a `%` line inside an `author`.
- So does a chapter that's still in `\includeonly`, though no `\include` names it any more.

**A file is wrong or left out**
- With `\DeclareGraphicsExtensions{.png,.pdf}`, a.pdf is submitted, though the author's TeX prints a.png.
- A file beside the section is taken in place of the one that `\input@path` leads to, or for
  `\includepdf`, the one that `\graphicspath` leads to.
- setup/xy.tex becomes xy.tex, and hides the journal's own, which `\usepackage{xy}` loads.
- a/data.csv becomes data.csv, though the paper's `filecontents` writes over that name.
- `\input{old/main.bbl}` becomes the paper's reference list if it has none. That's the second open question.
- `\LoadClassWithOptions{base}`, `\InputIfFileExists{\d/a}` and an excused `figs/#1` leave their files out.
- `\PassOptionsToPackage{final}{sty/notes}` keeps its folder, while the package becomes `notes`, so the
  option is lost.

**A sound paper is blocked**
- A setup/tikz.sty that has `\RequirePackage{tikz}` is `circular`, even with `tikz` in `external`.
- A .bbl that inputs babelbst.tex is blocked until that's uploaded or in `external`.

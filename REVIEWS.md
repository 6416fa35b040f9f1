# Reviews

## 2027-01-07, at 6a153f7

I tried the built server with the ticket's six cases, about 40 odd papers, 600 papers whose names clash
with the main file or its .bbl, and 71,000 previews of random TeX. I also tried each role and a stranger,
repeated and racing freezes, uploads cut short, a restart, 16 MiB texts, 1,999 files and the limit on
figures. Nothing panicked or was lost, and nothing took over 3 seconds. There's no TeX here, so what the
service did was seen, but what TeX would do with it is from my knowledge of TeX.

### Bugs, worst first
Each of these papers freezes with no warning, under the default settings.

1. **A figure gets the name of the PDF that the journal's TeX writes.**
   - Input: main.tex is `\includegraphics{figures/main}`, and the paper has figures/main.pdf. The same
     happens for knots.tex, as `main`, with figures/knots.pdf.
   - Right answer: the figure gets another name, such as main-2.pdf, or the paper is blocked. The paper
     compiles in its folders, and by rule 2 the reference has to lead to the same content.
   - It did: submitted main.tex, as `\includegraphics{main.pdf}`, beside main.pdf. Compiling main.tex
     writes its output over that figure. `\verbatiminput{runs/knots.log}` likewise became knots.log,
     beside knots.tex, and `\lstinputlisting{runs/knots.out}` became knots.out, which hyperref writes.
2. **A figure with an overlay is left out.** This takes beamer or beamerarticle, so it's rare in a paper.
   - Input: main.tex is `\includegraphics<2>[width=3cm]{figs/a}`, and the paper has figs/a.pdf.
   - Right answer: a.pdf is submitted and the path is rewritten, or the paper is blocked. It's a
     configured command with its path in braces, so rules 1 and 3 apply.
   - It did: submitted main.tex alone, unchanged. A figure that's missing doesn't block either.
3. **A figure whose extension is among its options gets it twice.** This is an old way to name a figure
   that has a dot in its name.
   - Input: main.tex is `\includegraphics[type=pdf,ext=.pdf,read=.pdf]{figs/a0.5}`, and the paper has
     figs/a0.5.pdf.
   - Right answer: the path becomes `a0.5`, or the paper is blocked, by rule 2.
   - It did: kept the options and wrote `a0.5.pdf`, for which graphicx opens a0.5.pdf.pdf.

### For the owner to decide
These follow README.md or NOTES.md, but could hurt an author. Each was seen, and freezes unless it says so.

**Printed text is cut**
- A .bbl loses the rest of a line at a `%` in an address, with its closing brace, so the reference list
  won't compile. `\doi{10.1/a%3Cb}.` became `\doi{10.1/a%`. So it goes for `\burl{…}`, and for an `\href`
  whose `{https://…%28…}` is on the next line, where BibTeX puts a long one. The author didn't write
  that text and won't look at it, so I'd decide this first. It's NOTES.md's first open question.
- So does a `%` in an address in a `filecontents`, in `\mint{c}|a % b|`, or in `\MakeShortVerb`'s bars.
- The rest of the file goes after `|\end{document}|` in such bars, after
  `\@ifundefined{x}\relax\endinput`, and after `\ifx\a\b\endinput\newif\ifz\fi`.
- `\ifx\ifdraft\iffalse text \fi` loses its text, as does a `comment` that `\declaretheorem` defines.
- A .bib entry with a `%` before just its `@book{k,` loses that line. BibTeX would still have read it.
- `\end{comment} % old` leaves `{} %`, which is an error before a table's `\hline`.

**Private text reaches the editor**
- Scraps after `\end{document}` do if they have a stray `\fi`, or a `}` that closes an earlier stray `{`,
  or if the `\end{document}` is in a file that's input before them.
- So does `\ann{…}`, where `\ann` is the author's macro for a private `\todo`, and text after `\ifdraft`
  or `\if0`, or after `\iffalse` or `\endinput` in a .sty file.
- So do a .bib file's `@comment{…}`, its text between entries, and a `%` line inside an `author`.
- So does a chapter that's still in `\includeonly`, though no `\include` names it any more.

**A file is wrong or left out**
- With `\DeclareGraphicsExtensions{.png,.pdf}`, a.pdf is submitted, though the author's TeX prints a.png.
- A file beside the section is taken in place of the one that `\input@path` leads to, or for
  `\includepdf`, the one that `\graphicspath` leads to.
- setup/xy.tex becomes xy.tex, and hides the journal's own, which `\usepackage{xy}` loads.
- a/data.csv becomes data.csv, though the paper's `filecontents` writes over that name.
- `\input{old/main.bbl}` becomes the paper's reference list if it has none. That's the second open question.
- `\LoadClassWithOptions{base}`, `\InputIfFileExists{\d/a}` and an excused `figs/#1` leave their files out.
- `\PassOptionsToPackage{final}{sty/notes}` keeps its folder, while the package becomes `notes`, so the
  option is lost.

**A sound paper is blocked**
- A setup/tikz.sty that has `\RequirePackage{tikz}` is `circular`, even with `tikz` in `external`.
- A .bbl that inputs babelbst.tex is blocked until that's uploaded or in `external`.

## 2027-01-07, a second look, at ccc82a2

I looked where the review above didn't. I tried about 60 more odd papers, freezing a submission again
and inside its own paper, about 100 odd file names, and data saved by the first version. I also tried
losing a role during an upload, replacing a figure during its download, and 16 uploads at once. At the
limits, I tried 1,000 papers, 100 submissions of 16 MiB and then a kill, and 17 more texts of 16 MiB
made to be slow. Nothing panicked or was lost, and no preview or freeze took over 3 seconds. As above,
what the service did was seen, but what TeX or BibTeX would do is from my knowledge of them.

### Bugs, worst first
Each of these papers freezes with no warning, under the default settings.

1. **A file that's input inside `alltt` loses its printed text at each `%`.** That's a usual way to
   print a program's output, and the paper still compiles, so nobody would notice.
   - Input: main.tex is `\begin{alltt}\input{runs/gp.txt}\end{alltt}`, and runs/gp.txt is the two lines
     `? 1000 % 7` and `%1 = 6`.
   - Right answer: gp.txt keeps both lines, as they're kept when they're typed in the `alltt`, or the
     paper is blocked. By rule 4, stripping doesn't change what's printed.
   - It did: submitted gp.txt as `? 1000 %` and `%`.
2. **A .bib entry's values are cut at `%` if its type has a `_`, a `-` or a digit.** BibTeX reads such
   an entry, and reference managers export them.
   - Input: main.tex is `\bibliography{refs}`, and refs.bib is:

         @web_page{k,
           title = {The 5\% rule},
           url = {https://a.org/a%20b},
         }

   - Right answer: refs.bib is unchanged, as it is with `@misc`. NOTES.md says that a `%` inside a closed
     BibTeX value is no comment.
   - It did: wrote `title = {The 5\%` and `url = {https://a.org/a%`. The braces no longer close, so
     BibTeX would lose the later entries too.
3. **A comment or a note reaches the editor if the paper has its own `\path` and restricts it.** It
   takes a second bar later on the line, so it's rare.
   - Input: main.tex is `\def\path{\gamma}`, and then
     `So $\path|_I$ is simple. % Bob is wrong, it needs $|I|<1$`.
   - Right answer: the comment goes, or the paper is blocked. NOTES.md keeps what `\path` has between
     bars, but rules 4 and 9 allow no such leak, and README.md's list of them doesn't have it.
   - It did: submitted the whole comment. With `todo` private, `$\path|_I$ \todo{false?} has $|I|=1$.`
     kept its note too, and the preview listed no passage.
4. **A file is left out if `\expandafter` comes before its command's options.** That's a common way to
   take options from a macro.
   - Input: main.tex is `\def\opts{width=3cm}\expandafter\includegraphics\expandafter[\opts]{figs/a}`,
     and the paper has figs/a.pdf.
   - Right answer: a.pdf is submitted and the path is rewritten, or the paper is blocked, by rules 1
     and 3. The command is configured, and its path is written out in braces.
   - It did: submitted main.tex alone, unchanged. A missing figure doesn't block, and `\usepackage`
     loses its file in the same way.
5. **After `\end {verbatim}`, with a space, all up to the next listing's end is taken for verbatim.**
   The verbatim package allows that space, though few write it.
   - Input: the paper has sec/one.tex, and main.tex is:

         \usepackage{verbatim}
         \begin{verbatim}
         a
         \end {verbatim}
         \input{sec/one} % mine
         \begin{verbatim}
         b
         \end{verbatim}

   - Right answer: one.tex is submitted and the comment goes, or the paper is blocked, by rules 1 and 9.
   - It did: submitted main.tex alone, with `% mine`.

### For the owner to decide
These follow README.md or NOTES.md, but could hurt an author. Each was seen, and freezes unless it says so.

**What's printed changes**
- A note on its own line, after a line that ends in `%`, joins two words. With `todo` private and
  defined as a `\marginpar`, the lines `Every knot%`, `\todo{tame?}` and `is trivial.` come to print
  "knotis". That's a common way to lay out a note, so I'd decide this first.
- `\IfFileExists{figs/a.pdf}{\includegraphics{figs/a.pdf}}{}` is blocked, with the advice to list the
  path in `external`. Once that's done, the test keeps its folder, so the figure is never printed.
- A `\loop\ifnum…\repeat` in skipped text is taken for an open conditional. Inside an `\ifdraft`, the
  printed text up to the outer `\fi` is cut.
- Code is cut at its `%` if a space comes before its braces, as in `\lstinline[language=C] {a % b}`.
- An EPS figure in a `filecontents` loses its `%%BoundingBox`. A first line `%&latex` is emptied too.
- A .bib entry whose key has a `%`, as in `@misc{wiki:Poincar%C3%A9, title={P}}`, loses the rest of
  that line.

**A file is wrong or left out**
- No setting can follow `\begin{overpic}{figs/a}` or `\@@input t/rows.tex`, so their files are left out.
  If `inputminted` is configured, its language is taken for the path, and blocks.
- Once `subfile` is configured, `\includegraphics{plot}` in ch/one.tex gets the top folder's plot.pdf,
  though the subfiles package would print ch/plot.pdf.
- `\includegraphics{photo}` doesn't find photo.JPG, as pdfTeX does. It blocks, or takes an old photo.eps.
- A paper that loads graphicx with `dvips`, and has both a.eps and a.pdf, gets only a.pdf.
- An `\input` after a .sty file's `\endinput` sends its file to the editor.

**A sound paper is blocked, and no entry in `external` helps**
- A package or class that shows its own use is `circular`, as with `\usepackage[super]{cite}` after
  cite.sty's `\endinput`, or `\string\documentclass{j}` in one of j.cls's warnings.
- The same figure counts toward the 1 GiB again each time that it's uploaded and frozen. After ten
  rounds with one of 100 MiB, the paper can never take a figure over 24 MiB. Removing the figure frees
  nothing, and then it can't be put back.

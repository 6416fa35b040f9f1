# Notes

## Rules that must always hold
These hold within the limits that README.md lists under "What an author could trip on".

1. My submission has every file that the main file leads to, and no other. A bibliography leads to the
   paper's own .bbl, which the journal's TeX finds in the submission, and to no other .bbl.
2. Each reference in my submission leads to the same content that it did in my folders, even by way of
   a `\graphicspath`.
3. Flattening never gives a file a name that the journal's TeX uses, as README.md lists them.
4. I can't freeze a paper that has a missing file or a circular inclusion. Whenever a paper can't be
   frozen, I'm told why.
5. The editor never sees my private comments, even beside printed text that has to be kept. The
   exceptions are a comment in a .bbl that looks like an address, and one after a macro that can't be
   told from a real `alltt`.
6. Nothing that a private passage says reaches the editor, as text or as a file that only it names.
7. My text loses only its comments, its passages and the blanks beside a note. The rest prints as it
   did for me, including my references, my program output and the words around a note.
8. My originals stay exactly as I uploaded them.
9. A frozen submission never changes.
10. Only the lead author freezes, only authors see or change the sources, and strangers see nothing.

## Other rules
These are the rules that neither SPEC.md nor README.md gives.

### Uploads, revisions and people
- A path is case-sensitive, and has at most 1,000 bytes, with 200 in each name. It can't have `.` or
  `..` as a name, a space at either end of one, a control character, or any of `\{}%#~$^"*?:<>|`.
- A figure is a file that ends in .pdf, .eps, .ps, .png, .jpg, .jpeg, .gif, .tif, .tiff, .bmp, .webp
  or .svg. Any other file counts as text, and may be in any encoding that extends ASCII. In Shift JIS
  or GBK, a character's second byte can pass for a backslash, and keep a comment straight after it.
  UTF-16 is noticed only by its byte-order mark.
- An upload that's a range of a file gets 400, and one that's a multipart form or compressed gets 415.
- The last upload to a path wins. Uploads ignore an idempotency key, and a freeze honors one.
- A change of title makes no new revision.
- A freeze gets 409 `paper_changed` if the files or settings change while it's gathering them.
- An editor sees all of a paper's submissions, but not the paths that their files came from.
- The lead author can add any member without asking. The lead's role never moves.
- Settings can have 100 commands, each with 8 extensions and 8 folders, and 200 entries in each of
  `external`, `verbatim` and `private_environments`. Private commands need different names. A request
  that sets them can be 64 KiB.

### References
- A command that's named straight after a `\def`, a `\let` or the like isn't being used there.
- `\input name`, without braces, is followed too. Any other command without braces is only being
  mentioned, unless it has options or an overlay, and then a macro, which is an unreadable path.
- An overlay has no `<` inside. One that has a reference or unpaired braces is `unreadable`.
- An `\expandafter` is passed over before an overlay or a star too, and after `\import` and the like.
  It isn't after a command that's being defined, as in `\expandafter\def\expandafter\bibliography`.
- A path starts from the main file's folder, and then from the command's `folders`. A command that has
  several extensions tries each in all of those before the next, as `\includegraphics` does. The folder
  of the file that has the reference is tried only if nothing else fits, though TeX wouldn't look there.
- `\import`, `\subimport`, `\inputfrom`, `\subinputfrom`, `\includefrom`, `\subincludefrom` and
  `\subfile` with braces are `unreadable`. So are `\IfFileExists` and `\InputIfFileExists` if the paper
  has the file, looked up as for `\input`. They don't block if the command is configured, or if what's
  in their first braces is in `external`.
- `\PassOptionsToPackage` and `\PassOptionsToClass` have a problem for each name with a `/`, at the
  command's line, even if they're configured. Their options may be a macro with no braces.

### Figures
- A `\graphicspath` counts in any gathered TeX file, wherever it comes, unless that file is reached
  only through a figure. Its text is submitted as it is.
- Its folders start from the main file's folder, with or without their last slash. Only
  `\includegraphics` tries them, in order, after the main file's folder. It looks each figure up under
  each list, even an empty one.
- Lists are the same if they name the same folders in the same order, whether or not the paper has
  them. `figs`, `figs/` and `./figs/` are one folder.
- A listed folder that the paper doesn't have is passed over, as are `C:/figs/` and `~/figs/`.
- A listed folder is `unreadable` if it has a macro, inner braces, quotes, a `^` or a line end. So is
  a macro between the folders, or in place of the list, unless `\ifx` or `\ifdefined` comes just before
  `\graphicspath`.
- A drawing's name may end in .tikz in any capitals.

### Flat names
- Of files with one name, the first that's reached keeps it, and the others become name-2.ext and so
  on. Names clash if they differ only in case, or if one is the other plus an extension. No file
  gets a name that's left to the journal's TeX, or that `\IfFileExists` or `\InputIfFileExists`
  looked for and didn't find.
- The .bbl's flat name is made from the main file's, and any file that clashes with that is renamed. If
  that name is left to the journal, both get a number, as in main-2.tex and main-2.bbl.
- A main file whose name could be taken for its .bbl's is submitted as name.tex. That's main.BBL, or one
  with no extension if a command has `.bbl` among its `extensions`.

### The .bbl
- The paper's .bbl has exactly the main file's path, with `.bbl` in place of its name's last extension,
  or added if it has none. A main file that ends in .bbl has no other.
- Each gathered TeX file that has a path in a `bibtex` command leads to the .bbl, even if that path is
  in `external`. `\bibliography{}` has none. It's a circle if the .bbl leads back to such a file.
- The .bbl is reached after the files that the main file's commands lead to. One that a `raw` or
  `bibtex` command names is submitted as that command says, and is `used_two_ways` if, read as TeX, it
  has any reference. One that's read inside `alltt` is always `used_two_ways`.
- Any TeX file whose first line is `% $ biblatex auxiliary file $` is taken for Biber's. It keeps that
  line, and the next if it's just the format's version. There `\verb` or `\lverb` and a space make the
  rest of the line verbatim. A UTF-8 byte-order mark may come before that first line, and stays.

### Comments and verbatim text
- A stripped comment leaves its `%`, so spacing and line numbers stay the same.
- `\%` is no comment. Nor is a `%` inside a closed `\verb`, `\lstinline`, `\mintinline`, `\url`,
  `\nolinkurl`, `\href` address, `\path`, `\Verb`, `alltt` or verbatim environment, or inside a
  closed BibTeX value.
- Those commands have to close on their line, options and all. `\url` counts with braces, `|`, `!` or
  `+`, `\path` with braces or `|`, `\Verb` only with `|`, and `\nolinkurl` and `\href` only with braces.
  No space may come before such a `|`. Code and options can nest 16 braces.
- A listing starts on the line after its options and language, so comments among those are stripped.
- A listing that's opened in a macro's body is a definition only if `}` follows it and its options on
  the same line, or if it's between `\VerbatimEnvironment` and the next `\end`.
- A BibTeX entry's type is one word that BibTeX accepts, or several of just letters. BibTeX accepts any
  bytes but control characters and `"#%'(),={}`, and no digit at the start. So `ann@example.org (` opens
  an entry, as it does for BibTeX.
- A BibTeX value is the braces or quotes after an entry's `=` or `#`, or at its start, as in a
  `@preamble`. If one is never closed, each `%` starts a comment up to where BibTeX would give up.
  If it's closed by a brace or quote that was meant for something else, it runs that far.

### alltt
- An `alltt` is closed if its `\end{alltt}` comes before the next `\begin{alltt}`. It keeps all of its
  text, and its references are followed, even if it's listed in `verbatim`.
- It's a definition, and loses its comments, if a `}` closes nothing before its `\end{alltt}`. So is
  one that would have such a `}`, and then its `\end{alltt}` in braces, once its comments were gone.
  A macro that only opens `alltt`, and has a comment with a `{` or `\end{alltt}` in it, therefore keeps
  its comments unless the next `\end{alltt}` is in a second body. And a real `alltt` loses text if it
  has both a `{` after a `%` that closes on a later line, and a later `%` inside braces.
- Only a TeX file is read inside `alltt`, and only if the `alltt` that names it is closed and is no
  definition. A bibliography and the .bbl that it leads to are read outside.
- A file that's read inside `alltt` is `used_two_ways` if it has an `\end{alltt}` for no `\begin` of its
  own, and then a `%`, a passage or a reference. Keeping all of it would break rule 5.

### Private passages
- Passages are cut first, and comments are stripped from what's left. A .sty or .cls file has no
  passages, whatever the capitals of its extension.
- Nothing opens a passage in a comment, `alltt` or verbatim text. Inside a passage, `%` hides the rest
  of its line, nothing is verbatim, and nothing is obeyed or reported.
- Inside skipped text, each command that starts with `if` opens a conditional, even after `\newif` or
  `\let`, except `\iff` and `\ifthenelse`. An `\iffalse` that `\let` assigns opens no passage, even if
  `\csname` makes the name.
- An ending doesn't count inside braces or a closed `filecontents`, if a later `\else` or `\fi` belongs
  to no conditional opened after it, or if only blanks and comments would go. The later text is read
  as the inside of a passage is.
- A passage on the rest of an `\endinput`'s line has to end there, and is listed before the ending.
- A note is a private environment, from `\begin` through `\end`, or a private command with its star,
  options and arguments in braces, in that order. Blanks, comments and line ends may come between
  those, but an empty line may not. A private environment is a note even if it's listed in `verbatim`.
- A command is no note if it has neither options nor braces, or if it's being defined by `\def`, `\let`,
  `\newcommand`, `\NewDocumentCommand`, `\newrobustcmd` or the like.
- A note is among other text, and leaves `{}`, if it has anything but spaces and tabs beside it, even
  a comment. A command that leaves `{}` on its own lines keeps its blanks too. In finding the last text
  above it, lines of comments aren't text, and nor is a private environment on its own lines. Another
  private command is.
- Skipped text or a note is `unclear`, at its first line, if it never ends, lacks an argument, starts
  inside braces and has braces that don't pair up, or is an environment that begins again before it
  ends. It isn't listed as a passage. One that never ends takes the rest of its file.
- An ending that would count but for a `{` that its file never closes is `unclear`, at its own line.
  Only a file's first is reported, and nothing that it would cut is. A `}` closes nothing if it's in a
  comment, verbatim text, `alltt`, a `filecontents`, skipped text or a note.
- While `comment` is private, a `\newtheorem` or `\newenvironment` that defines it is `unclear`, even in
  a .sty or .cls file.

### Reports
- Problems and passages are listed by file, in the order that the files are reached, and then by line.
  A circle, and the .bbl's own `used_two_ways` or `not_text`, have no line and come last.
- A file that's named by commands of two formats, or read both inside and outside `alltt`, is reported
  at each reference that differs from the first. Only one circle is reported at a time.
- Only the first 20,000 are reported of each of these: `unclear` problems, unreadable figure folders,
  and problems with `\import`, `\IfFileExists`, `\PassOptionsToPackage` and the like.
- A passage inside another isn't listed. An ending runs from its command's line to its file's last. A
  paper with over 20,000 references lists only its main file's passages.

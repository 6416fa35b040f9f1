# Journal Submission File Gatherer

A paper is often spread over folders of text, figures and shared notation, but a journal accepts only
one flat folder. This HTTP service makes that folder. Coauthors upload their files as they have them,
the lead author freezes a submission, and an editor downloads it file by file.

The service follows commands such as `\input{…}` from the main file, and takes just the files that they
lead to, along with the paper's compiled reference list. It renames files whose names clash, and rewrites
each reference to match. It also cuts what's private, which is comments and passages such as the scraps
after `\end{document}`. The originals stay as they were uploaded.

## Freezing your first paper

Build the server and start it:

    stet build
    tmp/main

It listens on http://127.0.0.1:8080 and keeps its data in data/. The environment variables HOST,
PORT and DATA change those, and HOSTS lists the names that it answers to. Then run this in another
shell. It needs curl 7.82 or later, and jq.

```sh
api=http://127.0.0.1:8080

# Ann and Ed each make an account, and get a token.
join() { curl -s $api/join --json "{\"name\":\"$1\",\"password\":\"a long password\"}" | jq -r .token; }
ann="Authorization: Bearer $(join ann)"
ed="Authorization: Bearer $(join ed)"

# Ann creates a paper, and makes Ed its editor.
paper=$api/papers/$(curl -s -H "$ann" $api/papers --json '{"title":"Knots"}' | jq -r .id)
curl -s -o /dev/null -H "$ann" $paper/people --json '{"name":"ed","role":"editor"}'

# She uploads three files. Two of them have the same name.
put() { curl -s -o /dev/null -H "$ann" -X PUT "$paper/files/$1" --data-binary "$2"; }
put main.tex '\input{one/text} \input{two/text} % Is Lemma 2 true?'
put one/text.tex 'The first part.'
put two/text.tex 'The second part.'

# She previews the flat folder, and freezes the revision that she saw.
preview=$(curl -s -H "$ann" $paper/preview)
jq -rn --argjson it "$preview" '$it.files[] | .name + " from " + .source'
revision=$(jq -n --argjson it "$preview" '$it.revision')
curl -s -H "$ann" -X POST "$paper/submissions?revision=$revision" | jq -c '{number, main}'

# Ed downloads the main file.
curl -s -w '\n' -H "$ed" $paper/submissions/1/files/main.tex
```

It prints the flat files, the new submission, and the main file with its new paths and no comment:

```text
main.tex from main.tex
text.tex from one/text.tex
text-2.tex from two/text.tex
{"number":1,"main":"main.tex"}
\input{text.tex} \input{text-2.tex} %
```

Each upload, removal or change of settings makes a new revision. With `?revision=N`, a freeze gets 409
`paper_changed` if the paper is no longer at that revision. **A freeze takes `revision` only from its
query.** It ignores one in its body, and then freezes the paper as it is now.

Before you freeze a real paper, read "What an author could trip on" below.

## Settings

The defaults suit a paper whose main file is main.tex. To change them, give `settings` when you create
the paper, or send `PATCH /papers/ID` a body such as `{"settings":{"main":"paper/knots.tex"}}`. A list is
replaced whole, so to add one command, send the usual ones too. `GET /papers/ID` shows them.

The last three settings choose the private passages, of which there are three kinds. Skipped text follows
an `\iffalse`, an ending is what follows `\end{document}` or `\endinput`, and a note is an environment
or a command that you list as private, such as `\todo{…}`.

| Setting | Default | Meaning |
|-|-|-|
| `main` | `main.tex` | The main file's path |
| `commands` | `input`, `include`, `includeonly`, `usepackage`, `RequirePackage`, `documentclass`, `LoadClass`, `bibliography`, `addbibresource`, `bibliographystyle`, `includegraphics`, `includepdf`, `lstinputlisting`, `verbatiminput` | The commands to follow |
| `external` | none | Paths, exactly as written, to leave alone if the paper has no such file, such as `xy` or `#1`. It also excuses a folder in a `\graphicspath`, and what `\import`, `\IfFileExists` or `\PassOptionsToPackage` names |
| `verbatim` | `verbatim`, `Verbatim`, `lstlisting`, `minted` | Environments in which `%` and `\` are just text. `alltt` needn't be listed, and has its own rule |
| `cut_unprinted` | true | Whether skipped text and endings are cut |
| `private_environments` | `comment` | Environments that are notes. Take `comment` out if your paper defines and prints its own |
| `private_commands` | none | Commands that are notes, each with a `name` and 1 (the default) to 9 `arguments`, as in `[{"name":"todo"},{"name":"says","arguments":2}]` |

Each entry in `commands` has these fields.

| A command's field | Meaning |
|-|-|
| `name` | Its name, without the backslash |
| `format` | `tex` files are stripped and followed, `bibtex` files are only stripped, and `raw` files are copied. A .tikz file that `\includegraphics` names is always `tex` |
| `extensions` | Tried in order when the path has none of them, as in `[".pdf", ".png"]` |
| `folders` | More folders to look in, from the paper's top. `\includegraphics` tries those in a `\graphicspath` first |
| `takes_list` | The braces hold paths between commas |
| `adds_extension` | TeX always adds the extension, so it's left off the rewritten path |
| `may_be_installed` | A bare name that the paper doesn't have, in any folder or capitals, is left to the journal's TeX. The preview lists these in `left_alone` |

## When a paper is blocked

A paper that has `problems` can't be frozen. The preview lists them, and a freeze gets 409 with the same
list. Each has a `kind`, a `file` and a `message`. Where they apply, it also has a `line`, the path as
it was `written`, or the files in the `circle`.

| Kind | What it means | What to do |
|-|-|-|
| `missing` | The paper has no main file, or no file that this path leads to. | Upload the file, or correct the path or the `main` setting. If the journal supplies the file, list its path in `external`. |
| `circular` | Files include one another in a circle. | Remove one of the references between the files in `circle`. |
| `unreadable` | The path can't be followed. A macro may make it, or it may belong to a command such as `\import`, `\IfFileExists` or `\PassOptionsToPackage`. | Write the path out in braces, with a command such as `\input`. Give a package its options where it's loaded. A path that needs no file can go in `external`. |
| `ambiguous` | Two `\graphicspath` lists lead to different figures. | Write the figure's folder in its path. |
| `not_text` | A figure, or a file in UTF-16, is read as TeX or as a bibliography. | Save the file as UTF-8, or name the figure with `\includegraphics`. |
| `used_two_ways` | One copy can't serve two uses, as when a file is both input and printed, or is read both inside and outside `alltt`. | Upload a second copy under another name, and use one for each. If a file ends the `alltt` that it's read in, move that `\end{alltt}` out of it. |
| `too_many_references` | The paper has over 20,000 references, or over 100 different `\graphicspath` lists. | Merge some of the files or the lists. |
| `not_rewritable` | The file would be read differently with its new paths. | Look for odd TeX before a reference, such as a `\verb` that isn't closed. |
| `unclear` | It can't be told what's private. A passage never ends, or an ending is inside a `{` that's never closed, or the paper defines its own `comment` environment. | Close the passage or the brace. If your `comment` is printed, take it out of `private_environments`. |

## Routes

Whoever creates a paper is its lead author. "Authors" are the lead and the coauthors. Someone with
no role in a paper gets 404, and someone with the wrong role gets 403.

| Route | Who | What it does |
|-|-|-|
| `POST /join`, `POST /login` | anyone | Takes `name` and `password`, and returns a bearer `token` |
| `POST /logout` | signed in | Ends the session |
| `POST /papers` | signed in | Creates a paper from a `title` and optional `settings` |
| `GET /papers` | signed in | Lists your papers. Takes `?limit=`, and `?from=` with the last page's `next` |
| `GET /papers/ID` | any role | Shows the title, and to authors the settings |
| `PATCH /papers/ID` | authors | Changes the `title` or `settings` |
| `GET /papers/ID/people` | authors | Lists who has which role |
| `POST /papers/ID/people` | lead | Gives the member called `name` a `role`, `coauthor` or `editor` |
| `DELETE /papers/ID/people/MEMBER_ID` | lead, or that member | Takes the role away |
| `GET /papers/ID/files` | authors | Lists the originals |
| `PUT`, `GET`, `DELETE /papers/ID/files/PATH` | authors | Uploads, downloads or removes one. The body is the file, as curl's `--data-binary` or `-T` sends it |
| `GET /papers/ID/preview` | authors | Shows the `revision`, the private `passages`, and the flat `files` or the `problems` |
| `POST /papers/ID/submissions` | lead | Freezes a submission, or gets 409 with the `problems`. With `?revision=N`, only that revision is frozen |
| `GET /papers/ID/submissions` | any role | Lists the submissions |
| `GET /papers/ID/submissions/N` | any role | Lists one's files, with their sizes and SHA-256 hashes |
| `GET /papers/ID/submissions/N/files/NAME` | any role | Downloads one file |
| `GET /healthz` | anyone | Says that the server is up |

## Limits

A paper can have 2,000 files, 16 MiB of text, 20,000 references, 100 different `\graphicspath` lists,
100 people and 100 submissions. A figure can be 100 MiB, and a paper's figures 1 GiB, counting those
that only a submission still has. A member can lead 1,000 papers.

A preview or a freeze is stopped after two minutes. The largest papers take a few seconds, unless
they have both thousands of figures and many `\graphicspath` lists of thousands of folders each.

## What an author could trip on

The service reads TeX without running it. It expands no macro, and doesn't obey `\catcode`. Except
under the last heading here, such a paper freezes with no warning. **Papers, submissions and accounts
can't be deleted,** so preview a paper before you freeze it.

### Text that you may think is private is submitted

A comment is kept if it's:
- after your own `\path|`, as in `$\path|_I$`, when a second `|` comes later on that line. What lies
  between the bars is taken for verbatim, so a note there is kept too. Write `\path |`, with a space
- after `\end {verbatim}`, with a space, and before the next `\end{verbatim}`. All of that text is taken
  for verbatim, so the files that it names are left out too. Take the space out
- in a .bbl, and looks like an address, as "The compiled reference list" explains
- inside a BibTeX value, such as a coauthor who is commented out of a long `author`
- in a raw file, such as a listing, a .bst file, or any figure but a .tikz one. A figure keeps its
  metadata too
- in a TeX file that's read inside `alltt`, or in one that it names in turn
- after a macro that opens a listing, if the macro's `}` doesn't follow on the same line and it has
  no `\VerbatimEnvironment`. The comments are kept up to the listing's next `\end`
- in an `alltt` that's wholly inside a macro's body, or after a macro that only opens `alltt` and has
  a comment with a `{` or `\end{alltt}` in it

Other text is kept if it's:
- in a .bib file's `@comment{…}`, or between its entries. Only what follows a `%` is stripped there
- in the false branch of any conditional but `\iffalse`, such as your own `\ifdraft`, `\if0`, or the
  `\else` of an `\iftrue`
- in a command or an environment that isn't listed as private, even your own macro for one that is. A
  starred environment has to be listed with its star
- after a private command without braces, as in `\todo x`, or after its last listed argument
- a passage in a .sty or .cls file, a bibliography, `alltt`, a file read there, or verbatim text
- on the rest of an `\endinput`'s line, or in another file than the `\iffalse` or the ending. So text
  after `\input{last}` is submitted even if last.tex ends the document
- after an ending that doesn't count: one that a macro makes, one with a stray `\else` or `\fi` in the
  scraps after it, or one after a `{` that a stray `}` there closes. Check `passages` in the preview

A whole file is sent if `\includeonly` still names it, even though no `\include` does. So is one that
a .sty file inputs after its `\endinput`. Check `files` in the preview.

### Text that's printed is cut or changed

A `%` that isn't a comment still loses the rest of its line if it's:
- in a .bib entry's key, as in `@misc{wiki:Poincar%C3%A9,`. Give the entry another key
- in a `filecontents`, as in an address or an EPS figure's `%%BoundingBox`. Upload that file by itself
- in an environment that isn't `alltt` or listed in `verbatim`, or in your own that wraps one of those
- in `\mint`, in `\MakeShortVerb`'s bars, or in `\lstinline` with a space before its braces
- in a `\Verb` or `\path` with other delimiters than bars, or braces for `\path`
- after `\catcode`, or in a first line such as `%&latex`
- before a .bib entry's `@`, where BibTeX would still have read the entry

That goes for a .bbl too, unless the `%` fits the rule for addresses.

Text is taken for a private passage, and is cut, if it's:
- after an `\iffalse` that TeX doesn't obey and `\let` doesn't assign, as in `\unless\iffalse` or
  `\ifx\ifdraft\iffalse`
- after an `\endinput` or `\end{document}` that's only mentioned, as by `\string`, or that a macro may
  skip, as in `\@ifundefined{x}\relax\endinput`, or that's in `\ifx\a\b\endinput\newif\ifz\fi`
- what looks like a passage, in an environment or inline code that isn't known to be verbatim
- in a `comment` environment that's printed, unless `\newtheorem` or `\newenvironment` defines it in one
  of your gathered files. A `\declaretheorem` isn't noticed

Inside skipped text, a macro such as `\ifdef` or `\iftoggle` is taken for an open conditional, and so is
a `\loop\ifnum…\repeat`. That usually blocks the paper as `unclear`, but if a later `\fi` is free to
match it, the text up to there is cut.

Two words may be joined if a private command is alone on its line, and something other than a comment
swallows the space before it. That's so if the line above ends in a macro such as `\LaTeX` or `\fi`, or
if the command is the first thing in a file that's input straight after a word.

A note with a comment beside it, such as `\end{comment} % old`, leaves `{}`. TeX takes that for an error
before a table's `\hline`.

### A figure isn't the one that you meant

- With `ext=` among its options, as in `\includegraphics[ext=.pdf]{figs/a}`, the path still becomes
  `a.pdf`, so TeX looks for a.pdf.pdf. Take the option out.
- `\DeclareGraphicsExtensions` and graphicx's `dvips` option aren't obeyed, so a.pdf is submitted even if
  your TeX prints a.png or a.eps. Write the extension in the path, or reorder the command's `extensions`.
- An `\IfFileExists{figs/a.pdf}` that you excuse in `external` keeps its folder. The test then fails in
  the flat folder, and the figure that it guards is never printed. Remove the test instead.
- `\includegraphics{photo}` doesn't find photo.JPG. It takes an old photo.eps, or else the paper is blocked.
- A `\graphicspath` folder isn't tried if it's in `external`, or has no braces of its own, as in
  `\graphicspath{figs/}`. Nor does `\includepdf` try any, and `\input@path` isn't obeyed. In each case
  a file beside the section is taken if nothing else fits.
- If you configure `subfile`, a chapter's `\includegraphics{plot}` gets the plot.pdf beside the main
  file, and not the one beside the chapter.

### A file is left out, or hides another

A file is left out, or its path isn't rewritten, if:
- it's a bare package, class or .bst file that nobody uploaded. That's taken for the journal's, so
  check `left_alone` in the preview
- a macro names it with no braces, as in `\include\name`, or in a test, as in `\InputIfFileExists{\d/a}`
- its command isn't configured, as `\LoadClassWithOptions` isn't by default. No setting can follow
  `\begin{overpic}{figs/a}`, `\@@input` or `\inputminted`
- its command's overlay doesn't close on its line
- its path is in `external`. That's submitted as it's written, so `figs/#1` finds nothing in a flat
  folder, and nor does an `\import` that you excuse there
- it's named by `\PassOptionsToPackage` or `\PassOptionsToClass`, and doesn't block. So the options are
  lost if the package loses a folder that you excused, or gets a number

A file can also get a name that TeX needs for something else. Your setup/xy.tex becomes xy.tex, and
hides the one that the journal's xy package loads. Your a/data.csv becomes data.csv, even if a
`filecontents` writes that name. Rename such a file yourself.

### A sound paper is refused

- A package or a class that shows its own use is `circular`, and `external` doesn't help. That's so of
  `\usepackage{cite}` after cite.sty's `\endinput`, of `\string\documentclass{j}` in one of j.cls's
  warnings, and of your own tikz.sty if it loads the real one. Comment the line out, or rename the file.
- A .bbl that inputs babelbst.tex is blocked until you upload that file, or list it in `external`.
- The same figure counts toward the 1 GiB again each time that it's uploaded and then frozen, and removing
  it frees nothing. After ten such rounds with 100 MiB, a figure over 24 MiB gets 403 `over_quota` for
  good. Freezing again costs nothing, so upload a figure only when it has changed.

## The finer rules

These are the ones that an author is likeliest to meet. NOTES.md has the rest, and the rules that must
always hold.

### Commands

A command is followed past its star and options, an overlay such as `<2->` that closes on its line, and
an `\expandafter` before its options or braces. Only the path is rewritten.

`\PassOptionsToPackage` and `\PassOptionsToClass` are `unreadable` if a name in their second braces has a
folder and isn't in `external`, since the package loses that folder. Give the options where it's loaded.

### Private passages

Passages are cut from every gathered TeX file but .sty and .cls files and those read inside `alltt`, and
nothing in them is followed. The preview lists each with its `file`, `kind`, `line` and `last_line`.

| Kind | What goes | What's left |
|-|-|-|
| `skipped` | The text between `\iffalse` and its own `\else` or `\fi` | Those commands, and a `%` before each line end |
| `ending` | The lines after `\end{document}` or `\endinput`, and the rest of an `\end{document}`'s line | Nothing |
| `note` | A private environment, or a private command with its options and arguments | A `%` on each line. Among other text, it leaves `{}` where it ended. So does a command if the last text above runs straight into a comment, as `knot%` does, with no empty line after it |

### A program's output

A TeX file that's named inside `alltt`, as in `\begin{alltt}\input{runs/gp.txt}\end{alltt}`, is treated as
text typed there. It keeps everything, and its references are followed. So does any TeX file that it
names in turn. If the paper also reads such a file outside `alltt`, it's blocked as `used_two_ways`.

### Names that the journal's TeX uses

No file gets the submitted main file's name with `.pdf`, `.dvi`, `.ps`, `.aux`, `.log`, `.out`, `.toc`,
`.bbl` or `.blg` for its extension, in any capitals. So beside main.tex, figures/main.pdf becomes
main-2.pdf. The exception is a file that's already named so after the main file, in the main file's
folder, such as a main.toc that you input. That gets a number only if it clashes.

### The compiled reference list

If a gathered TeX file refers to a bibliography, by any command whose format is `bibtex`, the main
file's .bbl is submitted too. For paper/knots.tex that's paper/knots.bbl, and it's renamed whenever the
main file is. A paper isn't blocked for having none, and no other .bbl is submitted unless a command
names it.

**The service doesn't run BibTeX or Biber, so it can't tell whether the .bbl is out of date.** Upload it
again whenever your citations or your .bib files change.

The .bbl is gathered like any TeX file, so it loses its comments and passages, and its references are
followed. Biber's keeps its first two lines and its `\verb` fields, which biblatex needs. One that a
`raw` command names is submitted whole.

In any file whose name ends in .bbl, a `%` is no comment if two hexadecimal digits follow it, and then a
`}` comes before any blank or line end. That keeps an address such as `\doi{10.1/a%3Cb}`, whichever
command prints it. The rule has limits:
- A comment that fits it, such as `%added}` or `%face{x} is wrong`, is submitted with the rest of its
  line, and its commands are followed. Put a space after a comment's `%`.
- An address that doesn't fit it is cut at its `%`: one that has a blank or a line end before its `}`,
  as when BibTeX breaks it across lines, or that has no braces. Each `%` is judged alone, so
  `\doi{a%20b%zz}` is cut at its second. The commands that are verbatim in any file keep theirs.
- It doesn't hold inside a private passage, in a file that the .bbl inputs, or in one named .BBL.

## What's proved, and what's only tested

A proved rule holds for every input, and `stet prove --thorough` checks those. A tested rule has held
for written and generated cases, which `stet test --thorough --scripts` runs. In short, what the service
does with the references and passages that it finds is proved, and finding them is only tested.

| Subject | What's proved | What's only tested |
|-|-|-|
| Files | A submission has exactly the files that the references lead to. A missing file or a circle blocks it. | Finding the references, and working out which file each means |
| Names | No two files share a name, and each rewritten path fits its own file and no other. | Which files get a number, and which number |
| Comments | Stripping follows the written rules exactly, and only cuts lines short after a `%`. | That those rules find every comment in a file that has verbatim text, or a `%` after a backslash |
| Passages | What's left doesn't depend on what the passages say, and all other text stays. | Finding the passages |
| Stored data | A frozen submission never changes, freezing leaves the originals alone, and only the lead author freezes. | That the routes send what's stored, and what happens in a crash |

The rest of this section gives each rule exactly. The proofs take the store, and the rest of Stet's
libraries, to work as documented. Nothing is checked against a real TeX, BibTeX or Biber, so nothing
here says that a submission compiles.

### Proved: gathering

These rules start from what was found in each file: its references, the file that each means, its lists
of figure folders, and anything unreadable or unclear. Finding those is only tested.
- The submission has exactly the files that the main file leads to. A command names each of them,
  except the main file and its .bbl.
- If a file refers to a bibliography and the paper has the main file's .bbl, that's submitted. It's
  named after the submitted main file, with `.bbl` for its last extension.
- No two files have the same name, even ignoring case.
- A rewritten path is its file's flat name, with or without one of the command's extensions, and fits
  no other submitted file. A path that's left to the journal is unchanged, and fits none.
- No file gets one of the names above that the journal's TeX uses, but for the exception there. That
  those names cause no other file to be numbered is only tested.
- A file can still get the name of another that TeX writes, such as main.idx, or of one that the
  journal's packages load.
- Each TeX file or bibliography loses its comments, and each TeX file the passages that were found.
  Nothing else changes but its paths.
- The exception is a TeX file that's read inside `alltt`, of which only the paths change. It's never
  the main file, and each reference to it is inside `alltt` or in another such file. Telling which
  references are inside `alltt` is only tested.
- A file that a `raw` command names is copied whole, with any comments, unless `\includegraphics`
  takes it for TeX. That it does so for just the .tikz files is only tested.
- A file that starts with a UTF-16 byte-order mark blocks the paper if a command reads it as TeX or a
  bibliography. That such a main file blocks it too is only tested.
- A paper is blocked if:
  - a reference is missing, unreadable or ambiguous, or the references form a circle
  - a figure folder, or a command such as `\import`, is unreadable
  - a passage, or a definition of `comment`, is unclear
  - it has more than 100 different `\graphicspath` lists
  - a file is used two ways. Telling when that's so of the .bbl, or of a file that ends its own
    `alltt`, is only tested
- A blocked paper always has a problem listed. The only other causes are that:
  - the main file isn't there
  - a figure, or a file in UTF-16, is read as text
  - the flat folder reads back differently. That an ordinary paper's doesn't is only tested
  - it has too many references. That takes over 20,000 backslashes and commas in the paper's texts,
    and the exact count is only tested

### Proved: cutting passages

These rules start from the passages that were found. Finding them, and their line numbers, is only tested.
- Cutting leaves all the text outside them, and in their places only line ends, `%` and `{}`, as
  src/passages_spec.stet says. A file that has none is unchanged.
- What's left doesn't depend on what they say, but only on where they are, their kinds and their line
  ends. References are looked for only in what's left.
- The passages that gathering hands to the preview are those that it cut, even if the paper is blocked,
  unless it has too many references.

### Proved: stripping comments

Stripping starts from what cutting left.
- It leaves exactly what src/tex_spec.stet and src/bibtex_spec.stet say. Those restate the rules in
  NOTES.md about escapes, verbatim text and values, and the one above about addresses, and so share any
  mistake in those rules. The known cases where a comment is kept or printed text is cut are above, and
  in NOTES.md.
- Whatever those rules say, it only cuts lines short after a percent sign.
- Whatever they say, it leaves no text after a `%` in a TeX file that has no verbatim text, `alltt`,
  inline code, `\url`, `\nolinkurl`, `\href`, `\path` or biblatex signature, nor, if it's a .bbl, a `%`
  that fits the rule for addresses. That doesn't cover a `%` straight after a backslash, even in
  `\\% a comment`. There, and in all other files, it's only tested that the rules find every comment.

### Proved: stored data

- Gathering is given the paper's stored settings and files. Saving its answer stores each gathered
  file, with its gathered text or else its original's contents, and no other file. The function that
  reads a file for a download returns what's stored under that name.
- No route changes a frozen submission, or changes a paper's originals while freezing it.
- Each change to a paper's files or settings makes a new revision, revisions never go back, and a
  submission records the revision that the paper had when it was saved.
- Only the lead author freezes or gives roles, and only authors change a paper's files or settings.
- A paper's title, settings, files and submissions are read only for someone who has a role in it, or
  by the rules that check a change. The functions that return the originals or the settings refuse an
  editor. That only authors see the list of people is only tested.
- Adding or replacing an original changes no answer or refusal that an editor gets from the reads
  that are listed in src/privacy.stet. That leaves out timing, and a later freeze.

### Checked as it runs

- On each preview and freeze, the flat folder is read back with the same scanner and lookup, and a
  paper that reads differently is blocked.
- A freeze saves only what was gathered from that paper's current revision.
- A new submission has its main file and each text. Each of its files has an original, and each
  figure is that original.
- Each change keeps within the limits on the numbers of papers, people, files and submissions.

### Only tested

- Finding references, working out which file each means, and that a sound paper isn't blocked.
  Generated papers that use every usual command are compared, byte for byte, with a model that has
  its own lookup. Generated documents and bibliographies test stripping in the same way.
- Finding passages, and that a file which only they name isn't submitted. Generated papers are built
  from parts that are known to be printed or private, and compared byte for byte.
- That the words around a note print as they did. Generated lines are typeset by a small model of how
  TeX reads line ends.
- Which files are read inside `alltt`, and that what follows an address in a .bbl is read as usual.
  Both are compared with generated papers.
- That the .bbl is gathered as TeX unless a command names it in another format.
- Which figure `\graphicspath` leads to. Generated lists and folders are compared with a model.
- That no flat file gets a name that `\IfFileExists` looked for and didn't find.
- That the routes call those functions and send what they return, with the right hashes, and that an
  upload is stored as it's sent. The server is compared with a model over generated steps.
- That no reply to an editor depends on what a comment or a passage says, even after a freeze.
- Crashes, a failing disk, freezes that race with uploads, the limit on text, and the largest paper.

# Notes

## Open questions
- **Where does a path start?** TeX looks in the main file's folder, so that comes first. SPEC.md says
  that files "refer to one another", so the folder of the file that has the reference is tried last.
- **Is `\usepackage{x}` missing if nobody uploaded x.sty?** It can't be told from `amsmath`, so it's
  left to the journal's TeX. It does count as missing if its path has a folder, or if the paper has
  an x.sty somewhere that TeX wouldn't look.
- **Is anything but a percent-sign comment private?** SPEC.md names only those. So `\iffalse`, a
  `comment` environment and text after `\end{document}` are submitted, and their references followed.

## Rules that must always hold
1. My submission has every file that the main file leads to, and no other.
2. Each reference in my submission leads to the same content that it did in my folders.
3. I can't freeze a paper that has a missing file or a circular inclusion.
4. The editor never sees my private comments, and stripping them doesn't change what's printed.
5. My originals stay exactly as I uploaded them.
6. A frozen submission never changes.
7. Only the lead author freezes, only authors see or change the sources, and strangers see nothing.

// Reads one file of a paper: takes out what's private, and finds where its references lead.
import ./alltt
import ./bibtex
import ./bibtex_spec
import ./cutting
import ./lookup { Listing, Outcome }
import ./main_bbl
import ./paper_settings { Format, Settings }
import ./passages { Passage }
import ./passages_spec
import ./paths
import ./references { Reference }
import ./source_files { Sources }
import ./tex { Span }
import ./tex_spec

// How a file is read. TeX that starts in alltt keeps all of its text, though its references are
// followed. It's `leaving_alltt` if it's found to end that alltt, and to go on with what may be
// private. No link asks for that, so each link to such a file is at fault.
pub table ReadAs | format: Format | starts_in_alltt: Bool {
  tex            | :tex           | false
  in_alltt       | :tex           | true
  leaving_alltt  | :tex           | true
  bibtex         | :bibtex        | false
  raw            | :raw           | false
}

pub data Link { at: Reference, written: Text, outcome: Outcome, is_in_alltt: Bool }

// How the link needs the file at `path` to be read.
pub fn Link.asks_for(self, settings: Settings, path: Str) -> ReadAs {
  match settings.commands[@at.command].format_of(path) {
    :tex => if @is_in_alltt { :in_alltt } else { :tex }
    :bibtex => :bibtex
    :raw => :raw
  }
}

// A file that the main file leads to. `text` has no comments or passages, unless it's TeX that's
// read in alltt, and is none if the file wasn't read. `passages` are places in the original. A file
// that refers to a bibliography also leads to the paper's `bbl`, if there is one, though it doesn't
// name it.
pub data Reached {
  path: Text,
  read_as: ReadAs,
  text: List<u8>?,
  links: List<Link>,
  passages: List<Passage> = [],
  bbl: Text? = none,
}

// The file's text, if it was read as TeX.
pub fn Reached.tex_text(self) -> [u8]? {
  if @read_as.format is not :tex { return none }
  try @text
}

// The file's text is the original, without its passages and comments unless it's in alltt. Its
// links are places in that text.
pub spec fn is_read_from(settings: Settings, sources: Sources, file: Reached) -> Bool {
  content = sources.get(file.path) else return false
  if not main_bbl.has_right_bbl(settings, sources, file) { return false }
  if file.read_as is :raw or content is :figure {
    return file.text is none and file.links.is_empty()
  }

  :text(original) = content else return false
  if source_files.has_utf16_mark(original) { return file.text is none and file.links.is_empty() }
  text = file.text else return false
  if file.read_as is :bibtex {
    return text == bibtex_spec.stripped(original, file.path.ends_with(".bbl"))
      and file.links.is_empty()
  }

  if file.read_as.starts_in_alltt {
    return text == original
      and file.passages.is_empty()
      and are_links_in(settings, text, file.links)
      and every link in file.links { link.is_in_alltt }
  }

  is_stripped_from(settings, file.path, original, file.passages, text)
    and are_links_in(settings, text, file.links)
}

spec fn is_stripped_from(
  settings: Settings,
  path: Str,
  original: [u8],
  found: [Passage],
  text: [u8],
) -> Bool {
  found == passages.find(settings, path, original)
    and passages_spec.are_in_order(found, original.size)
    and text == tex_spec.stripped(
      passages_spec.without(original, found),
      settings.verbatim,
      path.ends_with(".bbl"),
    )
}

pub spec fn are_links_in(settings: Settings, text: [u8], links: [Link]) -> Bool {
  (every link in links {
    link.at.span.end <= text.size
      and link.at.command < settings.commands.size
      and link.written.bytes == text[link.at.span.start..link.at.span.end].utf8_lossy()
  }) and every i in 1..links.size { links[i - 1].at.span.end <= links[i].at.span.start }
}

// Fails if the file has more references than there's `room` for.
pub fn read(
  settings: Settings,
  sources: Sources,
  listing: Listing,
  path: Str,
  read_as: ReadAs,
  room: Int,
) -> Reached {
  claim if succeeds { result.path == path }
  claim if succeeds {
    result.read_as == read_as or (read_as is :in_alltt and result.read_as is :leaving_alltt)
  }

  claim if succeeds { is_read_from(settings, sources, result) }
  claim sources.get(path) is some(content)
    and if succeeds {
      result.links.size <= source_files.most_in(content)
    } else {
      room < source_files.most_in(content)
    }

  unread = Reached { path, read_as, text: none, links: [] }
  original = sources[path].readable_text() else return unread
  match read_as {
    :raw => unread
    :bibtex => Reached {
      ..unread,
      text: bibtex.strip_comments(original, paths.has_bbl_extension(path)),
    }
    :in_alltt | :leaving_alltt => {
      whole = Span { start: 0, end: original.size }
      links = links_in(settings, listing, path, original, room, [whole])
      Reached {
        path,
        read_as: if alltt.is_left_by(settings, path, original) { :leaving_alltt } else { read_as },
        text: original,
        bbl: main_bbl.path_needed_by(settings, sources, links),
        links,
      }
    }
    :tex => {
      stripped = strip_tex(settings, path, original)
      links = links_in(settings, listing, path, stripped.text, room, stripped.alltt_spans)
      Reached {
        ..unread,
        text: take stripped.text,
        passages: take stripped.passages,
        bbl: main_bbl.path_needed_by(settings, sources, links),
        links,
      }
    }
  }
}

// `passages` are places in the original, and `alltt_spans` are places in `text`.
pub data Stripped { text: List<u8>, passages: List<Passage>, alltt_spans: List<Span> }

// Cuts a TeX file's passages, and then strips its comments.
pub fn strip_tex(settings: Settings, path: Str, original: [u8]) -> Stripped {
  claim is_stripped_from(settings, path, original, result.passages, result.text)
  claim references.most_in(result.text) <= references.most_in(original)

  is_bbl = paths.has_bbl_extension(path)
  found = passages.find(settings, path, original)
  public = cutting.cut(original, found)
  text = tex.strip_comments(public, settings.verbatim, is_bbl)
  proof passages_add_none(original, found, found.size)
  proof cutting_adds_none(public, 0, text)
  Stripped { text, passages: found, alltt_spans: alltt.spans_in(public, settings.verbatim, is_bbl) }
}

pub fn links_in(
  settings: Settings,
  listing: Listing,
  path: Str,
  text: [u8],
  room: Int,
  alltt_spans: [Span] = [],
) -> List<Link> {
  claim if succeeds { are_links_in(settings, text, result) }
  claim if succeeds {
    result.size <= references.most_in(text)
  } else {
    room < references.most_in(text)
  }

  references.find(text, settings, room).map(at => {
    written = text[at.span.start..at.span.end].utf8_lossy()
    outcome = listing.look_up(settings, settings.commands[at.command], path, written)
    Link { at, written, outcome, is_in_alltt: alltt.covers(alltt_spans, at.span.start) }
  })
}

// Neither stripping nor cutting gives a text a backslash or a comma, so neither adds a reference.
proof fn cutting_adds_none(text: [u8], at: Int, left: [u8]) {
  require 0 <= at <= text.size, tex_spec.is_cut_from(text, at, left)
  decreases text.size - at
  claim references.most_in(left) <= references.most_in(text[at..])

  if at < text.size {
    next = if tex_spec.is_cut_from(text, at + 1, left[1..]) {
      at + 1
    } else {
      tex_spec.line_end(text, at + 1)
    }

    cutting_adds_none(text, next, left[1..])
  }
}

proof fn passages_add_none(text: [u8], found: [Passage], count: Int) {
  require 0 <= count <= found.size, passages_spec.are_in_order(found, text.size)
  decreases count
  claim references.most_in(passages_spec.left_by(text, found, count))
    <= references.most_in(text[..passages_spec.end_of(found, count)])
  claim if count == found.size {
    references.most_in(passages_spec.without(text, found)) <= references.most_in(text)
  }

  if count > 0 { passages_add_none(text, found, count - 1) }
}

// How a paper's files are gathered: where to start, which commands to follow, and what's private.
import json { Json }
import ./paths { FilePath }

// What is done with a file that a command names. A tex file loses its comments and has its own
// references followed, a bibtex file only loses its comments, and a raw file is copied as it is.
pub type Format = tex | bibtex | raw

pub type CommandName = Text
  where 1 <= it.size <= 64 and it.bytes.all(byte => byte.is_letter()),
    "must be 1 to 64 letters, with no backslash"

pub type Extension = Text where is_extension(it), "must be a dot and 1 to 16 letters, digits or _"

fn is_extension(text: Str) -> Bool {
  word = text.strip_prefix(".") else return false
  1 <= word.size <= 16
    and word.bytes.all(byte => byte.is_letter() or byte.is_digit() or byte == '_')
}

pub type Extensions = List<Extension> where it.size <= 8
pub type Folders = List<FilePath> where it.size <= 8

pub data Command {
  name: CommandName,
  format: Format,
  extensions: Extensions = [],   // Tried in order when a path has none of them.
  folders: Folders = [],         // More places to look.
  takes_list: Bool = false,      // The braces hold paths between commas.
  adds_extension: Bool = false,  // TeX always adds the extension, so a rewritten path omits it.
  // A name that the paper doesn't have comes with the journal's TeX.
  may_be_installed: Bool = false,
} where not adds_extension or extensions.size == 1, "adds_extension needs exactly one extension"

// Only this command tries the folders of a \graphicspath.
pub fn Command.is_graphics(self) -> Bool { @name == "includegraphics" }

// A figure that's drawn by TikZ is TeX, though the command's other files are pictures.
pub fn Command.format_of(self, path: Str) -> Format {
  claim result == @format or (@name == "includegraphics" and result is :tex)

  if @is_graphics() and path.lower_ascii().ends_with(".tikz") { :tex } else { @format }
}

pub type Commands = List<Command>
  where it.size <= 100 and Set.of(it.map(command => command.name)).size == it.size,
    "must be at most 100 commands, with different names"

pub type Word = Text where 1 <= it.size <= 200
pub type Words = List<Word> where it.size <= 200

pub type ArgumentCount = Int where 1 <= it <= 9
pub data PrivateCommand { name: CommandName, arguments: ArgumentCount = 1 }

pub type PrivateCommands = List<PrivateCommand>
  where Set.of(it.map(command => command.name)).size == it.size, "must have different names"

pub data Settings {
  main: FilePath = "main.tex",
  commands: Commands = usual_commands,
  external: Words = [],              // Paths, as they're written, that the paper needn't have.
  verbatim: Words = usual_verbatim,  // Environments whose text is printed as it is.
  cut_unprinted: Bool = true,        // Skipped text and endings are private.
  private_environments: Words = ["comment"],
  private_commands: PrivateCommands = [],
}

pub Settings is Json

const usual_verbatim: Words = ["verbatim", "Verbatim", "lstlisting", "minted"]

const usual_commands: Commands = [
  Command { name: "input", format: :tex, extensions: [".tex"] },
  by_stem("include", :tex, ".tex"),
  Command { ..by_stem("includeonly", :tex, ".tex"), takes_list: true },
  Command { ..installable("usepackage", :tex, ".sty"), takes_list: true },
  Command { ..installable("RequirePackage", :tex, ".sty"), takes_list: true },
  installable("documentclass", :tex, ".cls"),
  installable("LoadClass", :tex, ".cls"),
  Command { ..by_stem("bibliography", :bibtex, ".bib"), takes_list: true },
  Command { name: "addbibresource", format: :bibtex },
  installable("bibliographystyle", :raw, ".bst"),
  Command {
    name: "includegraphics",
    format: :raw,
    extensions: [".pdf", ".png", ".jpg", ".jpeg", ".eps"],
  },
  Command { name: "includepdf", format: :raw, extensions: [".pdf"] },
  Command { name: "lstinputlisting", format: :raw },
  Command { name: "verbatiminput", format: :raw },
]

fn by_stem(name: CommandName, format: Format, extension: Extension) -> Command {
  Command { name, format, extensions: [extension], adds_extension: true }
}

fn installable(name: CommandName, format: Format, extension: Extension) -> Command {
  Command { ..by_stem(name, format, extension), may_be_installed: true }
}

// Returns the position in `commands` of the command with this name.
pub fn Settings.find_command(self, name: [u8]) -> Int? {
  @commands.find_where(command => command.name.bytes == name)
}

// The paper's own \input, or the usual one if it has none.
pub fn Settings.input_command(self) -> Command {
  (@commands + usual_commands).first_where(command => command.name == "input")
    else panic("input is a usual command")
}

// Returns whether a command could take the name main for a file called main.bbl.
pub fn Settings.tries_bbl(self) -> Bool { @commands.any(command => command.extensions.has(".bbl")) }

pub fn Settings.is_external(self, written: Str) -> Bool { @external.any(path => path == written) }

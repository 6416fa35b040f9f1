// Reads the lists of folders that a paper's \graphicspath commands give.
import ./arguments
import ./paper_settings { Settings }
import ./paths
import ./problems { max_reported, Problem }
import ./references
import ./source_files { Sources }
import ./tex { Span }
import ./walk

// Each figure is looked up under each list, so their number is limited.
const max_lists = 100

// `lists` has the different lists, each with just the folders that the paper has. It's empty if
// there are too many.
pub data Declared {
  lists: List<List<Text>> = [],
  unreadable: List<Problem> = [],
  has_too_many: Bool = false,
}

// TeX would make another folder of a text with one of these. It takes any other text as it is, so
// C:/figs/ is only a folder that the paper doesn't have.
const expanded = ascii_set("\\#\{}^\"%\r\n")

// A list counts wherever it comes, so the paper is walked once without its figures to find them
// all. Fails if that walk has too many references.
pub fn of_paper(settings: Settings, sources: Sources) -> Declared {
  require sources.has(settings.main)
  claim if fails { source_files.most_references(sources) > walk.max_references }
  claim if succeeds { result.lists.size <= 100 }

  if not sources.any((_, content) => content is :text(text) and text.contains(`\graphicspath`)) {
    return Declared {}
  }

  commands = settings.commands.filter(command => not command.is_graphics())
  sorted_paths = sources.keys().sorted()

  // A list's key also has the folders that lead nowhere.
  var lists = Map<Text, List<Text>>(), unreadable = List<Problem>()
  for file in walk.reach(Settings { ..settings, commands }, sources) {
    text = file.tex_text() else continue
    for use in references.uses_of(text, settings, ["graphicspath"]) {
      list = list_after(text, use.name) else continue
      var folders = Set<Text>(), key = ""
      for_each_folder(text, list, written => {
        key.add("\{{plain_spelling(written)}}")
        if written.find_in(expanded) is none {
          folder = paths.resolve(paths.folder_of(settings.main), written) else return
          if has_folder(sorted_paths, folder) { folders.add(folder) }
        } else if not settings.is_external(written) and unreadable.size < max_reported {
          unreadable.push(Problem.of_path(:unreadable, file.path, use.line, written))
        }
      })

      lists[key] = folders.keys()
      if lists.size > max_lists { return Declared { has_too_many: true } }
    }
  }

  Declared { lists: Set.of(lists.values()).keys(), unreadable }
}

// Returns the list that follows the command's name, or none if the command is only being mentioned.
// If the list is never closed, that's just its opening brace.
fn list_after(text: [u8], name: Span) -> Span? {
  at = text.skip(name.end, arguments.blanks_and_percents)
  before = text[..name.start - 1].trim_end()
  is_tested = before.ends_with(`\ifx`) or before.ends_with(`\ifdefined`)
  match try text.get(at) {
    '{' => arguments.group_at(text, at) else Span { start: at, end: at + 1 }
    '\\' | '#' if not is_tested => arguments.word_at(text, at)
    else => none
  }
}

// Visits each folder in braces, and each macro between them. Other text, such as a comma, names no
// folder.
fn for_each_folder(text: [u8], list: Span, visit: fn(Text)) {
  var at = list.start
  while at < list.end {
    folder = match text[at] {
      '{' => arguments.group_at(text[..list.end], at) else Span { start: at, end: list.end }
      '\\' | '#' => arguments.word_at(text[..list.end], at) else panic("a macro is no word")
      else => {
        at += 1
        continue
      }
    }

    visit(arguments.path_at(text, folder))
    at = folder.end
  }
}

// Spells figs, figs/ and ./figs/ alike.
fn plain_spelling(written: Str) -> Text {
  if written.find_in(expanded) is not none { return written }
  route = paths.route_of(written) else return written
  "../".repeat(route.ups) + route.down
}

fn has_folder(sorted_paths: [Text], folder: Str) -> Bool {
  prefix = "{folder}/"
  next = sorted_paths.get(sorted_paths.partition_point(path => path < prefix))
  folder == "" or (next is some(path) and path.starts_with(prefix))
}

// Reads the files and folders that the editor names.
import io
import ./articles { Article }

// Each of `problems` tells the editor about something that was left out.
pub data Loaded { articles: List<Article> = [], problems: List<Text> = [] }

// Adds a file, or all the .txt files in and below a folder. Fails if `path` itself can't be read.
pub fn Loaded.add_path(edit self, name: Str, path: Path) {
  if io.stat(path)?.kind != :folder { return @add_file(name, path) }

  var unreadable = List<Text>()
  entries = io.walk(
    path,
    enter: below => not is_hidden(below),
    on_failure: (_, e) => unreadable.push("{e.unquoted()}"),
  )
  @problems.append(unreadable)

  for entry in entries {
    if entry.stat.kind is :folder or is_hidden(entry.name) { continue }
    file = "{name.trim_suffix("/")}/{entry.name}"
    if not entry.name.lower_ascii().ends_with(".txt") {
      @problems.push("{file}: only .txt files are read from a folder")
      continue
    }

    @add_file(file, entry.path) catch e { @problems.push("{e.unquoted()}") }
  }
}

fn is_hidden(path: Str) -> Bool { path.starts_with(".") or path.contains("/.") }

fn Loaded.add_file(edit self, name: Str, path: Path) {
  parsed = articles.parse(name, io.read_text(path))
  for skipped in parsed.skipped {
    @problems.push("{name}, line {skipped.line}: {skipped.fault.message}")
  }

  @articles.append(parsed.articles)
}

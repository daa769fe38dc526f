// Reads the files and folders that the editor names.
import io
import ./articles { Article }

// Each of `problems` tells the editor about something that was left out.
// `files` has the device and inode of each file that was read, which are the same by any name.
pub data Loaded {
  articles: List<Article> = [],
  problems: List<Text> = [],
  files: Set<(Int, Int)> = Set(),
}

// Adds a file, or all the .txt files in and below a folder. Fails if `path` itself can't be read.
pub fn Loaded.add_path(edit self, name: Str, path: Path) {
  // It reads the file or the folder, and passes over none of a folder's entries.
  claim if succeeds { io.walk returned _ or Loaded.add_file returned _ }
  claim if succeeds {
    every io.walk(_, _, _) returned entries { Loaded.add_entry.calls.size == entries.size }
  }

  // Nothing that was loaded or reported before is lost.
  claim (old @articles).is_prefix_of(@articles) and (old @problems).is_prefix_of(@problems)

  if io.stat(path)?.kind != :folder { return @add_file(name, path) }

  var unreadable = List<Text>()
  entries = io.walk(
    path,
    enter: below => not is_hidden(below),
    on_failure: (_, e) => unreadable.push("{e.unquoted()}"),
  )
  @problems.append(unreadable)

  for done, entry in entries {
    invariant Loaded.add_entry.calls.size == done

    @add_entry(name, entry)
  }
}

fn Loaded.add_entry(edit self, folder: Str, entry: io.WalkEntry) {
  // A file that isn't hidden is either read or reported.
  claim entry.stat.kind is :folder
    or is_hidden(entry.name)
    or @problems.size > old @problems.size
    or any Loaded.add_file(path: file) returned _ { file == entry.path }

  claim (old @articles).is_prefix_of(@articles) and (old @problems).is_prefix_of(@problems)

  if entry.stat.kind is :folder or is_hidden(entry.name) { return }
  file = "{folder.trim_suffix("/")}/{entry.name}"
  if not entry.name.lower_ascii().ends_with(".txt") {
    return @problems.push("{file}: only .txt files are read from a folder")
  }

  @add_file(file, entry.path) catch e { @problems.push("{e.unquoted()}") }
}

fn is_hidden(path: Str) -> Bool { path.starts_with(".") or path.contains("/.") }

fn Loaded.add_file(edit self, name: Str, path: Path) {
  // Unless this very file was read before, all of its articles are added, and each part that was
  // left out is reported.
  claim if succeeds {
    (any io.stat(from) returned found {
      from == path and found is some(stat) and (old @files).has((stat.device, stat.inode))
    })
      or any io.read_text(from, _) returned contents {
        from == path
          and @articles == old @articles + articles.parse(name, contents).articles
          and @problems.size == old @problems.size + articles.parse(name, contents).skipped.size
      }
  }

  // No other file, and none that couldn't be read, is taken for one that was read.
  claim every file in @files {
    (old @files).has(file)
      or (succeeds and any io.stat(from) returned found {
        from == path and found is some(stat) and file == (stat.device, stat.inode)
      })
  }

  claim (old @articles).is_prefix_of(@articles) and (old @problems).is_prefix_of(@problems)

  identity = io.stat(path).map(stat => (stat.device, stat.inode))
  if identity is some(file) and @files.has(file) { return }
  parsed = articles.parse(name, io.read_text(path))
  if identity is some(file) { @files.add(file) }
  for skipped in parsed.skipped {
    @problems.push("{name}, line {skipped.line}: {skipped.fault.message}")
  }

  @articles.append(parsed.articles)
}

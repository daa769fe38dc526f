// These tests run the real main on a fake terminal. Time is simulated, so waiting takes no time.
import file_details
import sockets { FakeSignals }
import system { FakeDisk, FakeEnv, FakeLog, FakeStdin, FakeStdout }
import unix { FakeTerminal }
import extra/tui

const fire = "Published: 1927-01-07\nFire at the mill\nIt burned yesterday."

fn disk_with_archive() -> FakeDisk {
  var disk = FakeDisk.new()
  disk.files["paper/1927/fire.txt"] = copy fire.bytes
  disk
}

with Env = FakeEnv { vars: Map(), arguments: ["paper"] },
  Fs, Disk, FileInfo, FileControl = disk_with_archive(),
  Log = FakeLog.new(),
  Signals = FakeSignals.new(),
  Stdin = FakeStdin { input: [], stays_open: true },
  Stdout, Console = FakeStdout.new(),
  Terminal = FakeTerminal.new()

test "q quits, and the terminal is put back" {
  // If the q were lost, the program would rightly keep running.
  run_as_written()
  Stdin.after(2s, "q")
  expect main() == 0 and Terminal.mode is :normal
  expect Stdout.out.contains("Fire at the mill")
}

test "Ctrl-C isn't a success" {
  run_as_written()
  Stdin.after(1s, "\x03")
  expect main() == 130
}

test "the terminal is put back after SIGTERM" {
  run_as_written()  // If the signal were lost, the program would rightly keep running.
  Signals.after(1s, :term)
  _ = main()
  expect Terminal.mode is :normal and Signals.exit_signal == :term
}

test "it says so if there's no terminal" {
  Terminal.attached = false
  expect main() == 1 and Log.lines.any(line => line.contains("can't use the terminal"))
}

test "a path that isn't there is an error" {
  run_as_written()
  Env.arguments = ["paper", "missing.txt"]
  expect main() == 1 and Log.lines.any(line => line.contains("missing.txt"))
}

test "whatever is left out of a folder is reported" {
  run_as_written()
  Fs.files["paper/scan.pdf"] = []
  Fs.files["paper/latin.txt"] = [0xe9]
  Fs.files["paper/typo.TXT"] = copy "Published: 1927-02-30\nFair".bytes
  Fs.files["paper/.DS_Store"] = []
  var loaded = Loaded {}
  loaded.add_path("paper/", "paper")
  expect loaded.articles.map(article => article.file) == ["paper/1927/fire.txt"]
  expect loaded.problems == [
    "paper/latin.txt: it isn't UTF-8 text",
    "paper/scan.pdf: only .txt files are read from a folder",
    "paper/typo.TXT, line 1: the publication date isn't a real date written like 1927-01-07",
  ]
}

test "whatever the disk does, each file is loaded or reported" {
  Fs.files["paper/1927/fair.txt"] = copy "Published: 1927-01-14\nFair".bytes
  Fs.files["paper/1977/flood.txt"] = copy "Published: 1977-01-06\nFlood".bytes
  var loaded = Loaded {}
  was_read = simulate(() => {
    loaded.add_path("paper", "paper") catch _ { return false }
    true
  })

  // If the folder itself can't be read, main says so and stops.
  if not was_read { return }
  for (folder, name) in [("1927", "fire"), ("1927", "fair"), ("1977", "flood")] {
    file = "paper/{folder}/{name}.txt"
    is_reported = loaded.problems.any(problem => {
      problem.starts_with("{file}: ") or problem.starts_with("paper/{folder}: ")
    })

    expect loaded.articles.count(article => article.file == file) == if is_reported { 0 } else { 1 }
  }
}

test "every path that's named reaches the list of years" {
  run_as_written()
  Fs.files["more/a/b/flood.txt"] = copy "Published: 1977-01-06\nFlood".bytes
  Fs.files["notes.doc"] = copy "Published: 1902-05-01\nParade\nPublished: 2002-05-02\nRegatta".bytes
  Env.arguments = ["paper", "notes.doc", "more"]
  Stdin.after(1s, "q")
  expect main() == 0 and not Stdout.out.contains("left out")
  expect ["Fire at the mill", "Flood", "Parade", "Regatta"].all(name => Stdout.out.contains(name))
}

test "an archive with no articles is an error" {
  run_as_written()
  Fs.files["paper/1927/fire.txt"] = copy "Fire".bytes
  expect main() == 1 and Log.lines.any(line => line.contains("no articles"))
}

test "--week chooses the column's week" {
  run_as_written()
  Env.arguments = ["paper", "--week", "1977-01-07"]
  Stdin.after(1s, "\x1b[B\r")
  Stdin.after(2s, "q")
  expect main() == 0 and Stdout.out.contains("50 years ago: 3–9 January 1927")
}

test "the first screen says that something was left out, and ! says what" {
  run_as_written()
  Fs.files["paper/typo.txt"] = copy "Published: 1927-02-30\nFair".bytes
  Stdin.after(1s, "!")
  Stdin.after(2s, "q")
  expect main() == 0 and Stdout.out.contains("1 file or article was left out")
  expect Stdout.out.contains("paper/typo.txt, line 1: the publication date")
}

// Loads these paths, opens 14 January 1927, and gives its headings and the first line of each
// entry.
fn dance_day(paths: [Text]) -> List<Text> {
  notices = [1, 2, 3, 4, 5].map(day => "Published: 1927-01-0{day}\nBall\nThe dance is on Jan. 14\n")
  paper = notices.join("") + "Published: 1927-01-20\nBall\nThe dance was on Jan. 14\n"
  Fs.files["paper/a.txt"] = copy paper.bytes
  Fs.files["copy.txt"] = copy paper.bytes
  Env.arguments = paths + ["--week", "2027-01-14"]
  Terminal.rows = 50
  Stdin.after(1s, "\x1b[B\x1b[B\r\r")
  Stdin.after(2s, "q")
  expect main() == 0

  // The screen is read just before it's put back.
  var screen = tui.Pane.new(80, 50, 0)
  _ = screen.push(Stdout.out.cut_bytes("\x1b[?1049l").0)
  text = screen.frame(0).text()
  text.lines()
    .map(line => Text(line.trim()))
    .filter(line => line.ends_with("Ball") or line is "Advance notices" | "Later reports")
}

test "a file that's named by itself and by its folder is listed once" {
  run_as_written()
  expect dance_day(["paper", "paper/a.txt"]) == [
    "Advance notices",
    "1 January 1927  Ball",
    "2 January 1927  Ball",
    "3 January 1927  Ball",
    "4 January 1927  Ball",
    "5 January 1927  Ball",
    "Later reports",
    "20 January 1927  Ball",
  ]
}

test "a copy of a file is listed as well" {
  run_as_written()
  expect dance_day(["paper", "paper/a.txt", "copy.txt"]).count(line => line.ends_with("Ball")) == 12
}

// A name for the command line, and the files that it reaches. Each has a name and an identity.
fn reached_by(route: u8) -> (Text, Path, List<(Text, Int)>) {
  match route % 8 {
    0 => (
      "paper",
      "paper",
      [("paper/1927/fire.txt", 1), ("paper/copy.txt", 2), ("paper/link.txt", 1)],
    )
    1 => ("paper/1927", "paper/1927", [("paper/1927/fire.txt", 1)])
    2 => ("paper/1927/fire.txt", "paper/1927/fire.txt", [("paper/1927/fire.txt", 1)])
    3 => ("./paper/copy.txt", "./paper/copy.txt", [("./paper/copy.txt", 2)])
    4 => ("paper/link.txt", "paper/link.txt", [("paper/link.txt", 1)])
    5 => ("hard", "hard", [("hard", 2)])
    6 => ("year", "year", [("year/fire.txt", 1)])
    else => ("other.txt", "other.txt", [("other.txt", 3)])
  }
}

test "however often a file is reached, it's loaded once, under its first name" (routes: List<u8>) {
  run_as_written()

  // All three have the same text, with an article and a fault.
  for name in ["paper/1927/fire.txt", "paper/copy.txt", "other.txt"] {
    Fs.files[name] = copy "{fire}\nPublished: 1927-02-30\nFair".bytes
  }

  file_details.make_symlink("1927/fire.txt", "paper/link.txt")
  file_details.make_symlink("paper/1927", "year")
  file_details.make_hard_link("paper/copy.txt", "hard")

  var loaded = Loaded {}, first_names = Map<Int, Text>()
  for route in routes.first_items(8) {
    (name, path, files) = reached_by(route)
    loaded.add_path(name, path)
    for (file, identity) in files { _ = first_names.get_or_insert(identity, file) }
  }

  expect loaded.articles.map(article => article.file) == first_names.values()
  expect loaded.problems.map(problem => Text(problem.cut(',').0)) == first_names.values()
}

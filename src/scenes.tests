// These tests run the real main on a simulated machine, which starts with the sample archive.
import extra/term_ui as ui
import extra/tui
import server/scenarios {
  HostProcess, becomes_true, main_host, read_file_bytes, run_command, set_disk_fault, start_command,
  wait, write_file,
}
import ./main

with scenarios

const sample = embed "../sample/"
const usual = "sample --week 2027-01-08 --desk desk"
const fire = "Fire at the Woolen Mill"
const down = "\x1b[B"
const left = "\x1b[D"
const home = "\x1b[H"

fn with_sample(scene: fn()) {
  scenarios.run(main.main, autostart: false, () => {
    for (name, contents) in sample { write_file("sample/{name}", contents) }
    scene()
  })
}

fn frame(run: HostProcess) -> tui.Frame {
  var pane = tui.Pane.new(80, 24, 0)
  _ = pane.push(run.terminal_output().bytes)
  pane.frame(0)
}

fn screen(run: HostProcess) -> Text { frame(run).text() }

fn start(arguments: Str = usual) -> HostProcess {
  run = start_command(arguments, has_terminal: true)
  expect becomes_true(1s, () => screen(run).contains("This Week in Past Years"))
  run
}

fn press(run: HostProcess, keys: Str) {
  run.type_text(keys)
  wait(500ms)
}

// Goes from any page to the row or the entry that has each of these texts in turn, and opens all
// but the last.
fn go(run: HostProcess, texts: [Str]) {
  press(run, left.repeat(5))
  for depth, text in texts {
    press(run, if depth == 0 { home } else { "\r" })
    for _ in 0..20 {
      if selection(run).contains(text) { break }
      press(run, down)
    }

    expect selection(run).contains(text)
  }
}

fn selection(run: HostProcess) -> Text { ui.highlighted_text(frame(run)) }

// The lines of the selected entry that come after its headline.
fn entry(run: HostProcess) -> List<Text> {
  text = screen(run)
  lines = text.lines().map(line => Text(line.trim()))
  top = lines.find(selection(run).trim()) else panic("no entry is selected in {text}")
  copy lines[top + 1..].split_where(line => line.is_empty() or line.contains("──"))[0]
}

fn quit(run: HostProcess) {
  run.type_text("q")
  expect run.wait_for_exit(1s) == 0
}

// The names of all the machine's files and folders, and what the files hold.
fn everything() -> (List<Text>, Map<Text, List<u8>>) {
  main_host().edit_disk(disk => (disk.folders.keys().sorted(), copy disk.files))
}

fn expect_refusal(arguments: Str, reason: Str) {
  before = everything()
  ended = run_command(arguments, has_terminal: true)
  expect ended.exit_code == 1 and (ended.stdout + ended.stderr).contains(reason)
  expect everything() == before
}

test "a desk is made if it's missing" {
  with_sample(() => {
    quit(start("sample --desk sample-desk"))
    expect main_host().edit_disk(disk => disk.is_folder("sample-desk"))
  })
}

test "a desk that is, holds or lies inside an archive path is refused" {
  with_sample(() => {
    for folder in ["sample", "sample/desk", ".", "./sample/", "sample/a/b", "sample/../sample"] {
      expect_refusal("sample --desk {folder}", "a path of the archive")
    }

    write_file("more/1902.txt", "Published: 1902-05-01\nParade")
    expect_refusal("sample more/1902.txt --desk more", "a path of the archive")
  })
}

test "no desk is made for an archive that can't be loaded" {
  with_sample(() => expect_refusal("missing --desk desk", "missing"))
}

test "a desk is refused while another run has it" {
  with_sample(() => {
    first = start()
    expect_refusal(usual, "in use by another run")
    first.signal(:kill)
    quit(start())
  })
}

test "a damaged desk is refused, and left as it is" (noise: List<u8>) {
  with_sample(() => {
    write_file("desk/marks.dat", noise)
    expect_refusal(usual, "the desk is damaged")
  })
}

// Selects an entry on a day of January 1927.
fn go_to_day(run: HostProcess, day: Int, headline: Str = fire) {
  go(run, ["1927  ", "January", " {day} Jan  ", headline])
}

test "k keeps an entry under that day alone, even after a restart, and k again lets it go" {
  with_sample(() => {
    first = start()
    go_to_day(first, 5)
    press(first, "k")
    expect entry(first).last() == "Kept"
    quit(first)

    run = start()
    go_to_day(run, 8)
    expect not screen(run).contains("Kept")
    go_to_day(run, 5)
    expect entry(run).last() == "Kept" and screen(run).count("Kept") == 1
    press(run, "\r")
    expect screen(run).contains("Kept")
    press(run, "k")
    expect not screen(run).contains("Kept")
    quit(run)

    last = start()
    go_to_day(last, 5)
    expect not screen(last).contains("Kept")
  })
}

test "nothing is kept under a year, or with no date" {
  with_sample(() => {
    run = start()
    before = everything()
    go(run, ["1871", "Sometime in 1871", "New Bridge Nearly Ready"])
    press(run, "k")
    expect screen(run).contains("can't be kept under a whole year")
    go(run, ["1927  ", "January", "No date given", "Seed Catalogues"])
    expect not screen(run).contains("can't")
    press(run, "k")
    expect screen(run).contains("with no date can't be kept")
    expect everything() == before
  })
}

test "if the desk can't be written, the screen says so and the entry isn't kept" {
  with_sample(() => {
    run = start()
    go_to_day(run, 5)
    set_disk_fault(each(:full, :error))
    press(run, "k")
    expect screen(run).contains("Couldn't save") and not screen(run).contains("Kept")
    set_disk_fault(:ok)
    press(run, "k")
    expect entry(run).last() == "Kept" and not screen(run).contains("Couldn't save")
  })
}

test "with no desk, each of its keys says that it needs one, and nothing is written" {
  with_sample(() => {
    before = everything()
    run = start("sample --week 2027-01-08")
    if each(true, false) { go_to_day(run, 8) }
    press(run, "k")
    expect screen(run).contains("needs a desk") and not screen(run).contains("Kept")
    quit(run)
    expect everything() == before
  })
}

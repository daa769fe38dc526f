// These tests run the real main on a simulated machine, which starts with the sample archive.
import extra/tui
import server/scenarios {
  HostProcess, becomes_true, main_host, read_file_bytes, run_command, start_command, write_file,
}
import ./main

with scenarios

const sample = embed "../sample/"
const usual = "sample --week 2027-01-08 --desk desk"

fn with_sample(scene: fn()) {
  scenarios.run(main.main, autostart: false, () => {
    for (name, contents) in sample { write_file("sample/{name}", contents) }
    scene()
  })
}

fn screen(run: HostProcess) -> Text {
  var pane = tui.Pane.new(80, 24, 0)
  _ = pane.push(run.terminal_output().bytes)
  pane.frame(0).text()
}

fn start(arguments: Str = usual) -> HostProcess {
  run = start_command(arguments, has_terminal: true)
  expect becomes_true(1s, () => screen(run).contains("This Week in Past Years"))
  run
}

fn quit(run: HostProcess) {
  run.type_text("q")
  expect run.wait_for_exit(1s) == 0
}

// The names of all the machine's files and folders, and what the files hold.
fn everything() -> (List<Text>, Map<Text, List<u8>>) {
  main_host().edit_disk(disk => (disk.folders.keys().sorted(), copy disk.files))
}

fn expect_refusal(arguments: Str, reason: Str) {
  before = everything()
  ended = run_command(arguments, has_terminal: true)
  expect ended.exit_code == 1 and (ended.stdout + ended.stderr).contains(reason)
  expect everything() == before
}

test "a desk is made if it's missing" {
  with_sample(() => {
    quit(start("sample --desk sample-desk"))
    expect main_host().edit_disk(disk => disk.is_folder("sample-desk"))
  })
}

test "a desk that is, holds or lies inside an archive path is refused" {
  with_sample(() => {
    for folder in ["sample", "sample/desk", ".", "./sample/", "sample/a/b", "sample/../sample"] {
      expect_refusal("sample --desk {folder}", "a path of the archive")
    }

    write_file("more/1902.txt", "Published: 1902-05-01\nParade")
    expect_refusal("sample more/1902.txt --desk more", "a path of the archive")
  })
}

test "no desk is made for an archive that can't be loaded" {
  with_sample(() => expect_refusal("missing --desk desk", "missing"))
}

test "a desk is refused while another run has it" {
  with_sample(() => {
    first = start()
    expect_refusal(usual, "in use by another run")
    first.signal(:kill)
    quit(start())
  })
}

test "a damaged desk is refused, and left as it is" (noise: List<u8>) {
  with_sample(() => {
    write_file("desk/marks.dat", noise)
    expect_refusal(usual, "the desk is damaged")
  })
}

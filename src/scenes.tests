// These tests run the real main on a simulated machine, which starts with the sample archive.
import codec
import extra/term_ui as ui
import extra/tui
import server/scenarios {
  HostProcess, becomes_true, main_host, power_loss, read_file, read_file_bytes, run_command,
  set_disk_fault, start_command, wait, write_file,
}
import ./main

with scenarios

const sample = embed "../sample/"
const usual = "sample --week 2027-01-08 --desk desk"
const fire = "Fire at the Woolen Mill"
const down = "\x1b[B"
const left = "\x1b[D"
const home = "\x1b[H"

fn with_sample(scene: fn()) {
  scenarios.run(main.main, autostart: false, () => {
    for (name, contents) in sample { write_file("sample/{name}", contents) }
    scene()
  })
}

fn frame(run: HostProcess) -> tui.Frame {
  var pane = tui.Pane.new(80, 24, 0)
  _ = pane.push(run.terminal_output().bytes)
  pane.frame(0)
}

fn screen(run: HostProcess) -> Text { frame(run).text() }

fn start(arguments: Str = usual) -> HostProcess {
  run = start_command(arguments, has_terminal: true)
  expect becomes_true(1s, () => screen(run).contains("This Week in Past Years"))
  run
}

fn press(run: HostProcess, keys: Str) {
  run.type_text(keys)
  wait(500ms)
}

// Goes from any page to the row or the entry that has each of these texts in turn, and opens all
// but the last.
fn go(run: HostProcess, texts: [Str]) {
  press(run, left.repeat(5))
  for depth, text in texts {
    press(run, if depth == 0 { home } else { "\r" })
    for _ in 0..20 {
      if selection(run).contains(text) { break }
      press(run, down)
    }

    expect selection(run).contains(text)
  }
}

fn selection(run: HostProcess) -> Text { ui.highlighted_text(frame(run)) }

// The lines of the selected entry that come after its headline, without any scroll bar.
fn entry(run: HostProcess) -> List<Text> {
  text = screen(run)
  lines = text.lines().map(line => Text(line.replace("┃", "").replace("│", "").trim()))
  top = lines.find(selection(run).trim()) else panic("no entry is selected in {text}")
  copy lines[top + 1..].split_where(line => line.is_empty() or line.contains("──"))[0]
}

fn quit(run: HostProcess) {
  run.type_text("q")
  expect run.wait_for_exit(1s) == 0
}

// Presses `d` on the first screen, and reads the file that it names.
fn new_draft(run: HostProcess) -> Text? {
  press(run, left.repeat(5))
  press(run, "d")
  text = screen(run)
  read_file("desk/{try text.words().first_where(word => word.starts_with("column-"))}")
}

// The names of all the machine's files and folders, and what the files hold.
fn everything() -> (List<Text>, Map<Text, List<u8>>) {
  main_host().edit_disk(disk => (disk.folders.keys().sorted(), copy disk.files))
}

fn expect_refusal(arguments: Str, reason: Str) {
  before = everything()
  ended = run_command(arguments, has_terminal: true)
  expect ended.exit_code == 1 and (ended.stdout + ended.stderr).contains(reason)
  expect everything() == before
}

test "a desk is made if it's missing" {
  with_sample(() => {
    quit(start("sample --desk sample-desk"))
    expect main_host().edit_disk(disk => disk.is_folder("sample-desk"))
  })
}

test "a desk that is, holds or lies inside an archive path is refused" {
  with_sample(() => {
    for folder in ["sample", "sample/desk", ".", "./sample/", "sample/a/b", "sample/../sample"] {
      expect_refusal("sample --desk {folder}", "a path of the archive")
    }

    write_file("more/1902.txt", "Published: 1902-05-01\nParade")
    expect_refusal("sample more/1902.txt --desk more", "a path of the archive")
  })
}

test "no desk is made for an archive that can't be loaded" {
  with_sample(() => expect_refusal("missing --desk desk", "missing"))
}

test "a desk is refused while another run has it" {
  with_sample(() => {
    first = start()
    expect_refusal(usual, "in use by another run")
    first.signal(:kill)
    quit(start())
  })
}

test "a damaged desk is refused, and left as it is" (noise: List<u8>) {
  with_sample(() => {
    write_file("desk/marks.dat", noise)
    expect_refusal(usual, "the desk is damaged")
  })
}

// Selects an entry on a day of January 1927.
fn go_to_day(run: HostProcess, day: Int, headline: Str = fire) {
  go(run, ["1927  ", "January", " {day} Jan  ", headline])
}

test "k keeps an entry under that day alone, even after a restart, and k again lets it go" {
  with_sample(() => {
    first = start()
    go_to_day(first, 5)
    press(first, "k")
    expect entry(first).last() == "Kept"
    quit(first)

    run = start()
    go_to_day(run, 8)
    expect not screen(run).contains("Kept")
    go_to_day(run, 5)
    expect entry(run).last() == "Kept" and screen(run).count("Kept") == 1
    press(run, "\r")
    expect screen(run).contains("Kept")
    press(run, "k")
    expect not screen(run).contains("Kept")
    quit(run)

    last = start()
    go_to_day(last, 5)
    expect not screen(last).contains("Kept")
  })
}

test "nothing is kept under a year, or with no date" {
  with_sample(() => {
    run = start()
    before = everything()
    go(run, ["1871", "Sometime in 1871", "New Bridge Nearly Ready"])
    press(run, "k")
    expect screen(run).contains("can't be kept under a whole year")
    go(run, ["1927  ", "January", "No date given", "Seed Catalogues"])
    expect not screen(run).contains("can't")
    press(run, "k")
    expect screen(run).contains("with no date can't be kept")
    expect everything() == before
  })
}

test "if the desk can't be written, the screen says so and the entry isn't kept" {
  with_sample(() => {
    run = start()
    go_to_day(run, 5)
    set_disk_fault(each(:full, :error))
    press(run, "k")
    expect screen(run).contains("Couldn't save") and not screen(run).contains("Kept")
    set_disk_fault(:ok)
    press(run, "k")
    expect entry(run).last() == "Kept" and not screen(run).contains("Couldn't save")
  })
}

test "with no desk, each of its keys says that it needs one, and nothing is written" {
  with_sample(() => {
    before = everything()
    run = start("sample --week 2027-01-08")
    if each(true, false) { go_to_day(run, 8) }
    press(run, each("k", "s", "d"))
    expect screen(run).contains("needs a desk") and not screen(run).contains("Kept")
    quit(run)
    expect everything() == before
  })
}

fn note_on_day(run: HostProcess, day: Int, headline: Str = fire) -> Text? {
  go_to_day(run, day, headline)
  entry(run)
    .first_where(line => ["? ", "Settled", "Ruled"].any(word => line.starts_with(word)))
    .map(line => copy line)
}

fn highlighted(run: HostProcess) -> List<Text> {
  runs = frame(run).runs().flat_map(line => copy line)
  runs.filter(part => part.style.underline).map(part => part.text)
}

test "s settles a date, moves the settlement and undoes it, and the entry stays kept" {
  with_sample(() => {
    run = start()
    go_to_day(run, 5)
    fifth = screen(run)
    go_to_day(run, 8)
    press(run, "k")
    go_to_day(run, 15)
    press(run, "s")
    expect entry(run).last() == "Settled by you" and not screen(run).contains("uncertain")

    expect note_on_day(run, 8) == "Ruled out: you settled on Saturday 15 January 1927"
    expect highlighted(run).has("next Saturday")
    press(run, left)
    expect selection(run).contains("4 articles") and not selection(run).contains("uncertain")
    go_to_day(run, 5)
    expect screen(run) == fifth
    before = everything()
    expect new_draft(run) is none and screen(run).contains("nothing was written")
    expect everything() == before

    go_to_day(run, 8)
    press(run, "\rs")
    expect screen(run).contains("Settled by you")
    expect screen(run).contains("next Saturday → Saturday 8 January 1927 (settled by you)")
    expect note_on_day(run, 15) == "Ruled out: you settled on Saturday 8 January 1927"
    draft = new_draft(run) else ""
    expect draft.count(fire) == 1 and draft.ends_with("next Saturday.\nSettled by you\n")

    go_to_day(run, 8)
    press(run, "s")
    expect entry(run).last_items(2)
      == ["? uncertain: could also be Saturday 15 January 1927", "Kept"]
    expect note_on_day(run, 15) == "? uncertain: could also be Saturday 8 January 1927"
  })
}

const mill_and_fair = """
  Published: 1927-01-06
  Mill
  The mill will open next Saturday

  The band comes Jan. 15
  Published: 1927-01-06
  Fair
  The fair runs next Friday to Sunday
  """

test "an entry is shown by its remaining phrases, and a run is settled a day at a time" {
  with_sample(() => {
    write_file("paper.txt", mill_and_fair)
    run = start("paper.txt --week 2027-01-11 --desk desk")
    go_to_day(run, 8, "Mill")
    press(run, "s")
    go_to_day(run, 15, "Mill")
    expect entry(run) == ["The band comes Jan. 15"]
    press(run, "\rs")
    expect highlighted(run) == ["Jan. 15"] and screen(run).contains("nothing to settle")
    press(run, "k")
    expect new_draft(run) is some(draft) and draft.ends_with("line 1)\nThe band comes Jan. 15\n")

    go_to_day(run, 7, "Fair")
    press(run, "s")
    expect note_on_day(run, 14, "Fair") == "Ruled out: you settled on Friday 7 January 1927"
    for day in [8, 9, 15, 16] {
      expect note_on_day(run, day, "Fair") is some(note) and note.starts_with("? uncertain: ")
    }
  })
}

test "a month that's settled stays a month, and a year can be settled too" {
  with_sample(() => {
    write_file(
      "paper.txt",
      "Published: 1927-01-06\nAbbott\nHe was born in March. He came about ten years ago.",
    )
    run = start("paper.txt --week 2027-01-11 --desk desk")
    go(run, ["1926", "March", "Sometime in March", "Abbott"])
    press(run, "s")
    expect screen(run).contains("Sometime in March 1926") and entry(run).last() == "Settled by you"
    go(run, ["1927  ", "March", "Sometime in March", "Abbott"])
    expect entry(run).last() == "Ruled out: you settled on March 1926"

    go(run, ["1917", "Sometime in 1917", "Abbott"])
    press(run, "s")
    go(run, ["1918", "Sometime in 1918", "Abbott"])
    expect entry(run).last() == "Ruled out: you settled on 1917"
  })
}

// The sample's three files in one, last first.
fn joined() -> Text {
  sample
    .sorted_by(((name, _)) => name)
    .reversed()
    .map(((_, contents)) => contents.utf8_lossy())
    .join("")
}

fn expect_both_marks_on_fire(run: HostProcess) {
  expect not screen(run).contains("in use")
  go_to_day(run, 5)
  expect entry(run).last() == "Kept"
  expect note_on_day(run, 8) == "Settled by you"
}

test "marks outlast a kill, follow their article to any file, and wait for it if it's gone" {
  with_sample(() => {
    first = start()
    go_to_day(first, 5)
    press(first, "k")
    go_to_day(first, 8)
    press(first, "s")
    expect entry(first).last() == "Settled by you"
    if each(true, false) {
      first.signal(:kill)
    } else {
      power_loss()
      main_host().start()
    }

    alone = "all.txt --week 2027-01-08 --desk desk"
    write_file("all.txt", joined())
    moved = start(alone)
    expect_both_marks_on_fire(moved)
    expect new_draft(moved) is some(draft) and draft.contains("1927 (all.txt, line 47)\nFire broke")
    quit(moved)

    write_file("all.txt", joined().replace("buckets", "pails"))
    changed = start(alone)
    expect screen(changed).contains("2 marks aren't in use")
    press(changed, "!")
    expect screen(changed).count("{fire}, published 6 January 1927") == 2
    press(changed, left)
    go_to_day(changed, 5)
    expect not screen(changed).contains("Kept")
    expect note_on_day(changed, 8) == "? uncertain: could also be Saturday 15 January 1927"
    go_to_day(changed, 4, "Dance Draws")
    press(changed, "k")
    quit(changed)

    write_file("all.txt", joined())
    restored = start(alone)
    expect_both_marks_on_fire(restored)
    go_to_day(restored, 4, "Dance Draws")
    expect entry(restored).last() == "Kept"
  })
}

test "! lists unused marks below what was left out" {
  with_sample(() => {
    first = start()
    go_to_day(first, 5)
    press(first, "k")
    quit(first)

    write_file("other.txt", "Stray\nPublished: 1927-01-06\n{fire}")
    run = start("other.txt --desk desk")
    expect screen(run).contains("1 file or article was left out")
    expect screen(run).contains("1 mark isn't in use")
    press(run, "!")
    text = screen(run)
    expect text.cut_text("Marks that aren't in use") is (above, some(below))
      and above.contains("other.txt, line 1")
      and below.contains("{fire}, published 6 January 1927: kept under Wednesday 5")
  })
}

const first_column = """
  25 years ago: 4–10 January 2002

  Wednesday 9 January 2002
  Children Take Over New Wing
  Later report, published 10 January 2002 (sample/2002.txt, line 6)
  Three days ago the shelves were full. By yesterday, 600 books had gone home.

  100 years ago: 4–10 January 1927

  Wednesday 5 January 1927
  Fire at the Woolen Mill
  Later report, published 6 January 1927 (sample/1926-1927.txt, line 20)
  Fire broke out yesterday in the picker room of the woolen mill, and was checked only by a line of buckets from the race. The mill was inspected on the third of last month. Mr. Abbott expects to have the looms running next Saturday.

  Saturday 8 January 1927
  Fire at the Woolen Mill
  Advance notice, published 6 January 1927 (sample/1926-1927.txt, line 20)
  Fire broke out yesterday in the picker room of the woolen mill, and was checked only by a line of buckets from the race. The mill was inspected on the third of last month. Mr. Abbott expects to have the looms running next Saturday.
  ? uncertain: could also be Saturday 15 January 1927

  """

test "d writes what was kept, whatever words are typed, and never over a draft" {
  with_sample(() => {
    first = start()
    go(first, ["25 years ago", " 9 Jan  ", "Children Take Over New Wing"])
    press(first, "k")
    for day in [8, 5] {
      go_to_day(first, day)
      press(first, "k")
    }

    quit(first)
    run = start()
    press(run, "/bridge\rd")
    expect screen(run).contains("column-2027-01-04.txt")
    expect read_file("desk/column-2027-01-04.txt") == first_column

    write_file("desk/column-2027-01-04.txt", "My edit")
    press(run, "d")
    expect screen(run).contains("column-2027-01-04-2.txt")
    press(run, "\rd")
    expect screen(run).contains("25 years ago: ")
      and screen(run).contains("column-2027-01-04-3.txt")
    expect read_file("desk/column-2027-01-04.txt") == "My edit"
    expect read_file("desk/column-2027-01-04-{each(2, 3)}.txt") == first_column
  })
}

const readme_column = """
  100 years ago: 4–10 January 1927

  Saturday 8 January 1927
  Fire at the Woolen Mill
  Advance notice, published 6 January 1927 (sample/1926-1927.txt, line 20)
  Fire broke out yesterday in the picker room of the woolen mill, and was checked only by a line of buckets from the race. The mill was inspected on the third of last month. Mr. Abbott expects to have the looms running next Saturday.
  Settled by you

  """

test "the example in README.md runs as it's shown" {
  with_sample(() => {
    run = start()
    press(run, "{down}{down}\r{down}{down}\r{down}")
    expect selection(run).contains("6 January 1927  {fire}")
    expect entry(run) == [
      "… the third of last month. Mr. Abbott expects to have the looms running",
      "next Saturday.",
      "? uncertain: could also be Saturday 15 January 1927",
    ]
    press(run, "sk{left}{left}d")
    quit(run)
    expect read_file("desk/column-2027-01-04.txt") == readme_column
  })
}

// The lines of each item in a draft that has one anniversary.
fn items_in(draft: Text?) -> List<List<Text>> {
  text = draft else panic("no draft was written")
  text.split_text("\n\n").list()[1..].map(item => item.lines().map(line => Text(line)))
}

test "a draft has days, then weeks, then months, each with only its own paragraphs" {
  with_sample(() => {
    run = start()
    for (month, row, headline) in [
      ("January", "Sometime in January", "Mill Fire Laid to Hot Bearing"),
      ("January", "Week of 3 Jan", "Bridge Opened With Band and Speeches"),
      ("January", " 4 Jan  ", "Dance Draws Two Hundred"),
      ("February", "Sometime in February", "Dance Draws Two Hundred"),
    ] {
      go(run, ["1927  ", month, row, headline])
      press(run, "k")
    }

    items = items_in(new_draft(run))
    expect items.map(item => item[0]) == [
      "Tuesday 4 January 1927",
      "Sometime in the week of 3 January 1927",
      "Sometime in January 1927",
    ]
    expect items[0][3..] is [only] and only.starts_with("The Grange dance")
    quit(run)

    press(start("sample --week 2027-02-03 --desk desk"), "d")
    expect items_in(read_file("desk/column-2027-02-01.txt")) is [[title, _, _, quote]]
      and title == "Sometime in February 1927"
      and quote == "The proceeds will go toward a new stove, to be bought next month."
  })
}

test "a draft that can't be saved isn't written in part" {
  with_sample(() => {
    run = start()
    go_to_day(run, 5)
    press(run, "k")
    before = everything()
    set_disk_fault(:full)
    expect new_draft(run) is none and screen(run).contains("Couldn't save the draft")
    expect everything() == before
  })
}

test "whatever fails while she works, the desk has all that the screen has shown" {
  with_sample(() => {
    run = start()
    go_to_day(run, 5)
    press(run, "k")
    go_to_day(run, 8)
    simulate(() => {
      press(run, "k")
      press(run, "s")
    })

    shown = screen(run)
    run.signal(:kill)
    again = start()
    expect not screen(again).contains("in use")
    go_to_day(again, 5)
    expect entry(again).last() == "Kept"
    go_to_day(again, 8)
    for mark in ["Kept", "Settled by you"] {
      if shown.contains(mark) { expect entry(again).has(mark) }
    }
  })
}

// Starts on articles of 6 January 1927. A slash marks where a line of the file ends.
fn start_on(articles: [Str]) -> HostProcess {
  paper = articles.map(lines => "Published: 1927-01-06\n{lines.replace("/", "\n")}\n").join("")
  write_file("paper.txt", paper)
  start("paper.txt --week 2027-01-08 --desk desk")
}

// The lines of the open article's page below its source, without the blank ones.
fn page(run: HostProcess) -> List<Text> {
  text = screen(run)
  lines = text.lines()[4..].split_where(line => line.contains("──"))[0]
  lines.filter(line => not line.is_blank()).map(line => Text(line.trim()))
}

test "a broken word is whole in an entry, on its page, in its list of dates and in the draft" {
  with_sample(() => {
    run = start_on(["Fire/Fire broke out yes-/terday in the wool-/en mill."])
    sentence = "Fire broke out yesterday in the woolen mill."
    go_to_day(run, 5, "Fire")
    expect entry(run) == [sentence] and highlighted(run) == ["yesterday"]
    press(run, "\r")
    expect page(run) == [sentence, "Dates in this article", "yesterday → Wednesday 5 January 1927"]
    expect highlighted(run) == ["yesterday"]
    press(run, "k")
    expect new_draft(run) is some(draft) and draft.ends_with("line 1)\n{sentence}\n")
  })
}

// Which of these headlines the first screen has once it's narrowed.
fn found_by(run: HostProcess, words: Str, headlines: [Str]) -> List<Text> {
  press(run, left.repeat(5))
  press(run, "c/{words}\r")
  headlines.filter(headline => screen(run).contains(headline)).map(headline => Text(headline))
}

test "a word that's broken twice is whole" {
  with_sample(() => {
    run = start_on(["Talk/The su-/perin-/tendent spoke today."])
    go_to_day(run, 6, "Talk")
    expect entry(run) == ["The superintendent spoke today."] and highlighted(run) == ["today"]
    for words in ["superintendent", "super", "tendent"] {
      expect found_by(run, words, ["Talk"]) == ["Talk"]
    }

    expect found_by(run, "superintendents", ["Talk"]) == []
  })
}

test "a phrase is highlighted whole, and twenty keeps its hyphen" {
  with_sample(() => {
    run = start_on([
      "Mill/It was inspected on the twenty-/first of last month. It opens next Sat-/urday.",
      "Fire/Twenty-/five years ago it burned.",
    ])
    text = "It was inspected on the twenty-first of last month. It opens next Saturday."
    go(run, ["1926", "December", "21 Dec", "Mill"])
    expect entry(run).join(" ") == text
    expect highlighted(run) == ["the twenty-first of last month"]
    for (day, other) in [(8, 15), (15, 8)] {
      expect note_on_day(run, day, "Mill")
        == "? uncertain: could also be Saturday {other} January 1927"
      expect highlighted(run) == ["next", "Saturday"]  // The screen wraps between them.
    }

    go(run, ["1902", "Sometime in 1902", "Fire"])
    expect entry(run) == ["Twenty-five years ago it burned."]
  })
}

test "a hyphen stays before a capital or a figure, and in a dash" {
  with_sample(() => {
    run = start_on([
      "Band/The Anglo-/American band plays Jan. 10-/14. First- and second-class fares--/both of them--are cut.",
    ])
    for day in 10..=14 {
      go_to_day(run, day, "Band")
      expect entry(run).join(" ")
        == "The Anglo-American band plays Jan. 10- 14. First- and second-class fares-- both of them--are cut."
    }
  })
}

test "a word loses its own hyphen only if the line breaks there" {
  with_sample(() => {
    run = start_on(["Man/A well-/known man came to-/day.", "Lady/A well-known lady left to-day."])
    go_to_day(run, 6, "Man")
    expect entry(run) == ["A wellknown man came today."]
    go_to_day(run, 6, "Lady")
    expect entry(run) == ["A well-known lady left to-day."]
    for words in ["known", "well-known", "wellknown"] {
      expect found_by(run, words, ["Man", "Lady"]) == ["Man", "Lady"]
    }
  })
}

test "accents, spaces and typeset or soft hyphens leave nothing behind" {
  with_sample(() => {
    run = start_on(["Ball/Her dé-  /  but in cot\u{2010}/ton and wool\u{ad}/len was yesterday."])
    sentence = "Her début in cotton and woollen was yesterday."
    go_to_day(run, 5, "Ball")
    expect entry(run) == [sentence] and highlighted(run) == ["yesterday"]
    press(run, "k")
    expect new_draft(run) is some(draft) and draft.ends_with("line 1)\n{sentence}\n")
    expect found_by(run, "debut cotton woollen", ["Ball"]) == ["Ball"]
  })
}

test "a headline and a paragraph keep the hyphen that they end with" {
  with_sample(() => {
    run = start_on(["Mill Re-/opened today by the hy-//draulic company."])
    go_to_day(run, 6, "Mill Re-")
    expect entry(run) == ["opened today by the hy-"]
    press(run, "\r")
    expect screen(run).lines()[2].trim() == "Mill Re-"
    expect page(run)[..2] == ["opened today by the hy-", "draulic company."]
  })
}

const club_notes = "Club Notes/Next week the club will meet on Fri-/day."

const within_opening =
  "? uncertain: it may or may not be within the time that its sentence opens with"

test "an opening and the day that it reaches each have their own highlight and note" {
  with_sample(() => {
    run = start_on([club_notes])
    go_to_day(run, 7, "Club Notes")
    expect highlighted(run) == ["Friday"]
    expect entry(run)[1..].join(" ") == "{within_opening}; could also be Friday 14 January 1927"
    go(run, ["1927  ", "January", "Week of 10 Jan", "Club Notes"])
    expect highlighted(run) == ["Next week"]
    expect entry(run) == ["Next week the club will meet on Friday."]
  })
}

const second_column = """
  100 years ago: 11–17 January 1927

  Friday 14 January 1927
  Club Notes
  Advance notice, published 6 January 1927 (a.txt, line 1)
  Next week the club will meet on Friday.
  Settled by you

  """

test "a day that's settled within its opening is drafted in that week alone" {
  with_sample(() => {
    write_file("a.txt", "Published: 1927-01-06\n{club_notes.replace("/", "\n")}\n")
    run = start("a.txt --week 2027-01-08 --desk desk")
    go_to_day(run, 7, "Club Notes")
    press(run, "k")
    go_to_day(run, 14, "Club Notes")
    press(run, "sk")
    go_to_day(run, 7, "Club Notes")
    expect entry(run)[1..] == ["Ruled out: you settled on Friday 14 January 1927", "Kept"]
    expect new_draft(run) is none
      and screen(run).contains("There are no items for this week, so nothing was written.")
    press(run, "]d")
    expect read_file("desk/column-2027-01-11.txt") == second_column
  })
}

test "of a date that's kept both within its opening and as usual, the draft has just its week's" {
  with_sample(() => {
    run = start_on(["Obituary/In 1902 he died on Jan. 4."])
    for year in ["1902  ", "1927  "] {
      go(run, [year, "January", " 4 Jan  ", "Obituary"])
      press(run, "k")
      expect entry(run).last() == "Kept"
    }

    expect items_in(new_draft(run)) is [[title, .., note]]
      and title == "Tuesday 4 January 1927"
      and note == "{within_opening}; could also be Saturday 4 January 1902"
  })
}

// This was saved before words were made whole, with the article below kept and settled on the 8th.
const earlier_marks = """
  14945bac81d4506239543d6258364d696c6c0a54686520776f6f6c2d656e20636f74e2809020746f6e206d696c6c206f
  70656e73206e657874205361742d75726461792e82c66738af6282f461a1eb182700c1b2c539523d61c1b2c539523d
  """

test "marks that an earlier version saved stay on an article with broken words" {
  with_sample(() => {
    write_marks(earlier_marks)
    run = start_on(["Mill/The wool-/en cot\u{2010}/ton mill opens next Sat-/urday."])
    expect not screen(run).contains("in use")
    sentence = "The woolen cotton mill opens next Saturday."
    go_to_day(run, 8, "Mill")
    expect entry(run) == [sentence, "Settled by you", "Kept"]
    press(run, "\r")
    expect screen(run).contains("next Saturday → Saturday 8 January 1927 (settled by you)")
    expect new_draft(run) is some(draft) and draft.ends_with("{sentence}\nSettled by you\n")
  })
}

fn write_marks(hex: Str) {
  write_file("desk/marks.dat", codec.from_hex(hex.replace("\n", "")) else panic("it isn't hex"))
}

// This was saved before dates were read from whole words, with the article below settled on the
// 15th, and kept there and on the 1st.
const marks_on_mill = """
  df92eae381d4506239543d6258794d696c6c0a5468652073752d7065722d696e74656e64656e742063616d6520796573
  2d7465722d6461792e20546865206d696c6c206f70656e73206e6578742053617475726461792e205468652062726964
  67652077696c6c20626520666f726d616c6c79206f70656e6564206f6e2053617475726461792e82c66738af6282f461
  a1eb183b00c1b2c5394b3d62c1b2c5394b3dc1b2c539593d
  """

test "an earlier version's marks stay with their dates, and one whose date is gone isn't in use" {
  with_sample(() => {
    write_marks(marks_on_mill)
    run = start_on([
      "Mill/The su-/per-/intendent came yes-/ter-/day. The mill opens next Saturday. The bridge will be formally opened on Saturday.",
    ])
    expect screen(run).contains("1 mark isn't in use")
    press(run, "!")
    expect screen(run).count("Mill, published") == 1
      and screen(run).contains("6 January 1927: kept under Saturday 1 January 1927")
    go_to_day(run, 15, "Mill")
    expect entry(run).last_items(2) == ["Settled by you", "Kept"]
    for day in [5, 8] {
      expect note_on_day(run, day, "Mill") is none and not screen(run).contains("Kept")
    }
  })
}

// So was this, with the article below settled and kept on the 8th. Its phrase was just "Saturday".
const marks_on_fair = """
  8b1e4dd581d4506239543d625826466169720a5468652066616972206f70656e73206e65e28090207874205361747572
  6461792e82c66738af6282f461a1eb181d00c1b2c539523d61c1b2c539523d
  """

test "a settlement stays with its phrase, though that now begins at an earlier word" {
  with_sample(() => {
    write_marks(marks_on_fair)
    run = start_on(["Fair/The fair opens ne\u{2010}/xt Saturday."])
    expect not screen(run).contains("in use")
    expect note_on_day(run, 15, "Fair") == "Ruled out: you settled on Saturday 8 January 1927"
    expect note_on_day(run, 8, "Fair") == "Settled by you"
    expect new_draft(run) is some(draft) and draft.ends_with("next Saturday.\nSettled by you\n")

    go_to_day(run, 8, "Fair")
    press(run, "s")
    expect entry(run).last_items(2)
      == ["? uncertain: could also be Saturday 15 January 1927", "Kept"]
    press(run, left.repeat(5))
    expect not screen(run).contains("in use")
  })
}

import file_details
import sim
import system { FakeDisk }
import time { Date }
import ./articles { Article }
import ./marks { Marks }

with Fs, Disk, FileInfo, FileControl = FakeDisk.new()

const published = Date { year: 1927, month: 1, day: 6 }

fn book_with(headlines: [Str]) -> MarkBook {
  var book = MarkBook.new()
  for text in headlines {
    article = Article { published, text, file: "paper.txt", line: 1 }
    book.put(article, Marks { kept: Set.of([:day(published)]) })
  }

  book
}

fn saved_book() -> MarkBook { read_book(io.Folder.open_to_read("desk")) }

test "what's saved is there when the desk is next opened" (book: MarkBook) {
  run_as_written()
  var (desk, lock) = Desk.open("desk")
  desk.save(book)
  _ = take lock
  expect desk.book.value == book and Desk.open("desk").0.book.value == book
}

test "any byte that's changed or cut off is noticed" {
  saved = encode(book_with(["Fire", "Flood"]))
  for at in 0..saved.size {
    var changed = copy saved
    changed[at] ^= 1
    expect decode(changed) is none and decode(saved[..at]) is none
  }
}

test "a save that fails at any step changes nothing" {
  run_as_written()
  var (desk, _lock) = Desk.open("desk")
  desk.save(book_with(["Fire"]))
  Fs.failing_changes = [Fs.changes_tried + each(0..8)]
  var expected = book_with(["Fire", "Flood"])
  desk.save(expected) catch _ { expected = book_with(["Fire"]) }
  expect desk.book.value == expected and saved_book() == expected
}

test "nothing is saved in another folder that takes the desk's name" {
  run_as_written()
  var (desk, _lock) = Desk.open("desk")
  io.rename("desk", "old")
  var (other, _other_lock) = Desk.open("desk")
  other.save(book_with(["Flood"]))
  expect desk.save(book_with(["Fire"])) fails io.Error { reason: :changed, .. }
  expect saved_book() == book_with(["Flood"])
}

test "a link doesn't hide that the desk overlaps the archive" {
  run_as_written()
  io.make_folders("sample")
  file_details.make_symlink("sample", "link")
  expect refuse_overlap("link", "sample") fails Refusal.overlaps_archive
  expect refuse_overlap("link/desk", "sample") fails Refusal.overlaps_archive
  expect refuse_overlap("sample/desk", "link") fails Refusal.overlaps_archive
}

test "whatever fails, an old draft stays as it is, and a new one is whole" {
  io.make_folders("desk")
  io.save("desk/column-1927-01-06.txt", "My edit")
  written = simulate(() => sim.with_crashes(() => {
    (desk, _lock) = Desk.open("desk") catch _ { return none }
    some(desk.add_draft(published, "The draft") catch _ { return none })
  }))

  Disk.restart(Sim.below(9))
  expect io.read_text("desk/column-1927-01-06.txt") == "My edit"
  if written is some(name) { expect io.read_text("desk/{name}") == "The draft" }
  for name in io.list_names("desk").filter(name => name.starts_with("column-1927-01-06-")) {
    expect io.read_text("desk/{name}") == "The draft"
  }
}

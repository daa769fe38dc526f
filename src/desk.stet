// The folder where the editor's marks and drafts are saved. Nothing else in the program writes a
// file.
import bytes
import crc
import io
import time { Date }
import ./marks { MarkBook }

const marks_file = "marks.dat"

// `book` is always what was last saved. `locked` tells which folder was at `path` at the start.
pub type Desk { path: Path, locked: io.Stat?, pub readonly book: Frozen<MarkBook> }

pub table Refusal  | message: LogLine {
  overlaps_archive | "the desk can't be, hold or lie inside a path of the archive"
  in_use           | "the desk is in use by another run"
  damaged          | "the desk is damaged: its marks.dat isn't as it was saved"
}

pub fn refuse_overlap(desk: Path, archive: Path) {
  if io.is_within(desk, archive) or io.is_within(archive, desk) { fail Refusal.overlaps_archive }
}

// Makes the folder if it's missing. Other runs are kept out until the lock is dropped.
pub fn Desk.open(path: Path) -> (Desk, io.Lock) {
  folder = io.Folder.open_or_create(path)
  lock = folder.lock(wait: 0s) catch io.Error { reason: :busy, .. } { fail Refusal.in_use }
  (Desk { path, locked: folder.stat(), book: Frozen.of(read_book(folder)) }, lock)
}

pub fn Desk.save(edit self, take book: MarkBook) {
  // A change is shown only once it's saved.
  claim if fails { identical(@book, old @book) }
  claim if succeeds {
    @book.value == old book and any io.Folder.save(path: name, data: saved) returned _ {
      name == marks_file and saved == encode(old book)
    }
  }

  // No draft is ever replaced.
  claim before io.Folder.save(_, name, _, _, _) { name == marks_file }
  claim never uses files except [files.read, Desk.folder, io.Folder.save]

  folder = @folder()
  folder.save(marks_file, encode(book)) catch e {
    // The new file may be in place, if only its sync failed.
    {
      if read_book(folder) != @book.value { folder.save(marks_file, encode(@book)) }
    } catch _ {}

    fail e
  }

  @book = Frozen.of(book)
}

// Saves a draft under the first name that's free, and returns that name.
pub fn Desk.add_draft(self, monday: Date, text: Str) -> Text {
  claim never uses files except [files.read, Desk.folder, io.Folder.save_new]

  folder = @folder()
  var name = "column-{monday}.txt", number = 1
  loop {
    folder.save_new(name, text) catch io.Error { reason: :exists, .. } {
      number += 1
      name = "column-{monday}-{number}.txt"
      continue
    }

    return name
  }
}

// The lock doesn't cover another folder that has taken the desk's name, and that may have marks of
// its own. A Folder follows no link, so none that's in the desk can lead a write elsewhere.
fn Desk.folder(self) -> io.Folder {
  folder = io.Folder.open_to_edit(@path)
  if (folder.stat(), @locked) is (some(now), some(locked)) and now.is_same_file(locked) {
    return folder
  }

  fail io.error(@path, :changed)
}

fn read_book(folder: io.Folder) -> MarkBook {
  saved = folder.read(marks_file) catch io.Error { reason: :missing, .. } { return MarkBook.new() }
  decode(saved) else fail Refusal.damaged
}

// A checksum comes first, since a damaged byte could otherwise move a mark to another date.
fn encode(book: MarkBook) -> List<u8> {
  body = bytes.encode(book)
  concat([crc.crc32(0, body).be_bytes(), body])
}

fn decode(saved: [u8]) -> MarkBook? {
  checksum = try saved.be32(0)
  if checksum != crc.crc32(0, saved[4..]) { return none }
  bytes.try_decode<MarkBook>(saved[4..])
}

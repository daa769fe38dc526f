// Marks whose article, or whose date in it, isn't in the archive that was loaded.
import ./archive { Archive }
import ./marks { MarkBook }
import ./when { date_title }

// Describes each one, in order of publication.
pub fn list(book: MarkBook, archive: Archive) -> List<Text> {
  var lines = List<Text>()
  for published in book.by_day.keys().sorted() {
    for text, marks in book.by_day[published] {
      // A mark is in use if any copy has its date.
      var unused = copy marks
      for id in archive.copies(published, text) { unused = unused.unused_by(archive.stories[id]) }

      article = "{text.cut('\n').0}, published {date_title(published)}"
      for when in unused.kept { lines.push("{article}: kept under {when.title()}") }
      for when in Set.of(unused.settled.values()) {
        lines.push("{article}: settled on {when.title()}")
      }
    }
  }

  lines
}

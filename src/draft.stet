// The draft of a week's column: what the editor kept for its anniversaries, with the sources.
import time { Date }
import ./anniversary { Anniversary }
import ./archive { Archive, place_in_list }
import ./entries
import ./excerpts
import ./marks { MarkBook, Marks }
import ./story { Shelf, Story }
import ./when { Timing, When, date_title }

// A story under one of its dates.
data Item { when: When, id: Size }

table source_kind(timing: Timing) -> Str {
  :advance_notice => "Advance notice"
  :at_the_time    => "Printed at the time"
  :later_report   => "Later report"
}

// Returns none if it has no items.
pub fn text(archive: Archive, book: MarkBook, monday: Date) -> Text? {
  var parts = List<Text>()
  for week in anniversary.of_column(monday) {
    kept = items(archive, book, week)
    if not kept.is_empty() { parts.push(week.title()) }
    for item in kept {
      story = archive.stories[item.id]
      parts.push(item_lines(story, book.on(story.article), item.when).join("\n"))
    }
  }

  if parts.is_empty() { none } else { "{parts.join("\n\n")}\n" }
}

fn items(archive: Archive, book: MarkBook, week: Anniversary) -> List<Item> {
  var found = List<Item>()
  for id, story in archive.stories {
    marks = book.on(story.article)
    for when in marks.kept {
      if week.touches(when) and is_item(archive, id, marks, when) { found.push(Item { when, id }) }
    }
  }

  // The sort is stable, so each date's stories stay in the order of its page.
  found.sorted_by(item => place_in_list(:shelf(:dated(item.when))))
}

// Identical articles share their marks, and the first stands for them all.
fn is_item(archive: Archive, id: Size, marks: Marks, when: When) -> Bool {
  story = archive.stories[id]
  archive.find(story.article.published, story.article.text) == id
    and story.shelves().has(:dated(when))
    and entries.standing(story, marks, :dated(when)) is not :ruled_out(_)
}

fn item_lines(story: Story, marks: Marks, when: When) -> List<Text> {
  (article, shelf) = (story.article, Shelf.dated(when))
  kind = source_kind(when.timing(article.published))
  var lines: List<Text> = [
    shelf.title(),
    article.headline(),
    "{kind}, published {date_title(article.published)} ({article.file}, line {article.line})",
  ]

  lines.append(quoted(entries.as_listed(story, marks, shelf), shelf))
  if entries.standing(story, marks, shelf).note(shelf) is some(note) { lines.push(note) }
  lines
}

// The paragraphs that have a phrase for this shelf, or else the first.
fn quoted(story: Story, shelf: Shelf) -> List<Text> {
  body = excerpts.body(story, shelf)
  dated = body.filter(pieces => pieces.any(piece => piece.is_phrase))
  paragraphs = if dated.is_empty() { body.first_items(1) } else { dated[..] }
  paragraphs.map(pieces => pieces.map(piece => piece.text).join(""))
}

// The draft of a week's column: what the editor kept for its anniversaries, with the sources.
import time { Date }
import ./anniversary { Anniversary }
import ./archive { Archive, place_in_list }
import ./entries
import ./excerpts
import ./marks { MarkBook, Marks }
import ./story { Shelf, Story }
import ./when { Timing, When, date_title }

// A story under one of its dates.
data Item { when: When, id: Size }

table source_kind(timing: Timing) -> Str {
  :advance_notice => "Advance notice"
  :at_the_time    => "Printed at the time"
  :later_report   => "Later report"
}

// Returns none if it has no items.
pub fn text(archive: Archive, book: MarkBook, monday: Date) -> Text? {
  var parts = List<Text>()
  for week in anniversary.of_column(monday) {
    kept = items(archive, book, week)
    if not kept.is_empty() { parts.push(week.title()) }
    for item in kept {
      story = archive.stories[item.id]
      parts.push(item_lines(story, book.up_to_date(story), item.when).join("\n"))
    }
  }

  if parts.is_empty() { none } else { "{parts.join("\n\n")}\n" }
}

// Whether it was kept for that week, and belongs in the draft.
spec fn is_due(archive: Archive, book: MarkBook, week: Anniversary, item: Item) -> Bool {
  archive.stories.get(item.id) is some(story)
    and book.up_to_date(story).kept.has(item.when)
    and week.touches(item.when)
    and story.is_on(:dated(item.when))
    and not entries.is_ruled_out(story, book.up_to_date(story), item.when)
    and is_first_copy(archive, item.id, item.when)
}

spec fn is_first_copy(archive: Archive, id: Size, when: When) -> Bool {
  archive.stories.get(id) is some(story) and every earlier in 0..id {
    archive.stories[earlier].article.published != story.article.published
      or archive.stories[earlier].article.text != story.article.text
      or not archive.stories[earlier].is_on(:dated(when))
  }
}

fn items(archive: Archive, book: MarkBook, week: Anniversary) -> List<Item> {
  claim every item: Item { result.has(item) == is_due(archive, book, week, item) }

  var found = List<Item>()
  for id, story in archive.stories {
    invariant every item: Item {
      found.has(item) == (item.id < id and is_due(archive, book, week, item))
    }

    marks = book.up_to_date(story)
    for when in marks.kept {
      invariant every item: Item {
        found.has(item)
          == (is_due(archive, book, week, item)
            and (item.id < id or (item.id == id and not _rest.has(item.when))))
      }

      if week.touches(when) and is_item(archive, id, marks, when) { found.push(Item { when, id }) }
    }
  }

  // The sort is stable, so each date's stories stay in the order of its page.
  found.sorted_by(item => place_in_list(:shelf(:dated(item.when))))
}

// Identical articles share their marks, and the first with this date stands for them all.
fn is_item(archive: Archive, id: Size, marks: Marks, when: When) -> Bool {
  require id < archive.stories.size

  claim result
    == (archive.stories[id].is_on(:dated(when))
      and not entries.is_ruled_out(archive.stories[id], marks, when)
      and is_first_copy(archive, id, when))

  (story, shelf) = (archive.stories[id], Shelf.dated(when))
  if not story.shelves().has(shelf) { return false }
  first = archive.copies(story.article.published, story.article.text)
    .first_where(other => archive.stories[other].shelves().has(shelf))
  first == id and entries.standing(story, marks, shelf) is not :ruled_out(_)
}

fn item_lines(story: Story, marks: Marks, when: When) -> List<Text> {
  // Its date is given as on the screen, and with the same note.
  claim result.first() == Shelf.dated(when).title()
  claim if entries.standing(story, marks, :dated(when)).note(:dated(when)) is some(note) {
    result.last() == note
  }

  (article, shelf) = (story.article, Shelf.dated(when))
  kind = source_kind(when.timing(article.published))
  var lines: List<Text> = [
    shelf.title(),
    article.headline(),
    "{kind}, published {date_title(article.published)} ({article.file}, line {article.line})",
  ]

  lines.append(quoted(entries.as_listed(story, marks, shelf), shelf))
  if entries.standing(story, marks, shelf).note(shelf) is some(note) { lines.push(note) }
  lines
}

// The paragraphs that have a phrase for this shelf, or else the first.
fn quoted(story: Story, shelf: Shelf) -> List<Text> {
  body = excerpts.body(story, shelf)
  dated = body.filter(pieces => pieces.any(piece => piece.is_phrase))
  paragraphs = if dated.is_empty() { body.first_items(1) } else { dated[..] }
  paragraphs.map(pieces => pieces.map(piece => piece.text).join(""))
}

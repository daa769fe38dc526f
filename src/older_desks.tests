import ./samples

fn day(month: time.Month, day: time.Day) -> When {
  :day(Date.of(1927, month, day) else panic("that isn't a date"))
}

// Gives each phrase that's settled, and each settlement that isn't in use. A slash marks where a
// line ends, and each of `saved` has the words at which an earlier version's phrase began.
fn settled(body: Str, saved: [(Str, When)]) -> List<Text> {
  story = samples.archive_of("Published: 1927-01-06\nNews\n{body.replace("/", "\n")}").stories[0]
  text = story.article.text
  var book = MarkBook.new()
  book.put(story.article, Marks {
    settled: Map.of(
      saved,
      ((words, when)) => (PhraseId { start: text.cut_text(words).0.size, nth: 0 }, when),
    ),
  })

  marks = book.up_to_date(story)
  var found = List<Text>()
  for at, settlement in marks.settlements(story) {
    when = settlement else continue
    mention = story.mentions[at]
    found.push("{story.article.whole(mention.start, mention.end)}: {when.first_day()}")
  }

  found + marks.unused_by(story).settled.values().map(when => "unused: {when.first_day()}")
}

test "a settlement follows its words into the phrase that now has them" {
  expect settled("It is Monday p.m., July 4.", [("July", day(7, 4))])
    == ["Monday p.m., July 4: 1927-07-04"]
  expect settled("It will be formally held Monday to Wednesday.", [("Wed", day(1, 12))])
    == ["Monday to Wednesday: 1927-01-12"]
  expect settled("Next week it is open Monday to Friday.", [
    ("Mon", day(1, 10)),
    ("Fri", day(1, 7)),
  ]) == ["Monday to Friday: 1927-01-10", "Monday to Friday: 1927-01-07"]
  expect settled("They load bal-/last Tuesday.", [("last", day(1, 4))]) == ["Tuesday: 1927-01-04"]
}

test "two phrases that are now one lose no settlement" {
  expect settled("It is Friday at 8 on the 7th.", [("Fri", day(1, 7)), ("the", day(1, 7))])
    == ["Friday at 8 on the 7th: 1927-01-07"]
  expect settled("It is Monday p.m., July 4.", [("Mon", day(1, 10)), ("July", day(7, 4))])
    == ["Monday p.m., July 4: 1927-07-04", "unused: 1927-01-10"]
  expect settled("It is Friday at 8 on the 6th.", [("Fri", day(1, 7)), ("the", day(1, 6))])
    == ["Friday at 8 on the 6th: 1927-01-07", "unused: 1927-01-06"]
}

test "a settlement whose date is gone doesn't land on another phrase that has it" {
  expect settled("It is in May-/or Hill's office in May.", [
    ("May", :month(day(5, 1).first_day().year_month())),
  ]) == ["unused: 1927-05-01"]
  expect settled("It is Friday p.m., Jan. 21. So is Friday.", [("Fri", day(1, 7))])
    == ["unused: 1927-01-07"]
}

test "a settlement stays on its own day of a run that an opening adds to" {
  story =
    samples.archive_of("Published: 1927-01-06\nNews\nIn 1924 it was Feb. 28 to March 1.").stories[0]
  start = story.mentions[1].start
  marks = Marks { settled: Map.of_pairs([(PhraseId { start, nth: 1 }, day(3, 1))]) }
  expect marks.settlements(story) == [none, none, day(3, 1), none]
}

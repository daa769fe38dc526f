// Where a sentence is filed, when it's an article of its own.
import time { Date }

// A Thursday.
const usual_day = Date { year: 1927, month: 1, day: 6 }

fn story_of(sentence: Str, published: Date = usual_day) -> Story {
  Story.new(Article { published, text: "News\n{sentence}", file: "paper.txt", line: 1 })
}

fn brief(shelf: Shelf) -> Text {
  match shelf {
    :dated(:day(date)) => "{date}"
    :dated(:week(monday)) => "week {monday}"
    :dated(:month(month)) => "{month}"
    :dated(:year(year)) => "{year}"
    :undated(_) => "no date"
  }
}

// Gives every shelf in order, with a question mark where the story is uncertain.
fn filed(sentence: Str, published: Date = usual_day) -> Text {
  story = story_of(sentence, published)
  var shelves = story.shelves()
    .map(shelf => "{brief(shelf)}{if story.is_uncertain_on(shelf) { "?" } else { "" }}")
    .sorted()
  shelves.dedup()
  shelves.join(" ")
}

// Gives the words of each phrase, once each.
fn highlighted(sentence: Str, published: Date = usual_day) -> List<Text> {
  story = story_of(sentence, published)
  var phrases = story.mentions.map(mention => Text(story.article.text[mention.start..mention.end]))
  phrases.dedup()
  phrases
}

test "the days of a list share its words" {
  run = each(
    "Monday, Tuesday and Wednesday of last week",
    "Monday, Tuesday, and Wednesday of last week",
  )
  expect filed("The fair was held {run}.") == "1926-12-27 1926-12-28 1926-12-29"
  expect highlighted("The fair was held {run}.") == [run]
  expect filed("The play will be given next Thursday, Friday and Saturday.")
    == "1927-01-07? 1927-01-08? 1927-01-13 1927-01-14? 1927-01-15?"
  expect filed("It was Tuesday and Wednesday evenings of last week.") == "1926-12-28 1926-12-29"
  expect filed("It was Monday or Tuesday of last week.") == "1926-12-27? 1926-12-28?"
}

test "a span of weekdays is counted back from its last day" {
  expect filed("Court sat from Monday to Wednesday of last week.")
    == "1926-12-27 1926-12-28 1926-12-29"
  expect filed("She stayed from Saturday until Monday of this week.")
    == "1927-01-01 1927-01-02 1927-01-03"
}

test "dates after a list pair with its weekdays" {
  expect filed("The play will be given Thursday, Friday and Saturday, Jan. 20, 21 and 22.")
    == "1927-01-20 1927-01-21 1927-01-22"
}

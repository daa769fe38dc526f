// A week, a month or a year that opens a sentence: "Next week the club will meet on Friday".
import time { Date }
import ../samples { story_of, story_with_text }
import ../when { Weekday }
import ./helpers { after, filed, highlighted, printed_on, ways_to_write }

test "a weekday or a day's number may be in the week or the month that opens its sentence" {
  expect filed("Next week the club will meet on Friday")
    == "1927-01-07? 1927-01-14? week 1927-01-10"
  expect filed("Last week the club met Monday and Tuesday")
    == "1926-12-27? 1926-12-28? 1927-01-03? 1927-01-04? week 1926-12-27"
  expect filed("Last month the club met on the 3rd") == "1926-12 1926-12-03? 1927-01-03?"
  expect filed("This week the club will meet on Friday") == "1927-01-07 week 1927-01-03"
  expect highlighted("Next week the club will meet on Friday") == ["Next week", "Friday"]
}

test "a date may be in the year that opens its sentence" {
  expect filed("In 1902 he died on Jan. 4") == "1902 1902-01-04? 1927-01-04?"
  expect filed("Three years ago{each("", ", on")} Wednesday, Feb. 27, the fair was held")
    == "1924 1924-02-27? 1927-02-27? 1927-03-02?"
  expect filed("He fell ill in 1902 and died the following year on Jan. 4") == "1902"
  expect filed("He was born in 1851 and died Jan. 4") == "1851 1927-01-04"
}

test "a day that its opening month or year may lack is never moved to another" {
  expect filed("Next month the club will meet on the 30th.") == "1927-01-30? 1927-02"
  expect filed("In 1904 he died on Feb. 29.") == "1904 1904-02-29? 1926-02?"
}

// Expects a sentence to have its opening's entries, and to be on the days of both `within` and
// `usual`, which are sentences with its next phrase alone.
fn expect_both(opening: Str, rest: Str, within: [Text], usual: Str, published: Date) {
  sentence = "{opening} {rest}"
  story = story_of(sentence, published)
  (alone, as_usual) = (story_of(opening, published), story_of(usual, published))
  given = within.flat_map(words => story_of(words, published).shelves())
  days = Set.of(given + as_usual.shelves())
  expect (sentence, Set.of(story.shelves())) == (sentence, days.union(Set.of(alone.shelves())))
  expect story.mentions[0] == alone.mentions[0]

  // One day of a run may be the same both ways, though another isn't.
  is_same = within.all(words => filed(words, published) == filed(usual, published))
  for shelf in days {
    if alone.shelves().has(shelf) { continue }
    is_sure = (within + [Text(usual)]).all(words => {
      one = story_of(words, published)
      one.shelves().has(shelf) and not one.is_uncertain_on(shelf)
    })

    if is_same or not is_sure {
      expect (sentence, story.is_uncertain_on(shelf)) == (sentence, not is_sure)
    }
  }
}

const plain_verbs: [Str] = ["it is on", "it was held", "it will be held", "he was at the hall on"]

test "after an opening week, weekdays are both in it and as usual, and uncertain if those differ" (
  first: Weekday,
  last: Weekday,
  day: u16,
) {
  published = printed_on(day)
  for (opening, week) in [
    ("Last week", "last week"),
    ("Early next week,", "next week"),
    ("“This week", "this week"),
    ("During the week before last", "the week before last"),
    ("Two weeks ago", "the week before last"),
  ] {
    for words in ["_", "_ evening and Monday", "Monday, Tuesday or _", "_ to {last.title}"] {
      run = words.replace("_", first.title)
      for verb in plain_verbs {
        expect_both(
          opening,
          "{verb} {run}.",
          ["It is {week} on {run}."],
          "{verb} {run}.",
          published,
        )
      }
    }
  }
}

test "after an opening month, days are both in it and as usual, and uncertain if those differ" (
  number: time.Day,
  month: time.Month,
  day: u16,
) {
  published = printed_on(day)
  name = when.month_name(month)
  (first, last) = (1 + number % 14, 15 + number % 14)
  for opening in [
    "Last month",
    "This month",
    "Two months hence",
    "In {name}",
    "At the end of {name}, 1902,",
  ] {
    months =
      story_of(opening, published).shelves().map(shelf => shelf.title().replace("Sometime in ", ""))
    for words in ["the {number}th", "the {first}th and {last}th", "the {first}th to the {last}th"] {
      within = months.map(title => "It is on {words} of {title}.")
      for verb in ["it is on", "it was held on", "it will be held on"] {
        expect_both(opening, "{verb} {words}.", within, "{verb} {words}.", published)
      }
    }
  }
}

test "after an opening year, dates are both in it and as usual, and uncertain if those differ" (
  start: u16,
  length: u8,
  years_ago: u8,
  day: u16,
) {
  published = printed_on(day)
  count = if years_ago % 2 == 0 { 2 } else { 2 + years_ago % 60 }
  for (opening, year) in [
    ("Last year", published.year - 1),
    ("This year", published.year),
    ("Just {count} years ago", published.year - count),
    ("Back in the year {published.year - count}", published.year - count),
    ("In the spring of {published.year - count},", published.year - count),
  ] {
    first = after(Date { year, month: 1, day: 1 }, start % 365)
    last = after(first, 1 + length % 45)
    (from, to) = (ways_to_write([first])[start % 3][0], ways_to_write([last])[length % 3][0])
    (first_day, last_day) = (when.weekday_name(first), when.weekday_name(last))
    ways: List<(Text, Text)> = [
      (from, "{from}, {year}"),
      ("{first_day}, {from}", "{first_day}, {from}, {year}"),
      ("{from} and {to}", "{from}, {year} and {to}, {year}"),
      ("{from} to {to}", "{from}, {year} to {to}, {last.year}"),
      ("{first_day}, {from} to {last_day}, {to}", "{from}, {year} to {to}, {last.year}"),
    ]

    for (words, in_full) in ways {
      verb = plain_verbs[day % plain_verbs.size]

      // The "last" of "last year" is a word of the past, and so bears on the usual date.
      usual = "{if opening == "Last year" { "At last" } else { "So" }} {verb} {words}."
      expect_both(opening, "{verb} {words}.", ["It is {in_full}."], usual, published)
    }
  }
}

test "an opening reaches no phrase but the next, and none that its own words place" {
  for (opening, rest) in [
    ("Next week", "it rains. It will be held Friday."),
    ("Next week", "it rains\nit will be held Friday."),
    ("Next week", "as today, it will be held Friday."),
    ("Next week", "it is this Friday."),
    ("Next week", "it is Friday, Jan. 21."),
    ("Next week", "it is Friday week."),
    ("Next week", "it is a week from Friday."),
    ("Next week", "it is two days after Friday."),
    ("Next week", "it is on the 3rd."),
    ("Last month", "it was held Friday."),
    ("Last month", "it was held Jan. 3."),
    ("Last month", "it was held on the 3rd inst."),
    ("In 1902", "it was held on the 3rd."),
    ("In 1902", "it was held in March."),
    ("In 1902", "it was held last March 4."),
    ("In 1902", "it was held March 4, 1903."),
    ("He says that next week", "it will be held Friday."),
    ("Since 1902", "it is on Jan. 4."),
    ("On March 4, 1902,", "he came, and he died Jan. 4."),
  ] {
    expect (rest, filed("{opening} {rest}")) == (rest, filed("{opening}\n{rest}"))
  }

  expect filed("Last week he came Monday{each(" and died", ", and he died")} Tuesday.")
    == "1926-12-27? 1927-01-03? 1927-01-04 week 1926-12-27"
}

test "a headline is no opening for the text below it" {
  story = story_with_text("Next Week\nThe club will meet on Friday.")
  expect story.shelves().map(shelf => shelf.title())
    == ["Sometime in the week of 10 January 1927", "Friday 7 January 1927"]
  expect story.shelves().all(shelf => not story.is_uncertain_on(shelf))
}

test "any sentence can have an opening, and it reaches the whole of a run" {
  for before in ["It rains. ", "It is at 8 p.m. ", "DOVER—", "Notice: ", "It rains\n"] {
    expect filed("{before}Next week it will be held Friday.")
      == "1927-01-07? 1927-01-14? week 1927-01-10"
  }

  expect filed("Next week it will be held Friday at 8 and Saturday at 2.")
    == "1927-01-01? 1927-01-07? 1927-01-08? 1927-01-14? 1927-01-15? week 1927-01-10"
  expect filed("Last week it was held Tuesday and Friday.")
    == "1926-12-28? 1926-12-31 1927-01-04? week 1926-12-27"
  expect filed("In 1902 it is Jan. 4, Feb. 5, and March 6.")
    == "1902 1902-01-04? 1902-02-05? 1902-03-06? 1927-01-04? 1927-02-05? 1927-03-06?"
  expect filed("In January 1902 he died on Jan. 4.") == "1902-01 1902-01-04? 1927-01-04?"
  expect filed("In 1902 he died Saturday - Jan. 4.") == filed("In 1902 he died Saturday, Jan. 4.")
  expect filed("In 1902 it is moved from Jan. 14 to Jan. 10.")
    == "1902 1902-01-10? 1902-01-14? 1927-01-10? 1927-01-14?"
  expect filed("In 1924 it is Feb. 28 to March 1.")
    == "1924 1924-02-28? 1924-02-29? 1924-03-01? 1927-02-28? 1927-03-01?"
  expect filed("About ten years ago he died on Jan. 4.")
    == "1916-01-04? 1916? 1917-01-04? 1917? 1918-01-04? 1918? 1927-01-04?"
}

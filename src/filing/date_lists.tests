// Lists of dates, months or years: "Jan. 10, 17 and 24", "in March, April and May".
import time
import ../samples { story_of }
import ../when
import ./helpers {
  Style, dates_near, filed, from_to, on_days, printed_on, span_links, ways_to_list, ways_to_write,
}

test "a span or a list of days keeps them all, though the sentence goes on" {
  expect filed(
    each(
      "The revival runs Jan. 10 to 14 inclusive.",
      "The revival runs Jan. 10-14 under the elms.",
      "The Jan. 10-14 revival is full.",
    )
  ) == from_to("1927-01-10", "1927-01-14")
  expect filed("The fair is Jan. 10 and 11 on the green.") == "1927-01-10 1927-01-11"
  expect filed("Dances are Jan. 10, 17, 24 and 31.")
    == "1927-01-10 1927-01-17 1927-01-24 1927-01-31"
  expect filed("It is on the 10th and the 17th of March.") == "1927-03-10 1927-03-17"
}

expect filed("It is on Jan. 23, 27, Feb. 1, and 2.")
  == "1927-01-23 1927-01-27 1927-02-01 1927-02-02"

const sentence_ends: [Str] = [
  ".", " at noon.", " inclusive.", " on the green.", " under the elms.", " from noon.",
  " if it is dry.", " as planned.", " unless it rains.", " is the date.", " are the dates.",
  " we hear.", " this time.", " only.",
]

test "days with no weekdays before them are all kept, however the sentence goes on" (
  start: u8,
  gap: u8,
  gaps: List<u8>,
  day: u16,
) {
  published = printed_on(day)
  dates = dates_near(published, start, [gap] + gaps)
  style = each(Style.commas, Style.all_commas, Style.ands)
  for ending in sentence_ends {
    for list in ways_to_list(dates, style) {
      expect filed("It is on {list}{ending}", published) == on_days(dates, is_certain: true)
    }

    for ends in ways_to_write(dates[..2]) {
      expect filed("It runs {ends.join(span_links[start % span_links.size])}{ending}", published)
        == on_days(dates[0].through(dates[1]), is_certain: true)
    }
  }
}

test "a list of months, years or days with no month keeps them all" {
  expect filed("It is open in March, April and May.") == "1926-05? 1927-03 1927-04 1927-05?"
  expect filed("It was shut last March and April.") == "1926-03 1926-04"
  expect filed("It flooded in 1890 and 1895.") == "1890 1895"
  expect filed("It is on the 10th and 11th.") == "1926-12-10? 1926-12-11? 1927-01-10? 1927-01-11?"
}

test "each month, year or day of a list is dated as if it had the word before the list" (
  first: time.Month,
  count: u8,
  day: u16,
) {
  published = printed_on(day)
  steps = List.filled_by(2 + count % 3, at => at)
  months = steps.map(at => Text(when.month_name((first + at - 1) % 12 + 1)))
  lists: List<(Text, List<Text>)> = [
    ("It is in _ at the hall.", months),
    ("It was held in _.", months),
    ("It will be held in _.", months),
    ("It was in _.", steps.map(at => "{1851 + first * at}")),
    ("It is on _ at noon.", steps.map(at => "the {first + 3 + at}th")),
  ]

  for (frame, items) in lists {
    alone = items.flat_map(item => story_of(frame.replace("_", item), published).shelves())
    for style in [Style.commas, Style.all_commas, Style.ands] {
      expect Set.of(story_of(frame.replace("_", style.list(items)), published).shelves())
        == Set.of(alone)
    }
  }
}

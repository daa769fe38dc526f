// Lists of weekdays, with or without their dates: "Friday and Saturday, Jan. 21 and 22".
import ../samples { story_of }
import ../when { Weekday }
import ./helpers { Style, dates_near, filed, highlighted, on_days, printed_on, ways_to_list }

test "the days of a list share its words" {
  run = each(
    "Monday, Tuesday and Wednesday of last week",
    "Monday, Tuesday, and Wednesday of last week",
  )
  expect filed("The fair was held {run}.") == "1926-12-27 1926-12-28 1926-12-29"
  expect highlighted("The fair was held {run}.") == [run]
  expect filed("The play will be given next Thursday, Friday and Saturday.")
    == "1927-01-07? 1927-01-08? 1927-01-13 1927-01-14? 1927-01-15?"
  expect filed("It was Tuesday and Wednesday evenings of last week.") == "1926-12-28 1926-12-29"
  expect filed("It was Monday or Tuesday of last week.") == "1926-12-27? 1926-12-28?"
}

test "a comma alone makes no list, and a comma between two clauses makes none" {
  expect filed("He died Monday, Friday is the funeral.") == "1926-12-31? 1927-01-03 1927-01-07?"
  expect filed("He died Monday, and Friday is the funeral.") == "1926-12-31? 1927-01-03 1927-01-07?"
  expect filed("He came Monday, and Friday of next week he leaves.") == "1927-01-03 1927-01-14"
  expect filed("It was held Monday, and Tuesday of last week.") == "1926-12-27 1926-12-28"
}

test "a school doesn't hide a list" {
  expect filed("There is a supper Friday or Sunday school will lack funds.")
    == "1926-12-31? 1927-01-07?"
  expect filed("On Monday, Tuesday and Wednesday school was shut.")
    == filed("On Monday, Tuesday and Wednesday it was shut.")
}

const shared_words: [Str] = [
  "It is _.",
  "It is last _.",
  "It is next _.",
  "It is this _.",
  "It is this coming _.",
  "It is _ last.",
  "It is _ next.",
  "It is _ of last week.",
  "It is _ of this week.",
  "It is _ next week.",
  "It is next week on _.",
  "It was held _.",
  "It will be given on _.",
  "It is a week from _.",
  "It is every _.",
]

test "each day of a list is dated as if it stood alone" (
  first: Weekday,
  second: Weekday,
  others: List<Weekday>,
  style: Style,
  day: u16,
) {
  published = printed_on(day)
  names = ([first, second] + others.first_items(5)).map(weekday => Text(weekday.title))
  lists: List<Text> = [
    style.list(names),
    "{style.list(names)} evenings",
    style.list(names.map(name => "{name} night")),
  ]

  for frame in shared_words {
    alone = names.map(name => story_of(frame.replace("_", name), published))
    shelves = Set.of(alone.flat_map(story => story.shelves()))
    for list in lists {
      story = story_of(frame.replace("_", list), published)
      expect Set.of(story.shelves()) == shelves
      for shelf in shelves {
        if shelf is :undated(_) { continue }
        is_certain = alone.any(one => one.shelves().has(shelf) and not one.is_uncertain_on(shelf))
        expect story.is_uncertain_on(shelf) == (style.is_choice or not is_certain)
      }

      expect story.mentions.all(each => story.article.text[each.start..each.end].contains(list))
    }
  }
}

test "dates after a list pair with its weekdays" {
  expect filed("The play will be given Thursday, Friday and Saturday, Jan. 20, 21 and 22.")
    == "1927-01-20 1927-01-21 1927-01-22"
  expect filed("It will be given Friday and Saturday, the 21st and 22nd.")
    == "1927-01-21 1927-01-22"
  dates = each(" (Jan. 21 and 22)", ", on Jan. 21 and 22", "—Jan. 21 and 22")
  expect filed("It will be given Friday and Saturday{dates}.") == "1927-01-21 1927-01-22"
  expect filed("It was held Monday and Tuesday (March 4 is next).")
    == "1926-03-04? 1927-01-03 1927-01-04 1927-03-04?"
  expect filed("It was Friday and Saturday, the 31st and 1st.") == "1926-12-31 1927-01-01"
  expect filed("It was held Monday and Tuesday, the first at the hall.") == "1927-01-03 1927-01-04"
}

test "a weekday with no date of its own is looked for near the list's dates" {
  expect filed("It will be given Thursday, Friday and Saturday, March 31 and April 2.")
    == "1927-03-31 1927-04-01? 1927-04-02"
  expect filed("It will be given Thursday, Friday and Saturday, March 31-April 2.")
    == "1927-03-31 1927-04-01 1927-04-02"
  expect filed("It will be given Friday and Saturday, Jan. 22, 25 cents a seat.")
    == "1927-01-21? 1927-01-22"
}

test "a list with its dates is on those dates alone" (
  start: u8,
  gap: u8,
  gaps: List<u8>,
  style: Style,
  day: u16,
) {
  published = printed_on(day)
  dates = dates_near(published, start, [gap] + gaps)
  weekdays = style.list(dates.map(date => Text(when.weekday_name(date))))
  for list in ways_to_list(dates, style) {
    sentence = "The play is {weekdays}, {list} under the elms."
    expect filed(sentence, published) == on_days(dates, is_certain: not style.is_choice)
    expect highlighted(sentence, published) == ["{weekdays}, {list}"]
  }
}

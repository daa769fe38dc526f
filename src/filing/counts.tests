// Numbers that are counts or hours, and not days: "in December 12 families", "on the 3rd floor".
import time
import ../when { Weekday }
import ./helpers { Style, after, filed, ordinal_in_words, printed_on, ways_to_write }

test "a count after the end of a month isn't a day" {
  expect filed("During the month of December 31 births were recorded.") == "1926-12"
  expect filed("At the end of December 12 families were on relief.") == "1926-12"
  expect filed("On the night of December 12 thieves broke in.") == "1926-12-12"
  expect filed("Over the week end of December 12 thieves broke in.") == "1926-12-12"
}

test "a part of a month is filed as that month, whatever count follows" (
  month: time.Month,
  count: u8,
  day: u16,
) {
  published = printed_on(day)
  name = when.month_name(month)
  counts: List<Text> = [
    "{count} births",
    "{count % 31 + 1} births",
    "{count % 32} in all",
    "{count % 32}, they say,",
    "{count % 16} to {count % 16 + 9} births",
    "{count % 16} and {count % 16 + 1}",
    "{count % 32}th births",
    "twelve births",
    "the first, a boy,",
  ]

  for part in ["month", "beginning", "middle", "end"] {
    for which in ["", "last ", "next ", "this "] {
      expected = filed("In {which}{name}.", published)
      for number in counts {
        expect filed("By the {part} of {which}{name} {number} came.", published) == expected
      }

      if month != 5 {
        expect filed("By the {part} of {which}{name[..3]}. {counts[1]} came.", published)
          == expected
      }
    }

    expect filed("By the {part} of {name} {count % 28 + 1}, 1851.", published)
      == "1851-{month.zero_pad(2)}"
  }
}

test "a count doesn't make a day of a month that's only named in passing" {
  expect filed(
    each(
      "In December 12 to 15 families were on relief.",
      "Throughout December 12 births were recorded.",
      "At the close of December 12 families were on relief.",
      "In December 1/2 the crop was sold.",
    )
  ) == "1926-12"
}

test "a month after any word for a stretch of time stays a month, whatever count follows" (
  month: time.Month,
  count: u8,
  day: u16,
) {
  published = printed_on(day)
  name = when.month_name(month)
  number = 1 + count % 31
  var leads: List<Text> = ["In", "Then in", "During", "Early in", "Throughout"]
  for part in ["close", "latter part", "first half", "rest", "remainder", "course", "whole"] {
    leads.push("In the {part} of")
  }

  for lead in leads {
    for figures in [
      "_", "_ to 40", "_ or 40", "_ or more", "_ in all", "_/40 of the", "_ per cent",
    ] {
      sentence = "{lead} {name} {figures.replace("_", "{number}")} sheep were sold."
      expect filed(sentence, published) == filed("In {name}.", published)
    }
  }
}

expect filed("He was sworn in January 3 to a third term.") == "1927-01-03"

test "times and counts after a date aren't a list of days" {
  expect filed(
    each(
      "It is shown Jan. 3, 7 and 9 p.m.",
      "It is shown Jan. 3, 8 to 10.",
      "It burned Jan. 3 and 12 were hurt.",
      "It burned Jan. 3, and 12 in all fled.",
      "It burned Jan. 3 - 12 men fled.",
    )
  ) == "1927-01-03"
}

test "hours, counts and places in a series stay out of a list of days" {
  expect filed(
    each(
      "Masses are Jan. 3, 9 and 11 a.m.",
      "It burned Jan. 3 and 12 or more were hurt.",
      "BOSTON, Jan. 3-12 men died.",
      "It was Jan. 3 and the fourth is to come.",
      "It was Jan. 3, the fourth, they say.",
      "He came on the 3rd and the second at noon.",
    )
  ) == "1927-01-03"
  expect filed("He came on the 3rd, the 5th of March being the sale.")
    == "1926-03-05? 1927-01-03 1927-03-05?"
  expect filed("It fell in 1890 and 1500 in all died.") == "1890"
}

test "a name or a count after a month or a year isn't a part of a list" {
  expect filed(each("It is in March and June Smith sings.", "In March, June went away."))
    == "1927-03"
  expect filed("It burned in 1890 and 1900 sheep died.") == "1890"
}

test "a date doesn't take the hour before it, or the first word of the next sentence" {
  expect filed("The meeting is at 8 March 7.") == "1927-03-07"
  expect filed("He came on 3 Dec. Next day he left.") == "1926-12-03"
}

test "a date is the same with any hour before it, and any sentence after it" (
  start: u8,
  hour: u8,
  day: u16,
) {
  published = printed_on(day)
  date = after(published, Int(start) - 128)
  for names in ways_to_write([date]) {
    expected = filed("It is {names[0]}.", published)
    if not names[0].starts_with("the") {
      expect filed("It is at {1 + hour % 12} {names[0]}.", published) == expected
    }
  }

  ending = "{date.day} {when.month_name(date.month)[..3]}."
  for sentence in [
    "Next day he left.",
    "Last of all he left.",
    "In 1851 he left.",
    "Of the past year, no more.",
  ] {
    expect filed("It is {ending} {sentence}", published)
      == filed("It is {ending}\n{sentence}", published)
  }
}

test "a list of grades, prices or floors doesn't begin with a day" {
  expect filed("In March the 3rd and 4th grades will give a play") == "1927-03"
  expect filed("Last March the 3rd and 4th grades gave a play") == "1926-03"
  expect filed("In December 5 and 10 cent goods sold well") == "1926-12"
  expect filed("Fire broke out on the 2nd and 3rd floors") == "no date"
  expect filed("On Friday the 3rd and 4th grades gave a play") == "1926-12-31? 1927-01-07?"
  expect filed("The club met on the 3rd and 200 attended") == "1927-01-03"
  expect filed("The club will meet on March 3rd and 4th") == "1927-03-03 1927-03-04"
}

const ordinals_in_words: [Str] = [
  "first", "second", "third", "eighth", "twelfth", "thirteenth", "twentieth", "twenty-first",
  "thirty-second",
]

test "a list of counts is filed just as its last count would be by itself" (
  first: u8,
  second: u8,
  others: List<u8>,
  month: time.Month,
  weekday: Weekday,
  day: u16,
) {
  published = printed_on(day)
  name = when.month_name(month)
  numbers = ([first, second] + others.first_items(2)).map(number => 1 + number % 45)
  figures = numbers.map(number => "{number}")
  ordinals = numbers.map(number => "{number}th")
  words = numbers.map(number => Text(ordinals_in_words[number % ordinals_in_words.size]))
  frames: List<Text> = [
    "In {name} _",
    "During last {name} _",
    "Throughout {name} _",
    "In early {name} _",
    "In January and {name} _",
    "It burned on _",
    "It is shut until _",
    "On {weekday.title} _",
    "On {weekday.title} and Monday _",
    "Last month on _",
  ]

  for frame in frames {
    for (the, items) in [("", figures), ("the ", ordinals), ("the ", words)] {
      var lists = Style.all.map(style => style.list(items))
      lists += [items.join(" & "), items.join(" and {the}"), items.join(" to ")]
      expected = filed(frame.replace("_", "{the}{items[items.size - 1]} grades met."), published)
      for list in lists {
        sentence = frame.replace("_", "{the}{list} grades met.")
        expect (sentence, filed(sentence, published)) == (sentence, expected)
      }
    }
  }
}

test "a count that isn't in a day's list leaves the day alone" {
  expect filed(
    each(
      "He came on the 3rd, and the 4th grade sang.",
      "When he came on the 3rd, 5th grade pupils sang.",
      "When he came on the 3rd, the 4th and 5th grades sang.",
      "He went on the 3rd to the 5th floor.",
      "It burned on Jan. 3 and 12 men fled.",
      "He was sworn in January 3 and the 4th ward cheered.",
    )
  ) == "1927-01-03"
  expect filed("He came on the 30th and 2nd of January.") == "1926-12-30 1927-01-02"
  expect filed("He was sworn in January 3 and 4 at noon.") == "1927-01-03 1927-01-04"
  expect filed("He came on the 3rd and 4th days of January.") == "1927-01 1927-01-03"
  expect filed("It burned last March 3 and 12 men fled.") == "1926-03-03"
  expect filed("The fairs that opened on the 3rd and 4th were full.") == "1927-01-03"
}

test "an ordinal that may be a count doesn't date a weekday" (
  number: time.Day,
  weekday: Weekday,
  day: u16,
) {
  published = printed_on(day)
  small = ordinal_in_words(1 + number % 12)
  for count in [
    "{number}th annual ball",
    "{ordinal_in_words(number)} annual ball",
    "{number}th-grade play",
    "{number}th after-dinner talk",
    "{number}th and 14th grades",
    "{small} of a series",
    "{small} in a series",
    "{small} under new rules",
  ] {
    for link in [" the ", ", the ", ", "] {
      expect filed("On {weekday.title}{link}{count} was held.", published)
        == filed("On {weekday.title} it was held.", published)
    }

    expect filed("He spoke on the {count}.", published) == "no date"
  }

  expect filed("He spoke on the {number}th of the rules.", published) == "no date"
}

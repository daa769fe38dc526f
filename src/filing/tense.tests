// Verbs and words of the past: "will be formally opened on Saturday", "he was born March 4".
import time { Date }
import ../when { Weekday }
import ./helpers { after, filed, on_days, printed_on, ways_to_write }

test "a word between be and its verb doesn't put a coming event in the past" {
  expect filed("The bridge {each("will", "is to")} be formally opened on Saturday") == "1927-01-08"
  expect filed(
    each(
      "Bids will be received and opened on Jan. 14",
      "All books must be promptly returned on Jan. 14",
    )
  ) == "1927-01-14"
  expect filed("The library will be re-opened Monday") == "1927-01-10"
  expect filed("The bridge will be formally opened Saturday, Jan. 15") == "1927-01-15"
  expect filed("The bridge was formally opened on Saturday") == "1927-01-01"
  expect filed("He will be buried near his wife who died Monday") == "1927-01-03"
}

const forms_of_be: [Str] = [
  "will be", "shall be", "is to be", "are to be", "must be", "would be", "was to be", "has been",
  "is being", "is", "are", "was", "were",
]

const words_before_verbs: [Str] = [
  "formally ",
  "Officially ",
  "o\u{fb03}\u{ad}cially ",
  "re-",
  "re\u{2010}",
  "received and ",
  "read and ",
  "rebuilt and ",
  "taken and ",
  "publicly re-",
  "re-examined and ",
  "duly and promptly ",
  "duly received and publicly ",
  "received, read and ",
  "received, read, and ",
]

test "a verb after be dates a phrase the same, whatever adverb, re- or other verb is before it" (
  start: u8,
  weekday: Weekday,
  day: u16,
) {
  published = printed_on(day)
  date = after(published, Int(start) - 128)
  month = when.month_name(date.month)
  phrases: List<Text> = [
    weekday.title,
    "here on {month} {date.day}",
    "on the {date.day}th",
    "in {month}",
    "from {weekday.title} to Friday",
    "at the hall {month} {date.day}",
  ]

  verbs = ["opened", "returned", "met", "burned", "visited", "held", "married", "painted"]
  phrase = phrases[day % phrases.size]
  for be in forms_of_be {
    for verb in verbs {
      expected = filed("It {be} {verb} {phrase}.", published)
      for words in words_before_verbs {
        sentence = "It {be} {words}{verb} {phrase}."
        expect (sentence, filed(sentence, published)) == (sentence, expected)
      }
    }
  }
}

test "a verb of the past still counts if it doesn't go with the be before it" {
  expect filed(
    each(
      "He is well and returned Monday",
      "They are farmers and came Monday",
      "He is elderly and fell Monday",
      "The man who is injured, returned Monday",
      "He finally arrived Monday",
      "He sickened and died Monday",
    )
  ) == "1927-01-03"
}

test "a date that's well ahead may be last year's, after words of the past" {
  expect filed("He was born March 4") == "1926-03-04? 1927-03-04?"
  expect filed("The mill has been shut since March") == "1926-03? 1927-03?"
  expect filed("The sale was put off to Feb. 7") == "1926-02-07? 1927-02-07?"
  expect filed("The sale was put off to Feb. 6") == "1927-02-06"
  expect filed(
    each(
      "The election is March 4",
      "The date was set for Friday, March 4",
      "It was said that he will be at the hall March 4",
    )
  ) == "1927-03-04"
}

// What comes before a date, and whether the words of its own sentence may put it in the past.
const sentence_starts: [(Str, Bool)] = [
  ("He was born", true),
  ("They were at the hall", true),
  ("She had a son", true),
  ("It is shut since the fire of", true),
  ("Its last sale:", true),
  ("He died at home", true),
  ("It took place at home", true),
  ("He was wed to Mrs. J. Smith at St. Paul's", true),
  ("It was at 8 p.m.", true),
  ("It will rain. He was born", true),
  ("It will be at 8 p.m. He was born", true),
  ("It is", false),
  ("It is to be opened to all", false),
  ("It was said that he will be here", false),
  ("We shall hear who was best", false),
  ("It was wet. Voting is", false),
  ("“It was wet.” Voting is", false),
  ("Was it wet? 20 men vote", false),
  ("It was wet\nvoting is", false),
]

test "after words of the past, a near date that's over 31 days ahead is a year earlier too" (
  ahead: u8,
  day: u16,
) {
  published = printed_on(day)
  date = after(published, ahead % 150 - 30)
  if published.year_month().months_until(date.year_month()) > 3 { return }
  earlier = Date.of(date.year - 1, date.month, date.day)
  (month, first_of_month) = (when.month_name(date.month), Date { ..date, day: 1 })
  for (start, may_be_past) in sentence_starts {
    var days: List<Date> = [date]
    if may_be_past and date > after(published, 31) and earlier is some(past) { days.push(past) }
    for names in ways_to_write([date]) {
      expect filed("{start} {names[0]}.", published) == on_days(days, is_certain: days.size == 1)
      for meant in days {
        expect filed("{start} {when.weekday_name(meant)}, {names[0]}.", published) == "{meant}"
      }
    }

    expect filed("{start} early in the month of {month}.", published)
      == if may_be_past and first_of_month > after(published, 31) {
        "{date.year - 1}-{date.month.zero_pad(2)}? {date.year_month()}?"
      } else {
        "{date.year_month()}"
      }
  }
}

test "the year earlier reaches whatever is counted from a date, unless other words place it" {
  expect filed("It was March 4 to March 5.") == "1926-03-04? 1926-03-05? 1927-03-04? 1927-03-05?"
  expect filed("It was March 4 or 5.") == "1926-03-04? 1926-03-05? 1927-03-04? 1927-03-05?"
  expect filed("It was moved from Jan. 6 to Feb. 7.") == "1926-02-07? 1927-01-06 1927-02-07?"
  expect filed("It is from July 2 of last year to Feb. 7.") == "1926-07-02 1927-02-07"
  expect filed("It is from Jan. 2 of last year to Feb. 7.") == "1926-01-02 1926-02-07? 1927-02-07?"
  expect filed("It was ten days from March 4.") == "1926-03-14? 1927-03-14?"
  expect filed("It is last Feb. 4 and March 4.") == "1926-02-04 1926-03-04? 1927-03-04?"
  expect filed("It was ten years ago March 4.") == "1917-03-04"
  expect filed(each("He was told it is to open March 4.", "It was set for March 4 of this year."))
    == "1927-03-04"
  expect filed("He died March 4.") == "1926-03-04"
}

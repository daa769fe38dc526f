import time { Date }
import ./samples { brief }

fn phrases_in(text: Str, published: Date) -> List<Phrase> {
  find(text, published).flat_map(passage => passage.phrases)
}

// Gives each phrase and its dates, with a question mark if it's uncertain. The usual publication
// day is a Thursday.
fn read(text: Str, published: Str = "1927-01-06") -> Text {
  date = Date.parse(published) else panic("that isn't a date")
  described = phrases_in(text, date).map(phrase => {
    dated = phrase.resolve(date)
    mark = if dated.is_uncertain() { "?" } else { "" }
    "{text[phrase.start..phrase.end]} = {dated.readings.map(when => brief(when)).join(" ")}{mark}"
  })

  described.join("; ")
}

test "days near publication" {
  expect read("Yesterday's fire") == "Yesterday = 1927-01-05"
  expect read("It opens TO-MORROW, not to-night.")
    == "TO-MORROW = 1927-01-07; to-night = 1927-01-06"
  expect read("this evening, as last night") == "this evening = 1927-01-06; last night = 1927-01-05"
  expect read("the day before yesterday") == "the day before yesterday = 1927-01-04"
  expect read("day after tomorrow") == "day after tomorrow = 1927-01-08"
}

test "weekdays" {
  expect read("He left last Friday.") == "last Friday = 1926-12-31"
  expect read("on Tuesday evening next, at 8") == "Tuesday evening next = 1927-01-11"
  expect read("next Friday") == "next Friday = 1927-01-07 1927-01-14?"
  expect read("this coming Friday") == "this coming Friday = 1927-01-07"
  expect read("a dance on Monday") == "Monday = 1927-01-03 1927-01-10?"
  expect read("on Monday next door") == "Monday = 1927-01-03 1927-01-10?"
  expect read("next Monday and Tuesday")
    == "next Monday and Tuesday = 1927-01-10; next Monday and Tuesday = 1927-01-11"
}

test "words that only look like dates" {
  expect read(
    each(
      "every Tuesday and Friday",
      "on Tuesdays",
      "the Sunday school",
      "Good Friday",
      "the following Monday",
      "the Friday before Christmas",
      "his last Sunday in the parish",
      "the last night of the fair",
    )
  ) == ""
}

test "a phrase doesn't run across a sentence or a paragraph" {
  expect read("He came last. Friday was wet.") == "Friday = 1926-12-31 1927-01-07?"
  expect read("Home at last\nFriday was wet.") == "Friday = 1926-12-31 1927-01-07?"
}

test "a phrase's place is right after letters of several bytes" {
  expect read("“Café Zoë” closed—yesterday") == "yesterday = 1927-01-05"
}

// Expects all of `text` to be one phrase.
fn dates(text: Str, published: Str = "1927-01-06") -> Text {
  read(text, published).trim_prefix("{text} = ")
}

test "a day of a relative month" {
  expect dates("the third of last month") == "1926-12-03"
  expect dates("the twenty-first day of next month") == "1927-02-21"
  expect dates("the 29th of last month", "1928-03-01") == "1928-02-29"
  expect dates("the 29th of last month", "1927-03-01") == "1927-02?"
  expect dates("the 4th inst") == "1927-01-04"
  expect dates("Tuesday, the 28th ult") == "1926-12-28"
  expect dates("the 2d prox") == "1927-02-02"
}

const days_in_words = """
  first second third fourth fifth sixth seventh eighth ninth tenth eleventh twelfth thirteenth
  fourteenth fifteenth sixteenth seventeenth eighteenth nineteenth twentieth twenty-first
  twenty-second twenty-third twenty-fourth twenty-fifth twenty-sixth twenty-seventh twenty-eighth
  twenty-ninth thirtieth thirty-first
  """

test "every day of the month, in words" {
  for at, day in days_in_words.words().list() {
    expect dates("the {day} of last month") == "1926-12-{(at + 1).zero_pad(2)}"
  }
}

test "every month, in full and cut short" {
  names = "Jan. Feb. Mar. Apr. May Jun. Jul. Aug. Sep. Oct. Nov. Dec.".words().list()
  for at, short in names {
    for name in [short, time.month_names[at]] {
      expect dates("{name} 14, 1902") == "1902-{(at + 1).zero_pad(2)}-14"
    }
  }
}

test "the one before last" {
  expect dates("the night before last") == "1927-01-04"
  expect dates("the week before last") == "week 1926-12-20"
  expect dates("the month before last") == "1926-11"
  expect dates("the year before last") == "1925"
}

test "a date in any of its usual forms" {
  expect dates(
    each(
      "January 14",
      "Jan. 14th",
      "January the fourteenth",
      "14 January 1927",
      "the 14th of January, 1927",
      "January 14 of this year",
      "Friday evening, Jan. 14,1927",
      "next Friday, January 14",
      "Friday the 14th",
    )
  ) == "1927-01-14"
  expect dates("July 4 last") == "1926-07-04"
  expect dates("the fourth of next July") == "1927-07-04"
  expect dates("July 4") == "1926-07-04 1927-07-04?"
  expect read("It opens on the 20th at noon") == "the 20th = 1926-12-20 1927-01-20?"
}

test "a month or a year with no day" {
  expect dates("last month") == "1926-12"
  expect dates("the month after next") == "1927-03"
  expect dates("next May") == "1927-05"
  expect dates("March last year") == "1926-03"
  expect dates("Sept., 1902") == "1902-09"
  expect dates("mid-March") == "1927-03"
  expect dates("last year") == "1926"
  expect read("built in 1902") == "1902 = 1902"
  expect read("at the end of June, they say") == "June = 1926-06 1927-06?"
}

test "a number beside a vague month doesn't make it a day" {
  expect read(
    each(
      "In March 30 men were hired",
      "In March 3,000 men were hired",
      "In March the first shipment comes",
      "in March, 12 new houses",
      "the first Monday in March",
    )
  ) == "March = 1927-03"
  expect read(
    each(
      "3 of last month's winners",
      "the first of last month's concerts",
      "a third of last month was wet",
    )
  ) == "last month = 1926-12"
}

expect read("Since March 30 families have left") == "March = 1926-03 1927-03?"
expect read("Last March 30 men were hired") == "Last March = 1926-03"

test "names, verbs and quantities aren't dates" {
  expect read(
    each(
      "May Jones and Jan Smith may march 3 miles",
      "the daughter of June Smith",
      "on the third floor, on the 3rd floor",
      "in the last month of the war",
      "a loss of 1500 dollars at 1900 Main Street",
      "every October",
    )
  ) == ""
  expect read("On January 3, 1500 people came") == "January 3 = 1927-01-03"
}

test "a week stays vague unless a weekday is named in it" {
  expect dates("last week") == "week 1926-12-27"
  expect dates("the week after next") == "week 1927-01-17"
  expect dates(each("Tuesday of last week", "Tuesday night last week", "last week on Tuesday"))
    == "1926-12-28"
  expect dates("Monday of this week") == "1927-01-03"
  expect read("in the last week of the war") == ""
}

test "a Sunday may end a week or begin one" {
  expect dates("Sunday of last week") == "1926-12-26 1927-01-02?"
  expect dates("next week", "1927-01-09") == "week 1927-01-10 week 1927-01-17?"
  expect dates("Friday of last week", "1927-01-09") == "1926-12-31 1927-01-07?"
}

test "a weekend may mean either of its days" {
  expect dates("last week-end") == "1927-01-01 1927-01-02?"
  expect dates("last weekend", "1927-01-09") == "1927-01-01 1927-01-02?"
  expect dates("this weekend") == "1927-01-08 1927-01-09?"
  expect dates("this weekend", "1927-01-09") == "1927-01-08 1927-01-09 1927-01-15 1927-01-16?"
  expect dates("next weekend") == "1927-01-08 1927-01-09 1927-01-15 1927-01-16?"
}

test "a verb just before a phrase says which side of publication it's on" {
  expect read(each("He died Monday", "It was held on Monday", "They were married early Monday"))
    == "Monday = 1927-01-03"
  expect read(
    each("It will be held Monday", "They will meet on Monday", "It is to open here Monday")
  ) == "Monday = 1927-01-10"
  expect read("He died on July 4 and will be buried on the 9th.")
    == "July 4 = 1926-07-04; the 9th = 1927-01-09"
  expect read("The bridge will open in July") == "July = 1927-07"
  expect read("He died Thursday") == "Thursday = 1926-12-30 1927-01-06?"
}

test "so does a verb of two words" {
  expect read("It {each("took place", "broke out", "passed away")} Monday") == "Monday = 1927-01-03"
  expect read("It {each("will", "shall")} take place on Monday") == "Monday = 1927-01-10"
}

test "any other verb leaves both sides plausible" {
  expect read(
    each(
      "Tickets were sold for the dance on Monday",
      "Police will look into the fire on Monday",
      "He said Monday would be a holiday",
      "It was to be held Monday",
      "It was expected Monday",
      "Banks closed Monday",
      "He died. Monday was wet",
    )
  ) == "Monday = 1927-01-03 1927-01-10?"
}

expect read("It will be held last Friday") == "last Friday = 1926-12-31"

test "a length of time is as vague as its unit" {
  expect dates("ten days ago", "1928-03-01") == "1928-02-20"
  expect dates("3 days from now") == "1927-01-09"
  expect dates("a fortnight ago") == "week 1926-12-20"
  expect dates("a month ago", "1927-03-31") == "1927-02"
  expect dates("two months hence") == "1927-03"
  expect dates("twenty-five years ago") == "1902"
  expect dates("one hundred and ten years ago") == "1817"
  expect dates("5000 years ago") == ""
}

test "every count below a hundred, in words" {
  ones = "one two three four five six seven eight nine".words().list()
  teens = "ten eleven twelve thirteen fourteen fifteen sixteen seventeen eighteen nineteen"
  var counts = (ones + teens.words().list()).map(count => Text(count))
  for tens in "twenty thirty forty fifty sixty seventy eighty ninety".words() {
    counts += [Text(tens)] + ones.map(one => "{tens}-{one}")
  }

  for at, count in counts { expect dates("{count} years ago") == "{1926 - at}" }
}

test "a length of time can count from a day" {
  expect dates("a week from today") == "1927-01-13"
  expect dates("a week from Saturday") == "1927-01-15"
  expect dates("two weeks ago Monday") == "1926-12-20"
  expect dates("a week ago yesterday") == "1926-12-29"
  expect dates("fifty years ago today") == "1877-01-06"
  expect dates("fifty years ago this week") == "week 1877-01-01"
  expect dates("a year ago last December") == "1925-12"
  expect dates("a year ago today", "1928-02-29") == "1927-02?"
}

test "what follows a length of time isn't moved if it says the same thing" {
  expect read("ten years ago in 1917") == "ten years ago = 1917; 1917 = 1917"
  expect read("two months ago in November") == "two months ago = 1926-11; November = 1926-11"
  expect read("for a week from next Monday") == "next Monday = 1927-01-10"
}

test "a rough length of time is uncertain" {
  expect read("about ten days ago") == "ten days ago = 1926-12-26 1926-12-27 1926-12-28?"
  expect read("over a year ago") == "a year ago = 1925 1926?"
}

// Gives just the dates, for words that name several.
fn all_dates(text: Str) -> Text {
  read(text).split_text("; ").map(each => each.cut_text(" = ").1 else "").join(", ")
}

test "several days share their month and year" {
  expect all_dates(
    each(
      "March 3-5, 1902",
      "March 3, 4 and 5 1902",
      "the 3rd to 5th of March, 1902",
      "3–5 March 1902",
    )
  ) == "1902-03-03, 1902-03-04, 1902-03-05"
  expect all_dates("Friday and Saturday, Jan. 14 and 15.") == "1927-01-14, 1927-01-15"
  expect all_dates("the 3rd and 10th of last month") == "1926-12-03, 1926-12-10"
}

test "a year at the end dates both months" {
  expect all_dates("December 30 to January 2, 1902") == "1901-12-30, 1902-01-02"
  expect all_dates("30 March to 2 April 1902") == "1902-03-30, 1902-04-02"
  expect all_dates("in March and April of last year") == "1926-03, 1926-04"
}

test "a count after a date isn't another day" {
  expect all_dates(
    each(
      "sentenced on January 3 to 5 years",
      "January 3, 12 in all",
      "January 3 and 4 others",
      "January 3, 4 p.m.",
    )
  ) == "1927-01-03"
}

// Random text hardly ever has a date in it, so this draws from the grammar's own words.
const soup = """
  the of last next this a on in and to from ago , . - ' \n Friday Sunday March Feb third twenty 29
  31st 3 0 1926 32767 99999999999999999999 hundred day week month years today night inst about died
  or her that same end until evenings 51 ( & thru moved Monday 14th will held
  ) / $ past coming following put off at 4 10 2nd May
  was before after for tomorrow p m 7:30 — -- adjourned \u{ad} \u{fb01}ve night ! Mr Jan.10-14 Jan.30 -Feb.2
  """

test "any run of date words gives phrases that are in order" (picks: List<u8>, published: Date) {
  words = soup.split(' ').list()
  text = picks.map(pick => words[pick % words.size]).join(" ")
  var previous = (0, 0)
  for phrase in phrases_in(text, published) {
    expect phrase.start < phrase.end <= text.size
    expect (phrase.start, phrase.end) == previous or phrase.start >= previous.1
    _ = phrase.resolve(published)
    previous = (phrase.start, phrase.end)
  }

  for passage in find(text, published) {
    if passage.days(published) is some(days) { expect 2 <= days.size <= 31 }
  }
}

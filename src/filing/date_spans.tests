// Spans of dates that are listed in full, and words that only look like one: "Jan. 10 to 14".
import time { Date }
import ../samples { story_of }
import ../when
import ./helpers {
  after, filed, from_to, highlighted, on_days, printed_on, span_links, ways_to_span,
}

test "a span of dates keeps its middle" {
  span = each(
    "January 10 to January 14",
    "Monday, Jan. 10, to Friday, Jan. 14",
    "the 10th to the 14th of January",
  )
  expect filed("The revival runs from {span}.") == from_to("1927-01-10", "1927-01-14")
  expect highlighted("The revival runs from {span}.") == [span]
  expect filed("The revival runs Jan. 30-Feb. 2.") == from_to("1927-01-30", "1927-02-02")
  expect filed("The mill was shut from Feb. 27 to March 1, 1924.")
    == "1924-02-27 1924-02-28 1924-02-29 1924-03-01"
  expect filed("The sale runs from Jan. 10 to Feb. 9.") == from_to("1927-01-10", "1927-02-09")
  expect filed("The sale runs from Jan. 10 to Feb. 10.") == "1927-01-10 1927-02-10"
}

test "a span of up to 31 dates has every day between its ends, and no other" (
  start: u8,
  length: u8,
  old_day: u16,
  day: u16,
) {
  published = printed_on(day)
  is_old = each(false, true)
  first = if is_old { printed_on(old_day) } else { after(published, Int(start % 84) - 42) }
  last = after(first, 1 + length % 40)
  days = first.through(last)
  ends = on_days([first, last], is_certain: true)
  for way in ways_to_span(first, last) {
    for link in span_links {
      span = way.replace("_", link) + if is_old { ", {last.year}" } else { "" }
      sentence = "It runs from {span}."
      if days.size > 31 {
        expect filed(sentence, published) == ends
        expect highlighted(sentence, published).size == 2
      } else {
        expect filed(sentence, published) == on_days(days, is_certain: true)
        expect highlighted(sentence, published) == [span]
      }

      verb = ["moved", "changed", "postponed"][start % 3]
      expect filed("It is {verb} from {span}.", published) == ends
    }
  }
}

test "a span's first date is dated as usual, and the rest follow it" (
  start: u16,
  length: u8,
  day: u16,
) {
  published = printed_on(day)
  first = after(published, start % 366)
  last = after(first, 1 + length % 28)
  if (first.month, first.day) == (2, 29) or (last.month, last.day) == (2, 29) { return }
  beginning = "{when.month_name(first.month)} {first.day}"
  var closings: List<Text> = ["{when.month_name(last.month)} {last.day}"]
  if first.month == last.month { closings.push("{last.day}") }
  for frame in ["It is _.", "It was held _.", "It will be held _.", "It is next _.", "About _."] {
    alone = story_of(frame.replace("_", beginning), published).mentions[0].dating
    var days = List<Date>()
    for reading in alone.readings {
      var date = reading.first_day()
      days.push(date)
      while (date.month, date.day) != (last.month, last.day) {
        date = after(date, 1)
        days.push(date)
      }
    }

    for closing in closings {
      expect filed(frame.replace("_", "{beginning} through {closing}"), published)
        == on_days(days, is_certain: not alone.is_uncertain())
    }
  }
}

test "a span's last date may lean on its first" {
  expect filed("It ran from Dec. 30, 1901, to Jan. 2.") == from_to("1901-12-30", "1902-01-02")
  expect filed("It ran the 30th ult. to the 2nd inst.") == from_to("1926-12-30", "1927-01-02")
  expect filed("It runs July 4 to Friday, July 8.") == from_to("1927-07-04", "1927-07-08")
  expect filed("It was a year ago Jan. 10 to Jan. 12.") == from_to("1926-01-10", "1926-01-12")
  link = each(" to ", " till ", " thru ", "-")
  expect filed("It runs Jan. 30{link}the 2nd.") == from_to("1927-01-30", "1927-02-02")
  expect filed("It runs from Monday the 31st{link}Wednesday the 2nd.")
    == from_to("1927-01-31", "1927-02-02")
  expect filed("It runs from the 10th{link}the 12th of the month.")
    == "1926-12-10? 1926-12-11? 1926-12-12? 1927-01-10? 1927-01-11? 1927-01-12?"
}

test "a span that crosses a leap day in only one of its years is uncertain throughout" {
  expect filed("It is Feb. 28 to March 1.", Date { year: 1927, month: 8, day: 4 })
    == "1927-02-28? 1927-03-01? 1928-02-28? 1928-02-29? 1928-03-01?"
}

test "a span whose end is misprinted has only its ends" {
  expect filed("It runs from Monday, Jan. 10, to Thursday, Jan. 14.")
    == "1927-01-10 1927-01-13? 1927-01-14?"
  expect filed("It runs from Tuesday, Jan. 10, to Friday, Jan. 14.")
    == "1927-01-10? 1927-01-11? 1927-01-14"
  expect filed(each("It runs Feb. 25 to Feb. 30.", "It runs the 25th to the 30th of February."))
    == "1927-02-25 1927-02?"
  expect filed("It ran March 3 to Monday, March 7, 1902.") == "1902-03-03 1902-03-07? 1902-03-10?"
  expect filed("It ran March 7, 1902, to March 3, 1902.") == "1902-03-03 1902-03-07"
  expect filed("It runs Feb. 29 to March 3.") == "1927-02? 1927-03-03"
  expect filed("It runs Jan. 14 to Jan. 10.") == "1927-01-10 1927-01-14"
  expect filed("It runs Feb. 27 to 30.") == "1927-02-27 1927-02-28 1927-02?"
}

test "dates that only look like the ends of a span have nothing between them" {
  expect filed(
    each(
      "It was put off from Jan. 10-11 to Jan. 17-18.",
      "It was put off from Jan. 10 and 11 to Jan. 17 and 18.",
    )
  ) == "1927-01-10 1927-01-11 1927-01-17 1927-01-18"
  expect filed("It shut on 3 Jan. Until 14 Jan. it is dark.") == "1927-01-03 1927-01-14"
  expect filed("It is Jan. 10-Jan. 12-Jan. 14.") == "1927-01-10 1927-01-12 1927-01-14"
  expect filed("It is open from 9 until the 14th of January.") == "1927-01-14"
  expect filed("He went on Jan. 3 to the 5th floor.") == "1927-01-03"
  expect filed("It was moved from Jan. 14 to the 10th.") == "1927-01-14"
}

test "a length of time before a span says how long it is" {
  expect filed(each("It runs a week from Jan. 10 to 17", "It runs a week from Jan. 10 to Jan. 17"))
    == from_to("1927-01-10", "1927-01-17")
  expect filed("It runs two weeks from Jan. 10 to Jan. 24.") == from_to("1927-01-10", "1927-01-24")
  expect filed("It was postponed one week from Jan. 10 to Jan. 17") == "1927-01-10 1927-01-17"
}

test "a span or a move is dated the same with any length of time before its from" (
  start: u8,
  length: u8,
  count: u8,
  day: u16,
) {
  published = printed_on(day)
  first = after(published, Int(start % 84) - 42)
  last = after(first, 1 + length % 40)
  (beginning, closing) = (when.weekday_name(first), when.weekday_name(last))
  var ways = ways_to_span(first, last)
  ways += [
    "{beginning}_{closing}",
    "next {beginning}_{closing}",
    "{beginning}_{closing} of next week",
  ]
  lengths: List<Text> = [
    "a week",
    "{1 + Int(count)} days",
    "about twenty-one days",
    "for a fortnight",
    "two or three months",
    "one year",
    "a full week",
    "one more day,",
  ]

  for way in ways {
    span = way.replace("_", span_links[count % span_links.size])
    for verb in ["It runs", "It is postponed", "They put off the dance"] {
      for time in lengths {
        sentence = "{verb} {time} from {span}."
        expect filed(sentence, published) == filed("{verb} from {span}.", published)
        expect highlighted(sentence, published) == highlighted("{verb} from {span}.", published)
      }
    }
  }
}

test "a length of time still counts from a day that begins no span" {
  expect filed(
    each("It is put off a week from Jan. 10.", "He goes a week from next Monday to Boston.")
  ) == "1927-01-17"
}

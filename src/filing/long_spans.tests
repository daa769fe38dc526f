// The last date of a span that has only its ends: "from Dec. 30, 1901, to March 2".
import ../dating { Dating }
import ../samples { story_of }
import ../story { Shelf }
import ../when
import ./helpers { after, filed, printed_on, ways_to_write }

test "the far end of a span may follow its first date's year" {
  expect filed("The mill stood idle from Dec. 30, 1901, to March 2")
    == "1901-12-30 1902-03-02? 1927-03-02?"
  expect filed("It is closed from Dec. 20, 1926, to March 2") == "1926-12-20 1927-03-02"
}

test "a long span with only a first year ends both after its start and as usual" (
  years_ago: u8,
  start: u16,
  length: u16,
  day: u16,
) {
  published = printed_on(day)
  first = after(published, start % 366 - 365 * Int(years_ago % 60) - 183)
  last = after(first, 31 + length % 330)
  beginning = "{when.month_name(first.month)} {first.day}"
  var beginnings: List<Text> = [
    "{beginning}, {first.year},",
    "{beginning} in the year {first.year}",
  ]
  if first.year == published.year - 1 { beginnings.push("{beginning} of last year") }
  for lead in ["It is", "It was shut", "It is moved"] {
    for names in ways_to_write([last]) {
      for words in beginnings {
        alone = story_of("{lead} from {words} and by {names[0]}.", published).mentions[1].dating
        var usual = alone.readings.map(when => Shelf.dated(when))
        may_be_past = lead == "It was shut" or (lead == "It is" and words.contains("last"))
        if may_be_past and usual is [:dated(earlier), _] and earlier.last_day() < first {
          usual.remove(0)
        }

        ends = Set.of(usual + [:dated(:day(last))])
        story = story_of("{lead} from {words} to {names[0]}.", published)
        expect story.mentions is [from, to]
          and from.dating == Dating { readings: [:day(first)] }
          and to.dating.readings.size == ends.size
          and ends.all(shelf => shelf.is_meant_by(to))
          and story.article.text[to.start..to.end] == names[0]
        if ends.size > 1 { expect story.mentions[1].dating.is_uncertain() }
        if usual == [:dated(:day(last))] { expect not story.mentions[1].dating.is_uncertain() }
      }
    }
  }
}

test "any way of giving a span's first year reaches its far end" {
  expect filed("It is a year ago Jan. 10 to March 2.") == "1926-01-10 1926-03-02? 1927-03-02?"
  expect filed("In 1851, on Jan. 10 to March 2, it snowed.")
    == "1851 1851-01-10? 1851-03-02? 1927-01-10? 1927-03-02?"
  expect filed("It ran from Jan. 10, 1902, to the 10th.")
    == "1902-01-10 1902-02-10? 1926-12-10? 1927-01-10?"
  expect filed("It ran from Dec. 30, 1901, to Feb. 29.") == "1901-12-30 1904-02-29? 1927-02?"
  expect filed("It ran from Dec. 30, 1901, to Feb. 30.") == "1901-12-30 1902-02? 1927-02?"
  expect filed("It ran from Feb. 30, 1902, to March 2.") == "1902-02? 1902-03-02? 1927-03-02?"
}

test "a last date that's placed by its own words, or by a short span, has no other" {
  expect filed("It ran from Dec. 30, 1901, to March 2, 1905.") == "1901-12-30 1905-03-02"
  expect filed("It ran from Dec. 30, 1901, to March 2 last.") == "1901-12-30 1926-03-02"
  expect filed("It is moved from Dec. 30, 1901, to Jan. 2.") == "1901-12-30 1902-01-02"
}

test "a span doesn't end a year earlier, before it began" {
  expect filed("It was closed from Dec. 20{each(", 1926,", "")} to March 2")
    == "1926-12-20 1927-03-02"
  expect filed("It was closed from Feb. 10 to April 2")
    == "1926-02-10? 1926-04-02? 1927-02-10? 1927-04-02?"
  expect filed("It was moved from Jan. 10 to March 2") == "1926-03-02? 1927-01-10 1927-03-02?"
  expect filed("It was moved from Dec. 20, 1926, to March 2")
    == "1926-03-02? 1926-12-20 1927-03-02?"
}

test "only the year-earlier reading is dropped, and only if it's before the span" {
  expect filed("It was closed from Dec. 20 to June 2") == "1926-12-20 1927-06-02"
  expect filed("It is closed from Dec. 20 to June 2") == "1926-06-02? 1926-12-20 1927-06-02?"
  expect filed("It was closed from Dec. 20 to Nov. 2") == "1926-11-02 1926-12-20"
  expect filed("It was closed from March 2, 1926, to March 2") == "1926-03-02 1927-03-02?"
  expect filed("It was closed from Dec. 20 to Wednesday, March 2") == "1926-12-20 1927-03-02"
  expect filed("It was closed from Dec. 20 to Tuesday, March 2")
    == "1926-12-20 1927-03-01? 1927-03-02?"
}

test "a long span's last date is dated as if alone, less a year-earlier day before every start" (
  start: u16,
  length: u8,
  day: u16,
) {
  published = printed_on(day)
  first = after(published, start % 366 - 183)
  last = after(first, 33 + length)
  (from, to) = (ways_to_write([first])[0][0], ways_to_write([last])[0][0])
  for verb in ["shut", "moved"] {
    [beginning, closing] = story_of("It was {verb} from {from} and by {to}.", published).mentions
      else panic("it has two dates")
    var ends = copy closing.dating.readings
    if verb == "shut"
        and ends is [:day(earlier), :day(later)]
        and later > after(published, 31)
        and beginning.dating.readings.all(when => earlier < when.first_day()) {
      ends.remove(0)
    }

    expect story_of("It was {verb} from {from} to {to}.", published).mentions.map(one => one.dating)
      == [beginning.dating, Dating { ..closing.dating, readings: ends }]
  }
}

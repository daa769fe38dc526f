// A move has only its ends: "postponed from Jan. 10 to Jan. 14".
import ./helpers { dates_near, filed, on_days, printed_on, ways_to_write }

test "a postponement isn't on the days between" {
  expect filed(
    each(
      "The meeting was postponed from Jan. 10 to Jan. 14.",
      "The meeting was postponed from Jan. 10 to 14.",
    )
  ) == "1927-01-10 1927-01-14"
}

test "a postponement in other words isn't on the days between" {
  expect filed(
    each(
      "They postponed the dance from Jan. 10 to Jan. 14.",
      "The dance was put off from Jan. 10 to Jan. 14.",
    )
  ) == "1927-01-10 1927-01-14"
}

test "an adjournment isn't on the days between" {
  expect filed("The court adjourned from Jan. 10 to Jan. 14") == "1927-01-10 1927-01-14"
}

test "however a move is worded, it has only its ends" (start: u8, gap: u8, day: u16) {
  published = printed_on(day)
  ends = dates_near(published, start, [gap])
  span = ways_to_write(ends)[start % 3].join(" to ")
  for object in ["", " it", " the dance", " their annual meeting", " the date of the fair"] {
    for verb in [
      "moved", "changed", "postponed", "will postpone", "deferred", "put off", "adjourned",
    ] {
      expect filed("They {verb}{object} from {span}.", published) == on_days(ends, is_certain: true)
    }

    expect filed("They moved{object} and stayed from {span}.", published)
      == on_days(ends[0].through(ends[1]), is_certain: true)
  }
}

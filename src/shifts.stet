// Moves a date by a stated length of time, as in "three days ago" or "a week from Friday".
import time { Date, days_between }
import ./dating { Dating, Meaning, Offset }
import ./when { When }

pub table Unit | days: i16 | months: i16 {
  day          | 1         | 0
  week         | 7         | 0
  fortnight    | 14        | 0
  month        | 0         | 1
  year         | 0         | 12
}

// `count` is negative for "ago". A rough shift, as in "about ten days ago", may be out by one.
pub data Shift { count: i16, unit: Unit, is_rough: Bool = false }

// Dates a phrase that this shift is part of.
pub fn Shift.resolve(self, meaning: Meaning, offset: Offset, published: Date) -> Dating {
  // In "a year ago Feb. 29", it's only the year before that has to have such a day.
  if @unit is :year and meaning is :date(day, name, none) {
    return dating.in_other_years(day, name, @counts(), published)
  }

  @apply(dating.count_from(meaning, offset, published))
}

pub fn Shift.apply(self, base: Dating) -> Dating {
  // Moving something vague never makes it an exact day.
  claim if every when in base.readings { when is not :day(_) } {
    every when in result.readings { when is not :day(_) }
  }

  // "Ten days ago" and "a week from today" are exactly that far.
  claim if base.readings is [:day(from)]
      and not @is_rough
      and @unit.months == 0
      and from.plus_days(Int(@unit.days) * @count) is some(to) {
    result.readings == [:day(to)]
  }

  prove if not @is_rough { @counts() == [i32(@count)] }
  var moved = Dating { readings: [], flaws: base.flaws }
  for count in @counts() {
    for when in base.readings {
      landed = move(when, @unit, count) else continue
      if when is :day(_) and landed is not :day(_) { moved.flaws.push_unique(:no_such_day) }
      moved.readings.push_unique(landed)
    }
  }

  moved
}

fn Shift.counts(self) -> List<i32> {
  count = i32(@count)
  if @is_rough { [count - 1, count, count + 1].filter(each => each != 0) } else { [count] }
}

fn move(when: When, unit: Unit, count: i32) -> When? {
  claim if when is :day(from) and unit.months == 0 {
    result == from.plus_days(Int(unit.days) * count).map(to => When.day(to))
  }

  claim if result is some(:day(to)) {
    when is :day(from)
      and if unit.months == 0 {
        days_between(from, to) == unit.days * count
      } else {
        to.day == from.day
          and (to.year - from.year) * 12 + to.month - from.month == unit.months * count
      }
  }

  from = middle(when)
  to = try if unit.months == 0 {
    from.plus_days(Int(unit.days) * count)
  } else {
    from.plus_months(Int(unit.months) * count)
  }

  match when {
    // "A year ago today", printed on 29 February, has no exact day.
    :day(_) => if unit.months > 0 and to.day != from.day {
      :month(to.year_month())
    } else {
      :day(to)
    }
    :week(_) => :week(to.monday())
    :month(_) => :month(to.year_month())
    :year(_) => :year(to.year)
  }
}

// A span is moved by its middle, so that it lands on the span that it overlaps most.
fn middle(when: When) -> Date {
  first = when.first_day()
  first.plus_days(days_between(first, when.last_day()) / 2) else panic("it's between two dates")
}

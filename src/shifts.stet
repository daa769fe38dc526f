// Moves a date by a stated length of time, as in "three days ago" or "a week from Friday".
import time { Date, Year, days_between }
import ./dating { Dating, Meaning, Offset }
import ./when { When }

pub table Unit | days: i16 | months: i16 {
  day          | 1         | 0
  week         | 7         | 0
  fortnight    | 14        | 0
  month        | 0         | 1
  year         | 0         | 12
}

// `count` is negative for "ago". A rough shift, as in "about ten days ago", may be out by one.
pub data Shift { count: i16, unit: Unit, is_rough: Bool = false }

// Dates a phrase that this shift is part of.
pub fn Shift.resolve(self, meaning: Meaning, offset: Offset, published: Date) -> Dating {
  claim if meaning is not :date(_, _, none) or @unit is not :year {
    result == @apply(dating.count_from(meaning, offset, published))
  }

  // "A year ago Feb. 29" is that very day, wherever the year before has it.
  claim if meaning is :date(day, name, none) and @unit is :year and not @is_rough {
    every date: Date {
      result.readings.has(:day(date)) == dating.is_in_other_year(date, day, name, @count, published)
    }
  }

  // In "a year ago Feb. 29", it's only the year before that has to have such a day.
  if @unit is :year and meaning is :date(day, name, none) {
    return dating.in_other_years(day, name, @counts(), published)
  }

  @apply(dating.count_from(meaning, offset, published))
}

pub fn Shift.apply(self, base: Dating) -> Dating {
  // Moving something vague never makes it an exact day.
  claim if every when in base.readings { when is not :day(_) } {
    every when in result.readings { when is not :day(_) }
  }

  // "Ten days ago" and "a week from today" are exactly that far.
  claim if base.readings is [:day(from)]
      and not @is_rough
      and @unit.months == 0
      and from.plus_days(Int(@unit.days) * @count) is some(to) {
    result.readings == [:day(to)]
  }

  // Every reading is moved, and by each length that the phrase can mean.
  claim every landed: When {
    result.readings.has(landed) == any count in @counts() {
      any when in base.readings { move(when, @unit, count) == landed }
    }
  }

  claim base.flaws.is_prefix_of(result.flaws)

  counts = @counts()
  var moved = Dating { readings: [], flaws: base.flaws }
  for done, count in counts {
    invariant every landed: When {
      moved.readings.has(landed) == any earlier in counts[..done] {
        any when in base.readings { move(when, @unit, earlier) == landed }
      }
    }

    invariant if base.readings.size == 1 { moved.readings.size <= done }

    add_moved(edit moved, base.readings, @unit, count)
  }

  prove if not @is_rough and base.readings is [when] and move(when, @unit, @count) is some(landed) {
    counts == [i32(@count)] and moved.readings.has(landed) and moved.readings == [landed]
  }

  moved
}

fn add_moved(edit moved: Dating, readings: [When], unit: Unit, count: i32) {
  claim every landed: When {
    moved.readings.has(landed)
      == ((old moved.readings).has(landed)
        or any when in readings { move(when, unit, count) == landed })
  }

  claim moved.readings.size <= old moved.readings.size + readings.size

  // No doubt is lost.
  claim (old moved.flaws).is_prefix_of(moved.flaws)

  for when in readings {
    landed = move(when, unit, count) else continue
    if when is :day(_) and landed is not :day(_) { moved.flaws.push_unique(:no_such_day) }
    moved.readings.push_unique(landed)
  }
}

fn Shift.counts(self) -> List<i32> {
  claim every count: i32 {
    result.has(count)
      == if @is_rough { count != 0 and -1 <= count - @count <= 1 } else { count == @count }
  }

  count = i32(@count)
  if @is_rough { [count - 1, count, count + 1].filter(each => each != 0) } else { [count] }
}

fn move(when: When, unit: Unit, count: i32) -> When? {
  claim if when is :day(from) and unit.months == 0 {
    result == from.plus_days(Int(unit.days) * count).map(to => When.day(to))
  }

  claim if result is some(:day(to)) {
    when is :day(from)
      and if unit.months == 0 {
        days_between(from, to) == unit.days * count
      } else {
        to.day == from.day
          and (to.year - from.year) * 12 + to.month - from.month == unit.months * count
      }
  }

  // "Two weeks ago", "two months ago" and "fifty years ago" are just that week, month and year.
  claim if when is :week(from)
      and unit is :week | :fortnight
      and from.weekday() == 1
      and from.year < 9999
      and from.plus_days(Int(unit.days) * count) is some(to) {
    result == :week(to)
  }

  claim if when is :month(from)
      and unit.months > 0
      and from.plus_months(Int(unit.months) * count) is some(to) {
    result == :month(to)
  }

  claim if when is :year(from) and unit is :year and Year.of(from + count) is some(to) {
    result == :year(to)
  }

  from = middle(when)
  to = try if unit.months == 0 {
    from.plus_days(Int(unit.days) * count)
  } else {
    from.plus_months(Int(unit.months) * count)
  }

  match when {
    // "A year ago today", printed on 29 February, has no exact day.
    :day(_) => if unit.months > 0 and to.day != from.day {
      :month(to.year_month())
    } else {
      :day(to)
    }
    :week(_) => :week(to.monday())
    :month(_) => :month(to.year_month())
    :year(_) => :year(to.year)
  }
}

// A span is moved by its middle, so that it lands on the span that it overlaps most.
fn middle(when: When) -> Date {
  claim match when {
    :day(date) => result == date
    :week(monday) => monday.year == 9999 or days_between(monday, result) == 3
    :month(month) => result.year_month() == month
    :year(year) => result.year == year
  }

  first = when.first_day()
  first.plus_days(days_between(first, when.last_day()) / 2) else panic("it's between two dates")
}

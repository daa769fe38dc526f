// An article together with the dates that it speaks of.
import time { Date, YearMonth }
import ./articles { Article }
import ./dating { Dating }
import ./phrases { Passage }
import ./tokens
import ./when { When, date_title, month_name, weekday_name }

// A dating phrase, at `start..end` in the article's text.
pub data Mention { start: Size, end: Size, dating: Dating }

pub type Story { pub readonly article: Article, pub readonly mentions: List<Mention> }

// Where a story is filed. One that gives no date is kept with the month it was printed in.
pub type Shelf = dated(When) | undated(YearMonth)

pub fn Shelf.title(self) -> Text {
  match self {
    :dated(:day(date)) => "{weekday_name(date)} {date_title(date)}"
    :dated(vague) => "Sometime in {vague.title()}"
    :undated(month) => "Printed in {month_name(month.month)} {month.year}, with no date in the text"
  }
}

pub fn Story.new(take article: Article) -> Story {
  // Its dates are those of its text as it's shown, counted from the day that this very article was
  // published.
  claim result.article == old article
  claim any shown: Text {
    shown.bytes == result.article.shown(0, result.article.text.size)
      and result.mentions.map(mention => mention.dating)
        == mentions_in(shown, result.article.published).map(mention => mention.dating)
  }

  ends = article.whole_ends()
  mentions = mentions_in(article.whole(0, article.text.size), article.published)
    .map(mention => Mention {
      ..mention,
      start: article.printed_place(ends, mention.start),
      end: article.printed_place(ends, mention.end),
    })

  Story { article, mentions }
}

fn mentions_in(text: Str, published: Date) -> List<Mention> {
  phrases.find(text, published).flat_map(passage => in_every_period(passage, published))
}

pub fn Story.with_only(self, positions: [Size]) -> Story {
  Story { article: @article, mentions: positions.map(at => @mentions[at]) }
}

// Finds the last mention that has this date, and whose words have this place in the text. If that
// place is in a broken word, as "last" is in "bal-/last Tuesday", they may begin just after it.
pub fn Story.mention_at(self, place: Size, when: When) -> Size? {
  if @last_around(place, when) is some(at) { return at }
  gap = try @article.breaks.get(@article.breaks.partition_point(gap => gap.end < place))
  if gap.end == place {
    @last_around(tokens.word_end(@article.text, place) + 1, when)
  } else {
    none
  }
}

fn Story.last_around(self, place: Size, when: When) -> Size? {
  begun = @mentions[..@mentions.partition_point(mention => mention.start <= place)]
  start = (try begun.last()).start
  first = begun.partition_point(mention => mention.start < start)
  first + try begun[first..].find_last_where(
    mention => place < mention.end and mention.dating.readings.has(when)
  )
}

// Dates a passage both as usual, and within each period that its sentence may open with.
fn in_every_period(passage: Passage, published: Date) -> List<Mention> {
  claim if passage.within().is_empty() { result == mentions_of(passage, published) }

  // It has every usual date, and every date within a period, and no other.
  claim every when: When {
    gives(result, when)
      == (gives(mentions_of(passage, published), when)
        or any within in passage.within() { gives(mentions_of(within, published), when) })
  }

  // It's only certain of a date that it has both ways.
  claim every mention in result {
    mention.dating.is_uncertain() or every when in mention.dating.readings {
      gives(mentions_of(passage, published), when)
        and every within in passage.within() { gives(mentions_of(within, published), when) }
    }
  }

  var mentions = mentions_of(passage, published)
  usual_size = mentions.size
  periods = passage.within()
  for done, within in periods {
    invariant usual_size <= mentions.size
      and (done > 0 or mentions == mentions_of(passage, published))
    invariant every when: When {
      gives(mentions, when)
        == (gives(mentions_of(passage, published), when)
          or any earlier in periods[..done] { gives(mentions_of(earlier, published), when) })
    }

    invariant every at, mention in mentions {
      mention.dating.is_uncertain() or every when in mention.dating.readings {
        at < usual_size
          and gives(mentions_of(passage, published), when)
          and every earlier in periods[..done] { gives(mentions_of(earlier, published), when) }
      }
    }

    mentions = with_period(mentions, usual_size, mentions_of(within, published))
  }

  // A saved mark goes by a day's place among those with the same words, so the usual ones are
  // first.
  if mentions.size > usual_size { mentions.sort_by(mention => mention.start) }
  mentions
}

spec fn gives(mentions: [Mention], when: When) -> Bool {
  any mention in mentions { mention.dating.readings.has(when) }
}

// Pairs the first `usual_size` of `mentions` with the days of `within`, from the start, except that
// the two last days go together. One way may have days that the other lacks, such as a leap day.
fn with_period(mentions: [Mention], usual_size: Size, within: [Mention]) -> List<Mention> {
  require 0 < usual_size <= mentions.size and within.size > 0

  claim result.size >= mentions.size
  claim every when: When {
    gives(result, when) == (gives(mentions, when) or gives(within, when))
  }

  claim every at, mention in result {
    mention.dating.is_uncertain()
      or (at < mentions.size
        and mention == mentions[at]
        and (at >= usual_size or every when in mention.dating.readings { gives(within, when) }))
      or mention.dating.readings.is_empty()
  }

  nothing = Dating { readings: [] }
  last = within.size - 1
  paired = List.filled_by(mentions.size, at => {
    if at >= usual_size { return mentions[at] }
    given = if at == usual_size - 1 { within.last() } else { within[..last].get(at) }
    Mention {
      ..mentions[at],
      dating: dating.either(given?.dating else nothing, mentions[at].dating, :after_opening),
    }
  })

  others = within[min(usual_size - 1, last)..last].map(day => Mention {
    ..day,
    dating: dating.either(day.dating, nothing, :after_opening),
  })

  // Each day of `within` has a place.
  prove every at, day in within {
    place = if at == last {
      usual_size - 1
    } else if at < usual_size - 1 {
      at
    } else {
      mentions.size + at - (usual_size - 1)
    }

    every when in day.dating.readings { (paired + others)[place].dating.readings.has(when) }
  }

  paired + others
}

fn mentions_of(passage: Passage, published: Date) -> List<Mention> {
  // Outside a span, each phrase keeps its own words and its own dates.
  claim if passage.phrases.size == 1
      or (passage.days(published) is none and passage.far_end(published) is none) {
    result == passage.phrases.map(phrase => Mention {
      start: phrase.start,
      end: phrase.end,
      dating: phrase.resolve(published),
    })
  }

  // So do the ends of a long span, except that the first may bear on the last one's year.
  claim if passage.days(published) is none and passage.far_end(published) is some(far) {
    result.size == passage.phrases.size and every at, phrase in passage.phrases {
      (result[at].start, result[at].end) == (phrase.start, phrase.end)
        and result[at].dating == if at == result.size - 1 { far } else { phrase.resolve(published) }
    }
  }

  // Each day of a span is filed just as it was worked out, with all of the span's words.
  claim if passage.days(published) is some(days) and passage.phrases is [first, .., last] {
    if passage.is_move {
      // A move has only its ends, each with its own words.
      result is [from, to]
        and (from.start, from.end, from.dating) == (first.start, first.end, days[0])
        and (to.start, to.end, to.dating) == (last.start, last.end, days[days.size - 1])
    } else {
      result.size == days.size and every at, mention in result {
        (mention.start, mention.end, mention.dating) == (first.start, last.end, days[at])
      }
    }
  }

  days = passage.days(published) else {
    var mentions = passage.phrases.map(phrase => Mention {
      start: phrase.start,
      end: phrase.end,
      dating: phrase.resolve(published),
    })

    if passage.far_end(published) is some(far) { mentions[mentions.size - 1].dating = far }
    return mentions
  }

  (first, last) = (passage.phrases[0], passage.phrases[passage.phrases.size - 1])
  if not passage.is_move {
    return days.map(dating => Mention { start: first.start, end: last.end, dating })
  }

  [
    Mention { start: first.start, end: first.end, dating: days[0] },
    Mention { start: last.start, end: last.end, dating: days[days.size - 1] },
  ]
}

// From end to end: "Jan. 10 to 14" or "Jan. 30 to Feb. 2" is filed under each day from its first to
// its last, and nothing else.
pub proof fn span_is_filed(passage: Passage, published: Date, start: Date, end: Date) {
  require 0 < time.days_between(start, end) < 31 and not passage.is_move

  claim if passage.phrases is [first, .., last]
      and first.shift is none
      and first.resolve(published) == Dating { readings: [:day(start)] }
      and last.meaning == :date(end.day, :named(end.month, :unsaid), none) {
    if mentions_of(passage, published) returns mentions {
      every when: When {
        (any mention in mentions { mention.dating.readings.has(when) })
          == (when is :day(date)
            and 0 <= time.days_between(start, date) <= time.days_between(start, end))
      }
    }
  }
}

pub spec fn Story.is_on(self, shelf: Shelf) -> Bool {
  match shelf {
    :dated(when) => any mention in @mentions { mention.dating.readings.has(when) }
    :undated(month) => month == @article.published.year_month()
      and every mention in @mentions { mention.dating.readings.size == 0 }
  }
}

// A shelf is listed again for each phrase that points to it.
pub fn Story.shelves(self) -> List<Shelf> {
  // No article goes missing.
  claim result.size > 0

  // It's under every date that any of its phrases can mean, and under no other.
  claim every when: When {
    result.has(:dated(when)) == any mention in @mentions { mention.dating.readings.has(when) }
  }

  claim every shelf: Shelf { result.has(shelf) == @is_on(shelf) }

  var shelves = List<Shelf>()
  for mention in @mentions {
    invariant every shelf in shelves { shelf is :dated(_) }

    for when in mention.dating.readings { shelves.push(:dated(when)) }
  }

  if shelves.is_empty() { shelves.push(:undated(@article.published.year_month())) }
  shelves
}

pub fn Mention.points_to(self, shelf: Shelf) -> Bool {
  shelf is :dated(when) and @dating.readings.has(when)
}

// Returns the phrase that best shows why the story is on this shelf, which is a certain one if
// there is one. The story is marked uncertain there if this phrase is.
pub fn Story.evidence(self, shelf: Shelf) -> read Mention? {
  claim (result is not none) == any mention in @mentions { mention.points_to(shelf) }
  claim if result is some(best) {
    best.points_to(shelf)
      and @mentions.has(best)
      and best.dating.is_uncertain() == every mention in @mentions {
        if mention.points_to(shelf) { mention.dating.is_uncertain() }
      }
  }

  @mentions.first_where(mention => mention.points_to(shelf) and not mention.dating.is_uncertain())
    else @mentions.first_where(mention => mention.points_to(shelf))
}

pub fn Story.is_uncertain_on(self, shelf: Shelf) -> Bool {
  @evidence(shelf) is some(mention) and mention.dating.is_uncertain()
}

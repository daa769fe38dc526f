// Turns the passages of a text into its mentions, each with its words and the dates that they mean.
import time { Date }
import ./dating { Dating }
import ./phrases { Passage }
import ./when { When }

// A dating phrase, at `start..end` in its text.
pub data Mention { start: Size, end: Size, dating: Dating }

pub fn find(text: Str, published: Date) -> List<Mention> {
  phrases.find(text, published).flat_map(passage => in_every_period(passage, published))
}

// Dates a passage both as usual, and within each period that its sentence may open with.
fn in_every_period(passage: Passage, published: Date) -> List<Mention> {
  claim if passage.within().is_empty() { result == mentions_of(passage, published) }

  // It has every usual date, and every date within a period, and no other.
  claim every when: When {
    gives(result, when)
      == (gives(mentions_of(passage, published), when)
        or any within in passage.within() { gives(mentions_of(within, published), when) })
  }

  // It's only certain of a date that it has both ways.
  claim every mention in result {
    mention.dating.is_uncertain() or every when in mention.dating.readings {
      gives(mentions_of(passage, published), when)
        and every within in passage.within() { gives(mentions_of(within, published), when) }
    }
  }

  var usual = mentions_of(passage, published), added = List<Mention>()
  periods = passage.within()
  for done, within in periods {
    invariant done > 0 or (usual == mentions_of(passage, published) and added.is_empty())
    invariant every when: When {
      (gives(usual, when) or gives(added, when))
        == (gives(mentions_of(passage, published), when)
          or any earlier in periods[..done] { gives(mentions_of(earlier, published), when) })
    }

    invariant every mention in added { is_never_certain(mention) }
    invariant every mention in usual {
      mention.dating.is_uncertain() or every when in mention.dating.readings {
        gives(mentions_of(passage, published), when)
          and every earlier in periods[..done] { gives(mentions_of(earlier, published), when) }
      }
    }

    (paired, left_over) = with_period(usual, mentions_of(within, published))
    usual = paired
    added.append(left_over)
  }

  // A saved mark goes by a day's place among those with the same words, so the usual ones are
  // first.
  if added.is_empty() { usual } else { (usual + added).sorted_by(mention => mention.start) }
}

spec fn is_never_certain(mention: Mention) -> Bool {
  mention.dating.is_uncertain() or mention.dating.readings.is_empty()
}

spec fn gives(mentions: [Mention], when: When) -> Bool {
  any mention in mentions { mention.dating.readings.has(when) }
}

// Gives each usual day the dates that it has within a period too, and then returns any days that
// only the period has. The two last days go together, and the rest are paired from the start, since
// one way may have a day that the other lacks, such as a leap day.
fn with_period(usual: [Mention], within: [Mention]) -> (List<Mention>, List<Mention>) {
  require usual.size > 0 and within.size > 0

  claim result.0.size == usual.size
  claim every when: When {
    (gives(result.0, when) or gives(result.1, when)) == (gives(usual, when) or gives(within, when))
  }

  // A day is only certain if it's as it was, and the period has its date too.
  claim every at, mention in result.0 {
    is_never_certain(mention)
      or (mention == usual[at] and every when in mention.dating.readings { gives(within, when) })
  }

  claim every mention in result.1 { is_never_certain(mention) }

  (days, last_day) = (usual[..usual.size - 1], usual[usual.size - 1])
  (others, last_other) = (within[..within.size - 1], within[within.size - 1])
  paired = List.filled_by(days.size, at => days[at].or_within(others.get(at)?.dating else no_dates))
  left_over = others[min(days.size, others.size)..].map(other => other.only_within())
  (paired + [last_day.or_within(last_other.dating)], left_over)
}

const no_dates = Dating { readings: [] }

fn Mention.or_within(self, within: Dating) -> Mention {
  Mention { ..self, dating: dating.either(within, @dating, :after_opening) }
}

fn Mention.only_within(self) -> Mention {
  Mention { ..self, dating: dating.either(@dating, no_dates, :after_opening) }
}

fn mentions_of(passage: Passage, published: Date) -> List<Mention> {
  // Outside a span, each phrase keeps its own words and its own dates.
  claim if passage.phrases.size == 1
      or (passage.days(published) is none and passage.far_end(published) is none) {
    result == passage.phrases.map(phrase => Mention {
      start: phrase.start,
      end: phrase.end,
      dating: phrase.resolve(published),
    })
  }

  // So do the ends of a long span, except that the first may bear on the last one's year.
  claim if passage.days(published) is none and passage.far_end(published) is some(far) {
    result.size == passage.phrases.size and every at, phrase in passage.phrases {
      (result[at].start, result[at].end) == (phrase.start, phrase.end)
        and result[at].dating == if at == result.size - 1 { far } else { phrase.resolve(published) }
    }
  }

  // Each day of a span is filed just as it was worked out, with all of the span's words.
  claim if passage.days(published) is some(days) and passage.phrases is [first, .., last] {
    if passage.is_move {
      // A move has only its ends, each with its own words.
      result is [from, to]
        and (from.start, from.end, from.dating) == (first.start, first.end, days[0])
        and (to.start, to.end, to.dating) == (last.start, last.end, days[days.size - 1])
    } else {
      result.size == days.size and every at, mention in result {
        (mention.start, mention.end, mention.dating) == (first.start, last.end, days[at])
      }
    }
  }

  days = passage.days(published) else {
    var mentions = passage.phrases.map(phrase => Mention {
      start: phrase.start,
      end: phrase.end,
      dating: phrase.resolve(published),
    })

    if passage.far_end(published) is some(far) { mentions[mentions.size - 1].dating = far }
    return mentions
  }

  (first, last) = (passage.phrases[0], passage.phrases[passage.phrases.size - 1])
  if not passage.is_move {
    return days.map(dating => Mention { start: first.start, end: last.end, dating })
  }

  [
    Mention { start: first.start, end: first.end, dating: days[0] },
    Mention { start: last.start, end: last.end, dating: days[days.size - 1] },
  ]
}

// From end to end: "Jan. 10 to 14" or "Jan. 30 to Feb. 2" is filed under each day from its first to
// its last, and nothing else.
pub proof fn span_is_filed(passage: Passage, published: Date, start: Date, end: Date) {
  require 0 < time.days_between(start, end) < 31 and not passage.is_move

  claim if passage.phrases is [first, .., last]
      and first.shift is none
      and first.resolve(published) == Dating { readings: [:day(start)] }
      and last.meaning == :date(end.day, :named(end.month, :unsaid), none) {
    if mentions_of(passage, published) returns mentions {
      every when: When {
        (any mention in mentions { mention.dating.readings.has(when) })
          == (when is :day(date)
            and 0 <= time.days_between(start, date) <= time.days_between(start, end))
      }
    }
  }
}

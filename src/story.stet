// An article together with the dates that it speaks of.
import time { Date, YearMonth }
import ./articles { Article }
import ./dating { Dating }
import ./phrases { Passage }
import ./when { When }

// A dating phrase, at `start..end` in the article's text.
pub data Mention { start: Size, end: Size, dating: Dating }

pub type Story { pub readonly article: Article, pub readonly mentions: List<Mention> }

// Where a story is filed. One that gives no date is kept with the month it was printed in.
pub type Shelf = dated(When) | undated(YearMonth)

pub fn Story.new(take article: Article) -> Story {
  // Every phrase is counted from the day that this very article was published.
  claim result.article == old article
  claim result.mentions == phrases.find(result.article.text)
    .flat_map(passage => mentions_of(passage, result.article.published))

  mentions = phrases.find(article.text).flat_map(passage => mentions_of(passage, article.published))
  Story { article, mentions }
}

fn mentions_of(passage: Passage, published: Date) -> List<Mention> {
  // Outside a span, each phrase keeps its own words and its own dates.
  claim if passage.phrases.size == 1 or passage.days(published) is none {
    result == passage.phrases.map(phrase => Mention {
      start: phrase.start,
      end: phrase.end,
      dating: phrase.resolve(published),
    })
  }

  days = passage.days(published) else return passage.phrases.map(phrase => Mention {
    start: phrase.start,
    end: phrase.end,
    dating: phrase.resolve(published),
  })

  (first, last) = (passage.phrases[0], passage.phrases[passage.phrases.size - 1])
  if not passage.is_move {
    return days.map(dating => Mention { start: first.start, end: last.end, dating })
  }

  [
    Mention { start: first.start, end: first.end, dating: days[0] },
    Mention { start: last.start, end: last.end, dating: days[days.size - 1] },
  ]
}

// A shelf is listed again for each phrase that points to it.
pub fn Story.shelves(self) -> List<Shelf> {
  // No article goes missing.
  claim result.size > 0

  // It's under every date that any of its phrases can mean, and under no other.
  claim every when: When {
    result.has(:dated(when)) == any mention in @mentions { mention.dating.readings.has(when) }
  }

  var shelves = List<Shelf>()
  for mention in @mentions {
    for when in mention.dating.readings { shelves.push(:dated(when)) }
  }

  if shelves.is_empty() { shelves.push(:undated(@article.published.year_month())) }
  shelves
}

pub fn Mention.points_to(self, shelf: Shelf) -> Bool {
  shelf is :dated(when) and @dating.readings.has(when)
}

// Returns the phrase that best shows why the story is on this shelf, which is a certain one if
// there is one. The story is marked uncertain there if this phrase is.
pub fn Story.evidence(self, shelf: Shelf) -> read Mention? {
  claim (result is not none) == any mention in @mentions { mention.points_to(shelf) }
  claim if result is some(best) {
    best.points_to(shelf)
      and @mentions.has(best)
      and best.dating.is_uncertain() == every mention in @mentions {
        if mention.points_to(shelf) { mention.dating.is_uncertain() }
      }
  }

  @mentions.first_where(mention => mention.points_to(shelf) and not mention.dating.is_uncertain())
    else @mentions.first_where(mention => mention.points_to(shelf))
}

pub fn Story.is_uncertain_on(self, shelf: Shelf) -> Bool {
  @evidence(shelf) is some(mention) and mention.dating.is_uncertain()
}

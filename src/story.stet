// An article together with the dates that it speaks of.
import time { YearMonth }
import ./articles { Article }
import ./dating { Dating }
import ./phrases
import ./when { When }

// A dating phrase, at `start..end` in the article's text.
pub data Mention { start: Size, end: Size, dating: Dating }

pub type Story { pub readonly article: Article, pub readonly mentions: List<Mention> }

// Where a story is filed. One that gives no date is kept with the month it was printed in.
pub type Shelf = dated(When) | undated(YearMonth)

pub fn Story.new(take article: Article) -> Story {
  // Every phrase is counted from the day that this very article was published.
  claim result.article == old article
  claim result.mentions == phrases.find(result.article.text).map(phrase => Mention {
    start: phrase.start,
    end: phrase.end,
    dating: dating.resolve(phrase.meaning, result.article.published),
  })

  mentions = phrases.find(article.text).map(phrase => Mention {
    start: phrase.start,
    end: phrase.end,
    dating: dating.resolve(phrase.meaning, article.published),
  })

  Story { article, mentions }
}

// A shelf is listed again for each phrase that points to it.
pub fn Story.shelves(self) -> List<Shelf> {
  // No article goes missing.
  claim result.size > 0

  // It's under every date that any of its phrases can mean, and under no other.
  claim every when: When {
    result.has(:dated(when)) == any mention in @mentions { mention.dating.readings.has(when) }
  }

  var shelves = List<Shelf>()
  for mention in @mentions {
    for when in mention.dating.readings { shelves.push(:dated(when)) }
  }

  if shelves.is_empty() { shelves.push(:undated(@article.published.year_month())) }
  shelves
}

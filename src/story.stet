// An article together with the dates that it speaks of.
import time { Date, YearMonth }
import ./articles { Article }
import ./mentions { Mention }
import ./when { When, date_title, month_name, weekday_name }

pub type Story { pub readonly article: Article, pub readonly mentions: List<Mention> }

// Where a story is filed. One that gives no date is kept with the month it was printed in.
pub type Shelf = dated(When) | undated(YearMonth)

pub fn Shelf.title(self) -> Text {
  match self {
    :dated(:day(date)) => "{weekday_name(date)} {date_title(date)}"
    :dated(vague) => "Sometime in {vague.title()}"
    :undated(month) => "Printed in {month_name(month.month)} {month.year}, with no date in the text"
  }
}

pub fn Story.new(take article: Article) -> Story {
  claim result.article == old article

  // Its phrases are those of its text as it's shown. Each is counted from the day that this very
  // article was published, and is placed on its own words in the printed text.
  claim any shown: Text {
    found = mentions.find(shown, result.article.published)
    shown.bytes == result.article.shown(0, result.article.text.size)
      and result.mentions.size == found.size
      and every at, mention in result.mentions {
        mention.dating == found[at].dating
          and mention.start == result.article.place_in_print(found[at].start)
          and mention.end == result.article.place_in_print(found[at].end)
      }
  }

  ends = article.whole_ends()
  placed = mentions.find(article.whole(0, article.text.size), article.published)
    .map(mention => Mention {
      ..mention,
      start: article.printed_place(ends, mention.start),
      end: article.printed_place(ends, mention.end),
    })

  Story { article, mentions: placed }
}

pub fn Story.with_only(self, positions: [Size]) -> Story {
  Story { article: @article, mentions: positions.map(at => @mentions[at]) }
}

pub spec fn Story.is_on(self, shelf: Shelf) -> Bool {
  match shelf {
    :dated(when) => any mention in @mentions { mention.dating.readings.has(when) }
    :undated(month) => month == @article.published.year_month()
      and every mention in @mentions { mention.dating.readings.size == 0 }
  }
}

// A shelf is listed again for each phrase that points to it.
pub fn Story.shelves(self) -> List<Shelf> {
  // No article goes missing.
  claim result.size > 0

  // It's under every date that any of its phrases can mean, and under no other.
  claim every shelf: Shelf { result.has(shelf) == @is_on(shelf) }

  var shelves = List<Shelf>()
  for mention in @mentions {
    invariant every shelf in shelves { shelf is :dated(_) }

    for when in mention.dating.readings { shelves.push(:dated(when)) }
  }

  if shelves.is_empty() { shelves.push(:undated(@article.published.year_month())) }
  shelves
}

pub fn Shelf.is_meant_by(self, mention: Mention) -> Bool {
  self is :dated(when) and mention.dating.readings.has(when)
}

// Returns the phrase that best shows why the story is on this shelf, which is a certain one if
// there is one. The story is marked uncertain there if this phrase is.
pub fn Story.evidence(self, shelf: Shelf) -> read Mention? {
  claim (result is not none) == any mention in @mentions { shelf.is_meant_by(mention) }
  claim if result is some(best) {
    shelf.is_meant_by(best)
      and @mentions.has(best)
      and best.dating.is_uncertain() == every mention in @mentions {
        if shelf.is_meant_by(mention) { mention.dating.is_uncertain() }
      }
  }

  @mentions.first_where(mention => shelf.is_meant_by(mention) and not mention.dating.is_uncertain())
    else @mentions.first_where(mention => shelf.is_meant_by(mention))
}

pub fn Story.is_uncertain_on(self, shelf: Shelf) -> Bool {
  @evidence(shelf) is some(mention) and mention.dating.is_uncertain()
}

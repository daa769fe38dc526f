// Dates, stories and a small archive for the tests to share.
import time { Date }
import ./archive { Archive }
import ./articles { Article }
import ./story { Story }
import ./when { When }

// A Thursday.
pub const usual_day = Date { year: 1927, month: 1, day: 6 }

pub fn january(day: time.Day) -> When { :day(Date { ..usual_day, day }) }

pub fn brief(when: When) -> Text {
  match when {
    :day(date) => "{date}"
    :week(monday) => "week {monday}"
    :month(month) => "{month}"
    :year(year) => "{year}"
  }
}

// The first line of `text` is the headline.
pub fn story_with_text(text: Str, published: Date = usual_day) -> Story {
  Story.new(Article { published, text, file: "paper.txt", line: 1 })
}

pub fn story_of(body: Str, published: Date = usual_day) -> Story {
  story_with_text("News\n{body}", published)
}

pub fn archive_of(contents: Str) -> Archive {
  Archive.new(articles.parse("paper.txt", contents).articles)
}

// 1927-01-06 and 1927-01-13 were Thursdays.
pub const paper = """
  Published: 1927-01-13
  Dance a success
  Two hundred came last Saturday to the Grange hall.

  Published: 1927-01-06
  Dance planned
  The Grange will give a dance next Saturday. Tickets go on sale tomorrow.

  Published: 1927-01-06
  Mill fire
  The mill burned last Friday. By last Friday night nothing was left.

  Published: 1927-01-13
  Seed catalogues
  They are free for the asking.
  """

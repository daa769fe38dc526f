// All the stories, and the pages by which the editor descends to them.
import parallel
import time { Date, Year, YearMonth }
import ./anniversary { Anniversary }
import ./articles { Article }
import ./story { Shelf, Story }
import ./word_index { WordIndex }

// A story is known by its position in `stories`, which are in order of publication.
pub type Archive { pub readonly stories: List<Story>, words: WordIndex }

pub type Page =
  | years
  | anniversary(Anniversary)
  | year(Year)
  | month(YearMonth)
  | shelf(Shelf)
  | story(Shelf, Size)

// A line of a page, which leads to another page and has these stories below it.
pub data Row { opens: Page, stories: List<Size> }

pub fn Archive.new(take articles: List<Article>) -> Archive {
  articles.sort_by(article => article.published)
  var words = WordIndex.new()
  for article in articles { words.add(article.text) }
  Archive { stories: parallel.map(articles, article => Story.new(article)), words }
}

// Lists a page, with only the stories that have all the words in `query`.
pub fn Archive.rows(self, page: Page, query: Str = "") -> List<Row> {
  matches = @words.search(query)
  match page {
    :story(_, _) => []
    :shelf(shelf) =>
      @stories_on(shelf, matches).map(id => Row { opens: :story(shelf, id), stories: [id] })
    else => @group(page, matches)
  }
}

// The row that leads to an anniversary. It's there even if it has no stories.
pub fn Archive.anniversary_row(self, week: Anniversary, query: Str) -> Row {
  var stories = @rows(:anniversary(week), query).flat_map(row => row.stories).sorted()
  stories.dedup()
  Row { opens: :anniversary(week), stories }
}

fn Archive.stories_on(self, shelf: Shelf, matches: [Bool]) -> List<Size> {
  require matches.size == @stories.size

  // A day has every story that any phrase can put on it, and no other.
  claim if shelf is :dated(when) {
    every id in 0..@stories.size {
      result.has(id)
        == (matches[id]
          and any mention in @stories[id].mentions { mention.dating.readings.has(when) })
    }
  }

  var found = List<Size>()
  for id, story in @stories {
    if matches[id] and story.shelves().has(shelf) { found.push(id) }
  }

  found
}

fn Archive.group(self, page: Page, matches: [Bool]) -> List<Row> {
  var groups = Map<Page, List<Size>>()
  for id, story in @stories {
    if not matches[id] { continue }
    for shelf in story.shelves() {
      // A week can have its two ends in different months, or years, and is listed in both.
      for end in ends(shelf) {
        below = page_toward(page, shelf, end) else continue
        edit ids = groups.get_or_insert(below, [])
        if ids.last() != id { ids.push(id) }
      }
    }
  }

  groups.map((opens, stories) => Row { opens, stories }).sorted_by(row => place_in_list(row.opens))
}

fn ends(shelf: Shelf) -> [Date; 2] {
  match shelf {
    :dated(when) => [when.first_day(), when.last_day()]
    :undated(month) => [month.first_day(), month.last_day()]
  }
}

// Returns the page just below `page` on the way to a shelf that covers `date`.
fn page_toward(page: Page, shelf: Shelf, date: Date) -> Page? {
  is_whole_year = shelf is :dated(:year(_))
  match page {
    :years => :year(date.year)
    :anniversary(week) if shelf is :dated(when) and week.includes(when) => :shelf(shelf)
    :year(year) if year == date.year => if is_whole_year {
      :shelf(shelf)
    } else {
      :month(date.year_month())
    }
    :month(month) if month == date.year_month() and not is_whole_year => :shelf(shelf)
    else => none
  }
}

// Exact days come first, and then ever vaguer shelves.
fn place_in_list(page: Page) -> (Int, Int) {
  match page {
    :year(year) => (0, year)
    :month(month) => (0, month.month)
    :shelf(:dated(:day(date))) => (0, date.day_number())
    :shelf(:dated(:week(monday))) => (1, monday.day_number())
    :shelf(:dated(:month(month))) => (2, month.first_day().day_number())
    :shelf(:dated(:year(year))) => (3, year)
    :shelf(:undated(month)) => (4, month.first_day().day_number())
    :years | :anniversary(_) | :story(_, _) => panic("only pages of dates are sorted")
  }
}

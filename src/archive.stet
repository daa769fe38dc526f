// All the stories, and the pages by which the editor descends to them.
import parallel
import time { Date, Year, YearMonth }
import ./anniversary { Anniversary }
import ./articles { Article }
import ./story { Shelf, Story }
import ./word_index { WordIndex }

part archive_rules, copies

// A story is known by its position in `stories`, which are in order of publication.
pub type Archive { pub readonly stories: List<Story>, words: WordIndex }
  claim @words.story_count == @stories.size
  claim every at in 1..@stories.size {
    @stories[at - 1].article.published <= @stories[at].article.published
  }

pub type Page =
  | years
  | anniversary(Anniversary)
  | year(Year)
  | month(YearMonth)
  | shelf(Shelf)
  | story(Shelf, Size)

// A line of a page, which leads to another page and has these stories below it.
pub data Row { opens: Page, stories: List<Size> }

pub fn Archive.new(take articles: List<Article>) -> Archive {
  // Every article becomes one story.
  claim is_permutation(result.stories.map(story => story.article), old articles)

  articles.sort_by(article => article.published)
  var words = WordIndex.new()
  for article in articles { words.add(article.text, article.broken_words()) }
  stories = parallel.map(articles, article => Story.new(article))
  prove stories.map(story => story.article) == articles
  Archive { stories, words }
}

// Lists a page, with only the stories that have all the words in `query`.
pub fn Archive.rows(self, page: Page, query: Str = "") -> List<Row> {
  // Each row has just the matching stories that are filed somewhere below it.
  claim every below: Page {
    every id: Size {
      lists(result, below, id)
        == (id < @stories.size
          and @words.search(query)[id]
          and belongs(@stories[id], id, page, below))
    }
  }

  matches = @words.search(query)
  match page {
    :story(_, _) => []
    :shelf(shelf) =>
      @stories_on(shelf, matches).map(id => Row { opens: :story(shelf, id), stories: [id] })
    else => @group(page, matches)
  }
}

// With no words typed, the editor can descend from the years to a story under each of its dates.
pub proof fn story_can_be_reached(archive: Archive, id: Size, shelf: Shelf) {
  require id < archive.stories.size and archive.stories[id].is_on(shelf)

  claim every step in steps_to(shelf, id) {
    if archive.rows(step.0) returns rows { lists(rows, step.1, id) }
  }
}

// The row that leads to an anniversary. It's there even if it has no stories.
pub fn Archive.anniversary_row(self, week: Anniversary, query: Str) -> Row {
  var stories = @rows(:anniversary(week), query).flat_map(row => row.stories).sorted()
  stories.dedup()
  Row { opens: :anniversary(week), stories }
}

fn Archive.stories_on(self, shelf: Shelf, matches: [Bool]) -> List<Size> {
  require matches.size == @stories.size

  // A day has every story that any phrase can put on it, and no other.
  claim every id: Size {
    result.has(id) == (id < @stories.size and matches[id] and @stories[id].is_on(shelf))
  }

  var found = List<Size>()
  for id, story in @stories {
    if matches[id] and story.shelves().has(shelf) { found.push(id) }
  }

  found
}

fn Archive.group(self, page: Page, matches: [Bool]) -> List<Row> {
  require matches.size == @stories.size

  claim every below: Page {
    every id: Size {
      lists(result, below, id)
        == (id < @stories.size and matches[id] and is_below(@stories[id], page, below))
    }
  }

  var groups: Groups = Map()
  for id, story in @stories {
    invariant every below: Page {
      every earlier: Size {
        is_grouped(groups, below, earlier)
          == (earlier < id and matches[earlier] and is_below(@stories[earlier], page, below))
      }
    }

    if matches[id] { add_story(edit groups, page, story, id) }
  }

  rows_of(groups)
}

// The stories below each row of a page.
type Groups = Map<Page, List<Size>>

fn add_story(edit groups: Groups, page: Page, story: Story, id: Size) {
  claim every below: Page {
    every other: Size {
      is_grouped(groups, below, other)
        == (is_grouped(old groups, below, other) or (other == id and is_below(story, page, below)))
    }
  }

  shelves = story.shelves()
  for done, shelf in shelves {
    invariant every below: Page {
      every other: Size {
        is_grouped(groups, below, other)
          == (is_grouped(old groups, below, other)
            or (other == id
              and any earlier in shelves[..done] { is_on_the_way(page, below, earlier) }))
      }
    }

    // A week can have its two ends in different months, or years, and is listed in both.
    (first, last) = pages_toward(page, shelf)
    if first is some(below) { add_to_group(edit groups, below, id) }
    if last is some(below) { add_to_group(edit groups, below, id) }
  }
}

fn add_to_group(edit groups: Groups, opens: Page, id: Size) {
  claim every below: Page {
    every other: Size {
      is_grouped(groups, below, other)
        == (is_grouped(old groups, below, other) or (below == opens and other == id))
    }
  }

  edit ids = groups.get_or_insert(opens, [])
  if ids.last() != id { ids.push(id) }
}

fn rows_of(groups: Groups) -> List<Row> {
  claim every below: Page {
    every id: Size { lists(result, below, id) == is_grouped(groups, below, id) }
  }

  groups.map((opens, stories) => Row { opens, stories }).sorted_by(row => place_in_list(row.opens))
}

fn pages_toward(page: Page, shelf: Shelf) -> (Page?, Page?) {
  claim every below: Page {
    (result.0 == below or result.1 == below) == is_on_the_way(page, below, shelf)
  }

  [first, last] = ends(shelf)
  (page_toward(page, shelf, first), page_toward(page, shelf, last))
}

fn ends(shelf: Shelf) -> [Date; 2] {
  match shelf {
    :dated(when) => [when.first_day(), when.last_day()]
    :undated(month) => [month.first_day(), month.last_day()]
  }
}

// Returns the page just below `page` on the way to a shelf that covers `date`.
fn page_toward(page: Page, shelf: Shelf, date: Date) -> Page? {
  is_whole_year = shelf is :dated(:year(_))
  match page {
    :years => :year(date.year)
    :anniversary(week) if shelf is :dated(when) and week.includes(when) => :shelf(shelf)
    :year(year) if year == date.year => if is_whole_year {
      :shelf(shelf)
    } else {
      :month(date.year_month())
    }
    :month(month) if month == date.year_month() and not is_whole_year => :shelf(shelf)
    else => none
  }
}

// Exact days come first, and then ever vaguer shelves.
pub fn place_in_list(page: Page) -> (Int, Int) {
  match page {
    :year(year) => (0, year)
    :month(month) => (0, month.month)
    :shelf(:dated(:day(date))) => (0, date.day_number())
    :shelf(:dated(:week(monday))) => (1, monday.day_number())
    :shelf(:dated(:month(month))) => (2, month.first_day().day_number())
    :shelf(:dated(:year(year))) => (3, year)
    :shelf(:undated(month)) => (4, month.first_day().day_number())
    :years | :anniversary(_) | :story(_, _) => panic("only pages of dates are sorted")
  }
}

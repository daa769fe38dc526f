// What the editor has decided about her articles.
import bytes { Bytes }
import time { Date }
import ./articles { Article }
import ./story { Story }
import ./tokens
import ./when { When }

part older_desks

// The days of a run share their words, so `nth` tells them apart.
pub data PhraseId { start: Size, nth: Size }

// Her marks on one article.
pub data Marks { kept: Set<When> = Set(), settled: Map<PhraseId, When> = Map() }

pub const no_marks = Marks {}

pub fn Marks.toggle_kept(edit self, when: When) {
  claim every date: When { @kept.has(date) == ((old @kept).has(date) != (date == when)) }
  claim identical(@settled, old @settled)

  if @kept.has(when) { @kept.swap_remove(when) } else { @kept.add(when) }
}

// Gives the date that each of the story's mentions is settled on, if any. A later version may read
// a phrase differently, so a date counts only while the phrase can mean it.
pub fn Marks.settlements(self, story: Story) -> List<When?> {
  claim result.size == story.mentions.size
  claim every at in 0..story.mentions.size { result[at] == @settled_on(story, at) }

  if @settled.is_empty() { return List.filled(story.mentions.size, none) }
  ids = phrase_ids(story)
  List.filled_by(story.mentions.size, at => {
    when = try @settled.get(ids[at])
    if story.mentions[at].dating.readings.has(when) { when } else { none }
  })
}

pub spec fn Marks.settled_on(self, story: Story, at: Int) -> When? {
  mention = try story.mentions.get(at)
  when = try @settled.get(id_of(story, at))
  if mention.dating.readings.has(when) { when } else { none }
}

// Settles the mentions at these positions on a date, or with none, leaves them unsettled.
pub fn Marks.settle(edit self, story: Story, positions: [Size], on: When?) {
  require every at in positions { at < story.mentions.size }

  // No other phrase is touched, though it may share their words.
  claim every at in 0..story.mentions.size {
    @settled.get(id_of(story, at))
      == if positions.has(at) { on } else { (old @settled).get(id_of(story, at)) }
  }

  claim identical(@kept, old @kept)

  ids = phrase_ids(story)
  for at in positions {
    if on is some(when) { @settled[ids[at]] = when } else { @settled.swap_remove(ids[at]) }
  }
}

// The marks whose date the story doesn't have.
pub fn Marks.unused_by(self, story: Story) -> Marks {
  var unused = @following(story)
  shelves = story.shelves()
  unused.kept.retain(when => not shelves.has(:dated(when)))
  ids = phrase_ids(story)
  for at, settled in unused.settlements(story) {
    if settled is not none { unused.settled.swap_remove(ids[at]) }
  }

  unused
}

spec fn id_of(story: Story, at: Int) -> PhraseId {
  mention = story.mentions.get(at) else return PhraseId { start: 0, nth: 0 }
  PhraseId {
    start: mention.start,
    nth: story.mentions[..at].count(other => other.start == mention.start),
  }
}

fn phrase_ids(story: Story) -> List<PhraseId> {
  claim result.size == story.mentions.size and every at, id in result { id == id_of(story, at) }
  claim every later in 0..result.size {
    every earlier in 0..later { result[earlier] != result[later] }
  }

  var ids = List<PhraseId>(), counts = Map<Size, Size>()
  for done, mention in story.mentions {
    invariant every id in ids { id.nth < (counts.get(id.start) else 0) }
    invariant every start: Size {
      (counts.get(start) else 0) == story.mentions[..done].count(other => other.start == start)
    }

    nth = counts.get(mention.start) else 0
    ids.push(PhraseId { start: mention.start, nth })
    counts[mention.start] = nth + 1
  }

  ids
}

// An article is known by its publication day and its whole text, so its marks follow it to any file
// or line, and can't be taken for another's.
pub type MarkBook { pub readonly by_day: Map<Date, Map<Text, Marks>> = Map() }

pub MarkBook is Bytes { is_saved = true }

pub fn MarkBook.new() -> MarkBook { MarkBook {} }

// An earlier version may have saved these for phrases that it read differently.
pub fn MarkBook.as_saved(self, article: Article) -> read Marks {
  texts = @by_day.get(article.published) else return no_marks
  texts.get(article.text) else no_marks
}

// The marks on a story's article, with each settlement on its phrase as that's now read.
pub fn MarkBook.up_to_date(self, story: Story) -> Marks {
  @as_saved(story.article).following(story)
}

pub fn MarkBook.put(edit self, article: Article, marks: Marks) {
  // The marks land on just the articles with this day and text, and no other's are lost.
  claim every other: Article {
    @as_saved(other)
      == if other.published == article.published and other.text == article.text {
        marks
      } else {
        (old self).as_saved(other)
      }
  }

  edit texts = @by_day.get_or_insert(article.published, Map())
  if marks == no_marks { texts.swap_remove(article.text) } else { texts[article.text] = marks }
  if texts.is_empty() { @by_day.swap_remove(article.published) }
}

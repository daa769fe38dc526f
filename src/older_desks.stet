// Keeps the settlements of a desk that an earlier version saved, which read some phrases
// differently.
part of marks

// An earlier version may have begun a phrase at another word, as when "Friday p.m., July 4" was
// two. A settlement whose phrase is gone moves to the one that now has its words, if that has its
// date.
fn Marks.following(self, story: Story) -> Marks {
  // Nothing that's kept is touched, and no settlement that's in force.
  claim identical(result.kept, @kept)
  claim every at in 0..story.mentions.size {
    if @settled_on(story, at) is some(when) { result.settled_on(story, at) == when }
  }

  var marks = copy self
  if @settled.is_empty() { return marks }
  ids = phrase_ids(story)
  current = Set.of(ids)
  for id, when in @settled {
    if current.has(id) { continue }
    heir = mention_at(story, id.start, when) else continue
    own = marks.settled.get(ids[heir])
    if own is some(other) and other != when {
      // One that's in force stays. One that isn't changes places, so that it's still counted.
      if story.mentions[heir].dating.readings.has(other) { continue }
      marks.settled[id] = other
    } else {
      marks.settled.swap_remove(id)
    }

    marks.settled[ids[heir]] = when
  }

  marks
}

// Finds the last mention that has this date, and whose words have this place in the text. If that
// place is in a broken word, as "last" is in "bal-/last Tuesday", they may begin just after it.
fn mention_at(story: Story, place: Size, when: When) -> Size? {
  if last_around(story, place, when) is some(at) { return at }
  gap = try story.article.breaks.get(story.article.breaks.partition_point(gap => gap.end < place))
  if gap.end == place {
    last_around(story, tokens.word_end(story.article.text, place) + 1, when)
  } else {
    none
  }
}

fn last_around(story: Story, place: Size, when: When) -> Size? {
  begun = story.mentions[..story.mentions.partition_point(mention => mention.start <= place)]
  start = (try begun.last()).start
  first = begun.partition_point(mention => mention.start < start)
  first + try begun[first..].find_last_where(
    mention => place < mention.end and mention.dating.readings.has(when)
  )
}

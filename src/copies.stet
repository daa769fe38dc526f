// The stories that have the same publication day and text. They share their marks, but may have
// different dates, if their lines break differently.
part of archive

// They're found one at a time, since a caller may only need the first of a great many.
pub type Copies { archive: read Archive, published: Date, text: Str, from: Size }

// Gives the position of each story that has just this day and text, in order.
pub fn Archive.copies(self, published: Date, text: Str) -> Copies {
  claim every id: Size {
    result.remaining().has(id) == (id < @stories.size and is_copy(@stories[id], published, text))
  }

  Copies { archive: self, published, text, from: 0 }
}

pub Copies is Iterator {
  fn next(edit self) -> Size? {
    claim if result is some(id) {
      (old self).remaining() == [id] + @remaining()
    } else {
      (old self).remaining().is_empty()
    }

    found = @archive.find(@published, @text, @from)
    proof no_copy_between(
      @archive.stories,
      @published,
      @text,
      @from,
      found else @archive.stories.size,
    )
    id = try found
    @from = id + 1
    id
  }
}

pub spec fn Copies.remaining(self) -> [Int] {
  copies_from(@archive.stories, @published, @text, @from)
}

spec fn is_copy(story: Story, published: Date, text: Str) -> Bool {
  story.article.published == published and story.article.text == text
}

spec fn is_rising(ids: [Int]) -> Bool {
  every later in 0..ids.size {
    every earlier in 0..later { ids[earlier] < ids[later] }
  }
}

spec fn copies_from(stories: [Story], published: Date, text: Str, from: Int) -> [Int] {
  require from >= 0

  claim every id: Int {
    result.has(id) == (from <= id < stories.size and is_copy(stories[id], published, text))
  }

  claim is_rising(result)
  decreases max(stories.size - from, 0)

  story = stories.get(from) else return []
  later = copies_from(stories, published, text, from + 1)
  if is_copy(story, published, text) { [from] + later } else { later }
}

proof fn no_copy_between(stories: [Story], published: Date, text: Str, from: Size, to: Size) {
  require to <= stories.size and every id in from..to { not is_copy(stories[id], published, text) }

  claim if from <= to {
    copies_from(stories, published, text, from) == copies_from(stories, published, text, to)
  }

  decreases max(to - from, 0)

  if from < to { no_copy_between(stories, published, text, from + 1, to) }
}

// Finds the first story, from `from` on, that has just this publication day and text.
fn Archive.find(self, published: Date, text: Str, from: Size) -> Size? {
  claim every id, story in @stories {
    if id >= from and story.article.published == published and story.article.text == text {
      result is some(first) and first <= id
    }
  }

  claim if result is some(id) {
    from <= id < @stories.size
      and @stories[id].article.published == published
      and @stories[id].article.text == text
  }

  first = @stories.partition_point(story => story.article.published < published)
  prove every id in 0..first { @stories[id].article.published < published }
  for id in max(first, from)..@stories.size {
    invariant every earlier in from..min(id, @stories.size) {
      @stories[earlier].article.published != published or @stories[earlier].article.text != text
    }

    article = @stories[id].article
    if article.published != published { break }
    if article.text == text { return id }
  }

  none
}

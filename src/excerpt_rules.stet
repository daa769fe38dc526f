// What it means for a story to be highlighted rightly. These are only for the claims.
part of excerpts

// Whether the pieces are just this part of the story's text, with its broken words whole, and each
// byte is highlighted if, and only if, it comes from a phrase that gives this shelf's date.
spec fn shows(cut: [Piece], story: Story, shelf: Shelf, from: Int, to: Int) -> Bool {
  0 <= from <= to <= story.article.text.size
    and text_of(cut) == story.article.shown(from, to)
    and highlights(cut) == due_highlights(story, shelf, from, to)
}

spec fn due_highlights(story: Story, shelf: Shelf, from: Int, to: Int) -> [Bool] {
  decreases max(to - from, 0)

  if to <= from { return [] }
  due_highlights(story, shelf, from, to - 1)
    + story.article.shown_for(to - 1).map(_ => is_in_phrase(story, shelf, to - 1))
}

// What's shown grows by a run of bytes that are all in a phrase, or all outside one.
proof fn add_run(story: Story, shelf: Shelf, from: Int, start: Int, end: Int, is_phrase: Bool) {
  require from <= start <= end
  require every at in start..end { is_in_phrase(story, shelf, at) == is_phrase }

  claim story.article.shown(from, end)
    == story.article.shown(from, start) + story.article.shown(start, end)
  claim due_highlights(story, shelf, from, end)
    == due_highlights(story, shelf, from, start)
      + story.article.shown(start, end).map(_ => is_phrase)
  decreases end - start

  if start < end { add_run(story, shelf, from, start, end - 1, is_phrase) }
}

spec fn shows_part(cut: [Piece], story: Story, shelf: Shelf) -> Bool {
  any from: Size {
    any to: Size { shows(cut, story, shelf, from, to) }
  }
}

spec fn is_in_phrase(story: Story, shelf: Shelf, at: Int) -> Bool {
  any mention in story.mentions {
    mention.start <= at < mention.end
      and shelf is :dated(when)
      and mention.dating.readings.has(when)
  }
}

spec fn is_in(places: [(Size, Size)], at: Int) -> Bool {
  any place in places { place.0 <= at < place.1 }
}

spec fn text_of(cut: [Piece]) -> [u8] { cut.flat_map(piece => piece.text.bytes) }

// Says for each byte whether it's highlighted.
spec fn highlights(cut: [Piece]) -> [Bool] {
  cut.flat_map(piece => piece.text.bytes.map(_ => piece.is_phrase))
}

// What it means for a story to be highlighted rightly. These are only for the claims.
part of excerpts

// Whether the pieces are just this part of the story's text, and each byte is highlighted if, and
// only if, it's in a phrase that gives this shelf's date.
spec fn shows(cut: [Piece], story: Story, shelf: Shelf, from: Int, to: Int) -> Bool {
  0 <= from <= to <= story.article.text.size
    and text_of(cut) == story.article.text.bytes[from..to]
    and highlights(cut).size == to - from
    and every at in from..to { highlights(cut)[at - from] == is_in_phrase(story, shelf, at) }
}

spec fn shows_part(cut: [Piece], story: Story, shelf: Shelf) -> Bool {
  any from: Size {
    any to: Size { shows(cut, story, shelf, from, to) }
  }
}

spec fn is_in_phrase(story: Story, shelf: Shelf, at: Int) -> Bool {
  any mention in story.mentions {
    mention.start <= at < mention.end
      and shelf is :dated(when)
      and mention.dating.readings.has(when)
  }
}

spec fn is_in(places: [(Size, Size)], at: Int) -> Bool {
  any place in places { place.0 <= at < place.1 }
}

spec fn text_of(cut: [Piece]) -> [u8] { cut.flat_map(piece => piece.text.bytes) }

// Says for each byte whether it's highlighted.
spec fn highlights(cut: [Piece]) -> [Bool] {
  cut.flat_map(piece => piece.text.bytes.map(_ => piece.is_phrase))
}

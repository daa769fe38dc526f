// Cuts a story's text into pieces, so that the phrases for one shelf can be highlighted.
import ./articles { Article }
import ./story { Shelf, Story }

part excerpt_rules

// About how many bytes an excerpt has on each side of its phrase.
const context = 70

pub data Piece { text: Text, is_phrase: Bool = false }

pub fn headline(story: Story, shelf: Shelf) -> List<Piece> {
  claim shows(result, story, shelf, 0, story.article.headline().size)

  pieces(story, shelf, 0, story.article.headline().size)
}

// All the paragraphs below the headline.
pub fn body(story: Story, shelf: Shelf) -> List<List<Piece>> {
  claim every paragraph in result { shows_part(paragraph, story, shelf) }

  var paragraphs = List<List<Piece>>(), start = 0
  for paragraph in story.article.text.split('\n') {
    if start > 0 {
      paragraphs.push(pieces(story, shelf, start, start + paragraph.size))
    }

    start += paragraph.size + 1
  }

  paragraphs
}

// The words around the phrase that put the story on this shelf. If that isn't below the headline,
// it's the story's opening words.
pub fn excerpt(story: Story, shelf: Shelf) -> List<Piece> {
  // Apart from the ellipses, it's a part of the story, highlighted as that is.
  claim if excerpt_place(story, shelf) is some((from, to)) {
    any skipped in 0..2 {
      any kept in skipped..result.size + 1 {
        shows(result[skipped..kept], story, shelf, from, to)
          and every piece in result[..skipped] + result[kept..] { not piece.is_phrase }
      }
    }
  }

  (from, to) = excerpt_place(story, shelf) else return []
  text = story.article.text
  before: List<Piece> = if text[from - 1] != '\n' { [Piece { text: "… " }] } else { [] }
  after: List<Piece> = if to < text.size and text[to] != '\n' { [Piece { text: " …" }] } else { [] }
  shown = pieces(story, shelf, from, to)
  prove (before + shown + after)[before.size..before.size + shown.size] == shown
  before + shown + after
}

fn excerpt_place(story: Story, shelf: Shelf) -> (Size, Size)? {
  // It has the whole phrase, unless that's in the headline.
  claim if story.evidence(shelf) is some(mention)
      and story.article.headline().size < mention.start <= story.article.text.size {
    result is some((from, to)) and from <= mention.start and mention.end <= to
  }

  text = story.article.text
  opening = story.article.headline().size + 1
  if opening > text.size { return none }

  var start = opening, end = opening, reach = 2 * context
  if story.evidence(shelf) is some(mention) and mention.start >= opening {
    (start, end, reach) = (mention.start, mention.end, context)
  }

  (widen_left(story.article, start), widen_right(story.article, end, reach))
}

// These two stop at the paragraph's edge, and never inside a word.
fn widen_left(article: Article, start: Size) -> Size {
  var from = start
  while article.text[from - 1] != '\n' {
    if start - from >= context and article.is_word_edge(from - 1) { break }
    from -= 1
  }

  from
}

fn widen_right(article: Article, end: Size, reach: Size) -> Size {
  var to = end
  while to < article.text.size and article.text[to] != '\n' {
    if to - end >= reach and article.is_word_edge(to) { break }
    to += 1
  }

  to
}

fn pieces(story: Story, shelf: Shelf, from: Size, to: Size) -> List<Piece> {
  require from <= to <= story.article.text.size

  claim shows(result, story, shelf, from, to)

  article = story.article
  var cut = List<Piece>(), done = from
  places = phrase_places(story, shelf, from, to)
  for count, (start, end) in places {
    invariant from <= done <= to and text_of(cut) == article.shown(from, done)
    invariant highlights(cut) == due_highlights(story, shelf, from, done)
    invariant every at in done..to { is_in(places, at) == is_in(places[count..], at) }

    if end <= done { continue }
    begin = max(start, done)
    proof add_run(story, shelf, from, done, begin, false)
    proof add_run(story, shelf, from, begin, end, true)
    add_piece(edit cut, article.whole(done, begin), is_phrase: false)
    add_piece(edit cut, article.whole(begin, end), is_phrase: true)
    done = end
  }

  proof add_run(story, shelf, from, done, to, false)
  add_piece(edit cut, article.whole(done, to), is_phrase: false)
  cut
}

fn add_piece(edit cut: List<Piece>, text: Str, is_phrase: Bool) {
  claim text_of(cut) == text_of(old cut) + text.bytes
  claim highlights(cut) == highlights(old cut) + text.bytes.map(_ => is_phrase)

  cut.push(Piece { text, is_phrase })
}

// Returns the start and end of each phrase for this shelf, in order, cut down to `from..to`.
fn phrase_places(story: Story, shelf: Shelf, from: Size, to: Size) -> List<(Size, Size)> {
  claim every place in result { from <= place.0 < place.1 <= to }
  claim every later in 0..result.size {
    every earlier in 0..later { result[earlier].0 <= result[later].0 }
  }

  claim every at in from..to { is_in(result, at) == is_in_phrase(story, shelf, at) }

  var places = List<(Size, Size)>()
  for mention in story.mentions {
    (start, end) = (max(mention.start, from), min(mention.end, to))
    if start < end and shelf.is_meant_by(mention) { places.push((start, end)) }
  }

  places.sort_by(place => place.0)
  places
}

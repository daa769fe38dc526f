// Cuts a story's text into pieces, so that the phrases for one shelf can be highlighted.
import ./story { Shelf, Story }

// About how many bytes an excerpt has on each side of its phrase.
const context = 70

pub data Piece { text: Text, is_phrase: Bool = false }

pub fn headline(story: Story, shelf: Shelf) -> List<Piece> {
  pieces(story, shelf, 0, story.article.headline().size)
}

// All the paragraphs below the headline.
pub fn body(story: Story, shelf: Shelf) -> List<List<Piece>> {
  var paragraphs = List<List<Piece>>(), start = 0
  for paragraph in story.article.text.split('\n') {
    if start > 0 {
      paragraphs.push(pieces(story, shelf, start, start + paragraph.size))
    }

    start += paragraph.size + 1
  }

  paragraphs
}

// The words around the phrase that put the story on this shelf. If that isn't below the headline,
// it's the story's opening words.
pub fn excerpt(story: Story, shelf: Shelf) -> List<Piece> {
  text = story.article.text
  opening = story.article.headline().size + 1
  if opening > text.size { return [] }

  var start = opening, end = opening, reach = 2 * context
  if story.evidence(shelf) is some(mention) and mention.start >= opening {
    (start, end, reach) = (mention.start, mention.end, context)
  }

  from = widen_left(text, start)
  to = widen_right(text, end, reach)
  var shown = pieces(story, shelf, from, to)
  if text[from - 1] != '\n' { shown.insert(0, Piece { text: "… " }) }
  if to < text.size and text[to] != '\n' { shown.push(Piece { text: " …" }) }
  shown
}

// These two stop at the paragraph's edge, and never inside a word.
fn widen_left(text: Str, start: Size) -> Size {
  var from = start
  while text[from - 1] != '\n' and (start - from < context or text[from - 1] != ' ') { from -= 1 }
  from
}

fn widen_right(text: Str, end: Size, reach: Size) -> Size {
  var to = end
  while to < text.size and text[to] != '\n' and (to - end < reach or text[to] != ' ') { to += 1 }
  to
}

fn pieces(story: Story, shelf: Shelf, from: Size, to: Size) -> List<Piece> {
  text = story.article.text
  var cut = List<Piece>(), done = from
  for mention in story.mentions {
    (start, end) = (max(mention.start, done), min(mention.end, to))
    if start >= end or not mention.points_to(shelf) { continue }
    cut.push(Piece { text: text[done..start] })
    cut.push(Piece { text: text[start..end], is_phrase: true })
    done = end
  }

  cut.push(Piece { text: text[done..to] })
  cut
}

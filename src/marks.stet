// What the editor has decided about her articles.
import bytes { Bytes }
import time { Date }
import ./articles { Article }
import ./when { When }

// Her marks on one article.
pub data Marks { kept: Set<When> = Set() }

pub const no_marks = Marks {}

pub fn Marks.toggle_kept(edit self, when: When) {
  if @kept.has(when) { @kept.swap_remove(when) } else { @kept.add(when) }
}

// An article is known by its publication day and its whole text, so its marks follow it to any file
// or line, and can't be taken for another's.
pub type MarkBook { pub readonly by_day: Map<Date, Map<Text, Marks>> = Map() }

pub MarkBook is Bytes { is_saved = true }

pub fn MarkBook.new() -> MarkBook { MarkBook {} }

pub fn MarkBook.on(self, article: Article) -> read Marks {
  texts = @by_day.get(article.published) else return no_marks
  texts.get(article.text) else no_marks
}

pub fn MarkBook.put(edit self, article: Article, marks: Marks) {
  edit texts = @by_day.get_or_insert(article.published, Map())
  if marks == no_marks { texts.swap_remove(article.text) } else { texts[article.text] = marks }
  if texts.is_empty() { @by_day.swap_remove(article.published) }
}

// Where the editor is in the archive. This module knows nothing about the screen.
import ./articles { Article }

pub type App { pub readonly articles: Frozen<List<Article>>, pub selected: Size = 0 }

pub fn App.new(take articles: List<Article>) -> App { App { articles: Frozen.of(articles) } }

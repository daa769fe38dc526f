// A small archive for the tests to share.
import ./articles
import ./archive { Archive }

pub fn archive_of(contents: Str) -> Archive {
  Archive.new(articles.parse("paper.txt", contents).articles)
}

// 1927-01-06 and 1927-01-13 were Thursdays.
pub const paper = """
  Published: 1927-01-13
  Dance a success
  Two hundred came last Saturday to the Grange hall.

  Published: 1927-01-06
  Dance planned
  The Grange will give a dance next Saturday. Tickets go on sale tomorrow.

  Published: 1927-01-06
  Mill fire
  The mill burned last Friday. By last Friday night nothing was left.

  Published: 1927-01-13
  Seed catalogues
  They are free for the asking.
  """

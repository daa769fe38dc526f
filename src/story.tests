// The tests of where each kind of phrase is filed are in filing/.
import time { Date }
import ./samples { story_of }

// Random text hardly ever has a date in it, so this draws from the words of these rules.
const scraps = """
  . Next week|. Last month|. In 1902|. About ten years ago|. In July|. That year|the following year
  Friday|Sunday|Monday to Friday|the 3rd|31st|the twenty-first|Jan. 4|Feb. 29|Dec. 30|4|on|to|and|or
  ,|-|—|of|that month|at 8|p.m.|evening|will be|duly|opened|moved from|grades|a year ago|week|(
  two days after
  """

test "any run of such words gives mentions that are in order, as saved marks need" (
  picks: List<u8>,
  published: Date,
) {
  words = scraps.lines().flat_map(line => line.split('|').list())
  story = story_of(picks.map(pick => words[pick % words.size]).join(" "), published)
  expect story.mentions.map(mention => mention.start).is_sorted()
  expect story.mentions.all(mention => mention.start < mention.end <= story.article.text.size)
}

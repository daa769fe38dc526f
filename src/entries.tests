import time
import ./marks { PhraseId }
import ./samples { january, story_of }

// Presses `s` under each of these days of January, and then gives how the story stands on each day.
fn after_settling(body: Str, days: [time.Day]) -> Text {
  story = story_of(body)
  var marks = Marks {}
  for day in days {
    marks = toggle_settled(story, marks, january(day)) else marks
  }

  var words = List<Text>()
  for day in 1..=31 {
    shelf = Shelf.dated(january(day))
    if not story.shelves().has(shelf) { continue }
    words.push(match standing(story, marks, shelf) {
      :certain => "{day}"
      :uncertain(_) => "{day}?"
      :settled => "{day}!"
      :ruled_out(dates) => "{day}>{dates.map(date => "{date.first_day().day}").join(",")}"
    })
  }

  words.join(" ")
}

test "settling rules out a phrase's other readings, and can be moved and undone" {
  fire = "It burned yesterday, and opens next Saturday."
  expect after_settling(fire, []) == "5 8? 15?"
  expect after_settling(fire, [15]) == "5 8>15 15!"
  expect after_settling(fire, [15, 8]) == "5 8! 15>8"
  expect after_settling(fire, [15, 8, 8]) == "5 8? 15?"
  expect toggle_settled(story_of(fire), Marks {}, january(5)) is none
}

test "each day of a run is settled by itself" {
  expect after_settling("The fair runs next Friday to Sunday.", [7]) == "7! 8? 9? 14>7 15? 16?"
  expect after_settling("The fair runs next Friday to Sunday.", [7, 15])
    == "7! 8>15 9? 14>7 15! 16?"

  // The 14th may be its first day or its last.
  expect after_settling("It runs next Friday to Friday.", [14]).starts_with("7>14 8? ")
  expect after_settling("It runs next Friday to Friday.", [14]).ends_with(" 20? 21>14")
  expect after_settling("It runs next Friday to Friday.", [7]).contains(" 14? ")
}

test "an entry goes by the phrases that aren't settled elsewhere" {
  band = "The mill will open next Saturday.\nThe band comes Jan. 15."
  expect after_settling(band, [8]) == "8! 15"
  expect after_settling(band, [8, 15]) == "8! 15"
  expect after_settling(band, [15]) == "8>15 15!"

  both = "It opens next Saturday.\nThe band is on Saturday."
  expect after_settling(both, []) == "1? 8? 15?"
  expect after_settling(both, [15]) == "1? 8? 15!"
  expect after_settling(both, [15, 8]) == "1>8 8! 15!"
  expect after_settling(both, [15, 1]) == "1! 8>1,15 15!"
  expect after_settling(both, [15, 1, 8]) == "1>8 8! 15>8"
}

test "a settlement on a date that the phrase no longer has counts for nothing, and is kept" {
  story = story_of("Next Saturday it opens. It shuts Monday or Tuesday of next week.")
  stale = Marks { settled: Map.of_pairs([(PhraseId { start: 5, nth: 0 }, january(22))]) }
  expect story.mentions[0].start == 5
    and standing(story, stale, :dated(january(8))) is :uncertain(_)
  expect toggle_settled(story, stale, january(10))?.settled.values() == [january(22), january(10)]
}

table Wording | text: Str {
  certain     | "It is Jan. 8."
  next        | "It is next Saturday."
  bare        | "It is on Saturday."
  run         | "It runs next Friday to Friday."
  rough       | "It is about Jan. 15."
  weekend     | "It is this weekend."
  month       | "He was born in March."
  year        | "It was about ten years ago."
}

test "any presses of s agree with a plain list of settlements" (
  wordings: List<Wording>,
  presses: List<u8>,
) {
  story = story_of((wordings.first_items(3) + [:next]).map(wording => wording.text).join("\n"))
  datings = story.mentions.map(mention => mention.dating)
  dates = Set.of(datings.flat_map(dating => copy dating.readings)).keys()
  var marks = Marks {}, model: List<When?> = datings.map(_ => none)
  for press in presses.first_items(12) {
    when = dates[press % dates.size]
    was_settled = model.has(when)
    was_ruled_out = standing(story, marks, :dated(when)) is :ruled_out(_)
    for at, dating in datings {
      if was_settled {
        if model[at] == when { model[at] = none }
      } else if dating.readings.has(when) and dating.is_uncertain() {
        if model[at] is none or was_ruled_out { model[at] = when }
      }
    }

    marks = toggle_settled(story, marks, when) else marks
    expect marks.settlements(story) == model
    for date in dates {
      own = List.filled_by(datings.size, at => at).filter(at => datings[at].readings.has(date))
      open = own.filter(at => model[at] is none)
      found = standing(story, marks, :dated(date))
      if model.has(date) {
        expect found is :settled
      } else if open.is_empty() {
        expect found is :ruled_out(on) and Set.of(on) == Set.of(own.filter_map(at => model[at]))
      } else if open.all(at => datings[at].is_uncertain()) {
        expect found == :uncertain(datings[open[0]])
      } else {
        expect found is :certain
      }
    }
  }
}

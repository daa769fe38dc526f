// The stories on one day, or on a vaguer shelf, and one story in full.
part of view

// It's underlined too, so that it still stands out without color.
const phrase_style = Style { color: :black, background: :yellow, underline: true }

table section_title(timing: Timing) -> Str {
  :advance_notice => "Advance notices"
  :at_the_time    => "Printed at the time"
  :later_report   => "Later reports"
}

fn shelf_list(edit app: App, shelf: Shelf) {
  selected = ui.list(
    "{app.page}",
    app.rows.size,
    app.selected,
    takes_focus: app.mode is :browsing,
    at => {
      // Stories are in order of publication, so each section's stories are together.
      if shelf is :dated(when) {
        timing = when.timing(story_in(app, at).article.published)
        if at == 0 or when.timing(story_in(app, at - 1).article.published) != timing {
          ui.label(section_title(timing), style: heading)
        }
      }

      story = story_in(app, at)
      entry(story, app.marks_on(story), shelf, is_selected: at == app.selected)
    },
  )

  app.select(selected)
}

fn story_in(app: App, row: Size) -> read Story { app.archive.stories[app.rows[row].stories[0]] }

fn entry(story: Story, marks: Marks, shelf: Shelf, is_selected: Bool) {
  // An entry that isn't certain is drawn with its note, and no other has one.
  claim if entries.standing(story, marks, shelf).note(shelf) is some(note) {
    any ui.text(content: drawn) returned _ { drawn == note }
  }

  claim if entries.standing(story, marks, shelf) is :certain { ui.text never called }

  shown = entries.as_listed(story, marks, shelf)
  ui.column(padding: (2, 0), () => {
    date = Run {
      text: "{when.date_title(story.article.published)}  ",
      style: Style { reverse: is_selected },
    }

    headline = runs(excerpts.headline(shown, shelf), Style { bold: true, reverse: is_selected })
    ui.styled_text([date] + headline)
    ui.styled_text(runs(excerpts.excerpt(shown, shelf), Style {}))
    note_line(entries.standing(story, marks, shelf), shelf)
    kept_line(marks, shelf)
    ui.label("")
  })
}

fn note_line(standing: Standing, shelf: Shelf) {
  note = standing.note(shelf) else return
  ui.text(note, style: if standing is :settled { marked } else { doubt })
}

fn kept_line(marks: Marks, shelf: Shelf) {
  if shelf is :dated(when) and marks.kept.has(when) { ui.label("Kept", style: marked) }
}

fn whole_story(story: Story, marks: Marks, shelf: Shelf) {
  article = story.article
  shown = entries.as_listed(story, marks, shelf)

  // Her marks are above the part that scrolls, so that a key's effect is always in sight.
  standing = entries.standing(story, marks, shelf)
  if standing is :settled | :ruled_out(_) { note_line(standing, shelf) }
  kept_line(marks, shelf)
  ui.scroll("{article.file}:{article.line}", () => ui.column(gap: 1, () => {
    ui.column(() => {
      ui.styled_text(runs(excerpts.headline(shown, shelf), Style { bold: true }))
      published = when.When.day(article.published).title()
      ui.text("Published {published} · {article.file}, line {article.line}", style: muted)
    })

    for paragraph in excerpts.body(shown, shelf) { ui.styled_text(runs(paragraph, Style {})) }
    if not story.mentions.is_empty() { ui.column(() => dates_in(story, marks)) }
  }))
}

fn dates_in(story: Story, marks: Marks) {
  ui.label("Dates in this article", style: heading)
  settlements = marks.settlements(story)
  for at, mention in story.mentions {
    words = story.article.whole(mention.start, mention.end)
    ui.styled_text(
      [Run { text: words, style: Style { bold: true } }] + dates_of(mention.dating, settlements[at])
    )
  }
}

fn dates_of(dating: Dating, settled: When?) -> List<Run> {
  if settled is some(when) {
    return [Run { text: " → {when.title()}" }, Run { text: " (settled by you)", style: marked }]
  }

  dates = dating.readings.map(when => when.title())
  [
    Run { text: " → {if dates.is_empty() { "no such date" } else { dates.join(" or ") }}" },
    Run { text: if dating.is_uncertain() { " (uncertain)" } else { "" }, style: doubt },
  ]
}

fn runs(pieces: [excerpts.Piece], plain: Style) -> List<Run> {
  pieces.map(piece => Run {
    text: piece.text,
    style: if piece.is_phrase { phrase_style } else { plain },
  })
}

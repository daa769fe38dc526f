// What the screen shows, and what each key does.
import extra/term_ui as ui
import ./app { App }

pub fn show(edit app: App) {
  app.selected = ui.list("articles", app.articles.size, app.selected, at => {
    article = app.articles[at]
    ui.label("{article.published}  {article.headline()}")
  })

  if ui.is_pressed(:char('q'), help: "quit") { ui.quit() }
  ui.key_help()
}

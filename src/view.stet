// What the screen shows, and what each key does.
import extra/term_ui as ui
import ./log { Entry }

pub fn show(entries: [Entry]) {
  ui.scroll_list("log", entries.size, follows_end: true, at => {
    ui.label("{entries[at].stamp} {entries[at].change}")
  })

  if ui.is_pressed(:char('q'), help: "quit") { ui.quit() }
  ui.key_help()
}

// What the screen shows, and what each key does.
import extra/term_ui as ui
import ./history { History }

pub fn show(seen: History) {
  ui.scroll_list("cycles", seen.cycle_count(), follows_end: true, index => {
    listed = seen.cycle(index)
    ui.label("{index + 1}  {listed.began}  {listed.length()} ms  {listed.progress.name}")
  })

  if ui.is_pressed(:char('q'), help: "quit") { ui.quit() }
  ui.key_help()
}

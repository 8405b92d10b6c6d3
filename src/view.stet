// What the screen shows, and what each key does.
import extra/term_ui as ui
import ./monitor { Monitor }
import ./status_panel
import ./styles

pub fn show(machine: Monitor) {
  status_panel.show(machine)
  ui.spacer()
  if machine.seen.last_unreadable_line is some(line) {
    count = machine.seen.unreadable_count.with_noun("unreadable line", "unreadable lines")
    ui.label("The log has {count}. The last is line {line}.", style: styles.warning)
  }

  if ui.is_pressed(:char('q'), help: "quit") { ui.quit() }
  ui.key_help()
}

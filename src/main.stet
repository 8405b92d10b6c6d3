// awaits LOG
//
// Shows an automatic machine's log of on and off changes.
import cli
import io
import screen_io { ScreenIo }
import terminal
import extra/term_ui as ui
import ./log
import ./view

// Shows a machine's log.
data Options { log: cli.File }

Options is cli.Cli { log as "LOG" }

// How long the program has to finish after a signal such as SIGTERM.
const time_to_stop = 5s

fn run_on_screen(entries: [log.Entry]) -> ui.Ending {
  (ending, received) = terminal.full_screen(time_to_stop, screen => with ScreenIo = screen.io() {
    ui.run_without_undo((edit provider) => with ui.View = edit provider { view.show(entries) })
  })

  // If a signal stopped the program, it exits by that signal once main has returned.
  if received is some(signal) { Signals.exit_with_signal(signal) }
  ending
}

fn main() -> u8 {
  options = cli.read<Options>("awaits") catch e { return cli.report(e) }
  bytes = io.read(options.log.path()) catch e {
    return io.report(1, "awaits: can't read the log: {e}")
  }

  var entries = List<log.Entry>()
  for line in bytes.split('\n') {
    if log.parse_line(line) is :entry(entry) { entries.push(entry) }
  }

  ending = run_on_screen(entries) catch e {
    return io.report(1, "awaits: can't use the terminal: {e}")
  }

  match ending {
    :quit => 0
    :interrupted => 130  // as a shell reports Ctrl-C
  }
}

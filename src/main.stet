// awaits LOG --start CHANGE
//
// Shows an automatic machine's log of on and off changes.
import cli
import io
import screen_io { ScreenIo }
import terminal
import extra/term_ui as ui
import ./history { History }
import ./log { Change }
import ./view

// Shows a machine's log.
data Options {
  log: cli.File,
  start: Change,  // the change that begins each cycle, such as "cycle on"
}

Options is cli.Cli { log as "LOG", start as "--start CHANGE" }

// How long the program has to finish after a signal such as SIGTERM.
const time_to_stop = 5s

fn run_on_screen(seen: History) -> ui.Ending {
  (ending, received) = terminal.full_screen(time_to_stop, screen => with ScreenIo = screen.io() {
    ui.run_without_undo((edit provider) => with ui.View = edit provider { view.show(seen) })
  })

  // If a signal stopped the program, it exits by that signal once main has returned.
  if received is some(signal) { Signals.exit_with_signal(signal) }
  ending
}

fn main() -> u8 {
  options = cli.read<Options>("awaits") catch e { return cli.report(e) }
  bytes = io.read(options.log.path()) catch e {
    return io.report(1, "awaits: can't read the log: {e}")
  }

  var seen = History.new(options.start)
  for index, line in bytes.split('\n').list() { seen.add_line(line, index + 1) }

  ending = run_on_screen(seen) catch e {
    return io.report(1, "awaits: can't use the terminal: {e}")
  }

  match ending {
    :quit => 0
    :interrupted => 130  // as a shell reports Ctrl-C
  }
}

// awaits LOG REFERENCE [--start CHANGE]
//
// Learns the usual order of an automatic machine's switches and, when it stops, names the signal
// that should have come next.
import cli
import io
import screen_io { ScreenIo }
import terminal
import extra/term_ui as ui
import ./app { App }
import ./follower { Follower }
import ./history { History }
import ./log { Change }
import ./monitor { Monitor }
import ./reference { Decision, Reference }
import ./view

// The only thing that's ever written is a decision that the view has just returned.
claim never uses files except [files.read, reference.save_decision]
claim before reference.save_decision(_, _, decision) { last view.show returned some(decision) }

// Follows a machine's LOG, and compares it with the approved cycles that are kept in REFERENCE.
data Options {
  log: cli.File,
  reference: cli.File,
  start: Change?,  // the change that begins each cycle, such as "cycle on", for a new REFERENCE
  log_delay: Duration = 0s,  // how long the logger may take to write a line, such as 2s
}

Options is cli.Cli {
  log as "LOG", reference as "REFERENCE", start as "--start CHANGE"
}

const poll_interval = 100ms

// How long the program has to finish after a signal such as SIGTERM.
const time_to_stop = 5s

type Failure { message: LogLine }

fn open_reference(options: Options) -> Reference {
  saved = reference.load(options.reference.path(), options.start) catch e {
    fail Failure { message: "can't use the reference: {e}" }
  }

  if saved is some(found) { return found }
  start = options.start else fail Failure {
    message: "a new reference needs the change that begins each cycle, as in --start 'cycle on'",
  }

  Reference.new(start)
}

// The monitor learns only from what has been saved.
fn carry_out(decision: Decision, options: Options, edit machine: Monitor, edit state: App) {
  saved = reference.save_decision(options.reference.path(), machine.seen.start, decision) catch e {
    state.notice = "The reference couldn't be saved: {e}"
    return
  }

  machine.relearn(saved.cycles)
  state.report_saved(decision, machine)
}

fn watch(options: Options) -> ui.Ending {
  approved = open_reference(options)
  var seen = History.new(approved.start)
  var source = Follower.open(options.log.path(), edit seen) catch e {
    fail Failure { message: "can't read the log: {e}" }
  }

  var machine = Monitor.new(seen, approved.cycles), state = App {}
  machine.follow(edit source, options.log_delay)

  (ending, received) = terminal.full_screen(time_to_stop, screen => with ScreenIo = screen.io() {
    // `ui.run` would copy the whole history for each event.
    ui.run_without_undo(ui.Options { uses_mouse: false }, (edit provider) => {
      with ui.View = edit provider {
        if ui.every("poll", poll_interval) { machine.follow(edit source, options.log_delay) }
        if view.show(edit state, machine) is some(decision) {
          carry_out(decision, options, edit machine, edit state)
        }
      }
    })
  }) catch e {
    fail Failure { message: "can't use the terminal: {e}" }
  }

  // If a signal stopped the program, it exits by that signal once main has returned.
  if received is some(signal) { Signals.exit_with_signal(signal) }
  ending
}

fn main() -> u8 {
  options = cli.read<Options>("awaits") catch e { return cli.report(e) }
  ending = watch(options) catch failure { return io.report(1, "awaits: {failure.message}") }
  match ending {
    :quit => 0
    :interrupted => 130  // as a shell reports Ctrl-C
  }
}

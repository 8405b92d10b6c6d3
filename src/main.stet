// awaits LOG REFERENCE [--start CHANGE] [--stations FILE] [--ignore PATTERNS]
//
// Learns the usual order of an automatic machine's switches and, when it stops, names the signal
// that should have come next.
import cli
import io
import screen_io { ScreenIo }
import terminal
import extra/term_ui as ui
import ./app { App }
import ./follower { Follower }
import ./history { History }
import ./ignored { Ignored }
import ./log { Change }
import ./monitor { Monitor }
import ./reference { Decision, Reference }
import ./stations { Stations }
import ./view

// The only thing that's ever written is a decision that the view has just returned.
claim never uses files except [files.read, reference.save_decision]
claim before reference.save_decision(_, _, decision) { last view.show returned some(decision) }

// A pipe or a device could keep the monitor waiting forever, so nothing is read or opened until
// it's known not to be one. `io.update` refuses them itself.
claim before io.read(path, _) { last io.stat(path) returned found and cannot_block(found) }
claim before io.open(path) { last io.stat(path) returned found and cannot_block(found) }

spec fn cannot_block(found: io.Stat?) -> Bool {
  found is none or (found is some(stat) and stat.kind is :file | :folder)
}

// The monitor learns from exactly the cycles that were loaded or have just been saved, and reports
// a decision only once that's saved.
claim before Monitor.new(_, cycles, _) {
  last open_reference returned opened and identical(cycles, opened.cycles)
}

claim before Monitor.new(_, _, given) {
  last open_stations returned opened and identical(given, opened)
}

claim before Monitor.new(seen, _, _) {
  last read_ignored returned asked and identical(seen.ignored, asked)
}

claim before Monitor.relearn(_, cycles) {
  last reference.save_decision returned saved and identical(cycles, saved.cycles)
}

claim before App.report_saved(_, decision, _) {
  last reference.save_decision(_, _, decision) returned _
}

// Follows a machine's LOG, and compares it with the approved cycles that are kept in REFERENCE.
data Options {
  log: cli.File,
  reference: cli.File,
  start: Change?,  // the change that begins each cycle, such as "cycle on", for a new REFERENCE
  log_delay: Duration = 0s,  // how long the logger may take to write a line, such as 2s
  stations: cli.File?,  // which signals belong to which station, in lines such as "capper: cap_*"
  ignore: Text?,  // the signals to judge the machine without, such as "lamp*, horn"
}

Options is cli.Cli {
  log as "LOG",
  reference as "REFERENCE",
  start as "--start CHANGE",
  stations as "--stations FILE",
  ignore as "--ignore PATTERNS"
}

const poll_interval = 100ms

// How long the program has to finish after a signal such as SIGTERM.
const time_to_stop = 5s

type Failure { message: LogLine }

fn open_reference(options: Options) -> Reference {
  claim if succeeds {
    last reference.load returned saved and match saved {
      some(found) => identical(result, found)
      none => result.cycles.is_empty()
    }
  }

  saved = reference.load(options.reference.path(), options.start) catch e {
    fail Failure { message: "can't use the reference: {e}" }
  }

  if saved is some(found) { return found }
  start = options.start else fail Failure {
    message: "a new reference needs the change that begins each cycle, as in --start 'cycle on'",
  }

  Reference.new(start)
}

fn open_stations(options: Options, start: Change) -> Stations? {
  claim if succeeds {
    match result {
      some(given) => last stations.load(_, start) returned loaded and identical(given, loaded)
      none => options.stations is none
    }
  }

  file = try options.stations
  stations.load(file.path(), start) catch e {
    fail Failure { message: "can't use the stations: {e}" }
  }
}

fn read_ignored(options: Options, start: Change) -> Ignored {
  claim if succeeds {
    match options.ignore {
      some(text) => last ignored.parse(text, start) returned parsed and identical(result, parsed)
      none => result.patterns.is_empty()
    }
  }

  patterns = options.ignore else return Ignored {}
  ignored.parse(patterns, start) catch e {
    fail Failure { message: "can't ignore {patterns}: {e}" }
  }
}

// The monitor learns only from what has been saved.
fn carry_out(decision: Decision, options: Options, edit machine: Monitor, edit state: App) {
  claim reference.save_decision(_, _, decision) called
  claim before reference.save_decision(_, given, _) {
    identical(given.cycles, old machine.whole_approvals)
  }

  claim every reference.save_decision(_, _, _) returned saved {
    identical(machine.whole_approvals, saved.cycles)
  }

  claim if reference.save_decision failed _ { identical(machine, old machine) }

  known = Reference.new(machine.seen.start, machine.whole_approvals)
  saved = reference.save_decision(options.reference.path(), known, decision) catch e {
    state.notice = "The reference couldn't be saved: {e}"
    return
  }

  machine.relearn(saved.cycles)
  state.report_saved(decision, machine)
}

fn watch(options: Options) -> ui.Ending {
  approved = open_reference(options)
  given = open_stations(options, approved.start)
  var seen = History.new(approved.start, read_ignored(options, approved.start))
  var source = Follower.open(options.log.path(), edit seen) catch e {
    fail Failure { message: "can't read the log: {e}" }
  }

  var machine = Monitor.new(seen, approved.cycles, given), state = App {}
  machine.follow(edit source, options.log_delay)

  (ending, received) = terminal.full_screen(time_to_stop, screen => with ScreenIo = screen.io() {
    // `ui.run` would copy the whole history for each event.
    ui.run_without_undo(ui.Options { uses_mouse: false }, (edit provider) => {
      with ui.View = edit provider {
        if ui.every("poll", poll_interval) { machine.follow(edit source, options.log_delay) }
        if view.show(edit state, machine) is some(decision) {
          carry_out(decision, options, edit machine, edit state)
        }
      }
    })
  }) catch e {
    fail Failure { message: "can't use the terminal: {e}" }
  }

  // If a signal stopped the program, it exits by that signal once main has returned.
  if received is some(signal) { Signals.exit_with_signal(signal) }
  ending
}

fn main() -> u8 {
  options = cli.read<Options>("awaits") catch e { return cli.report(e) }
  ending = watch(options) catch failure { return io.report(1, "awaits: {failure.message}") }
  match ending {
    :quit => 0
    :interrupted => 130  // as a shell reports Ctrl-C
  }
}

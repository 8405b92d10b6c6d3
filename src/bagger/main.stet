// bagger [--live DURATION]
//
// Prints the log of a pretend machine, for trying the monitor without a real one.
import cli
import tasks
import ./machine

// Prints the log of a pretend bagging machine, which runs for three minutes and then jams.
data Options is cli.Cli {
  live: Duration = 0s,  // print this much of its end as it happens, such as 60s
}

fn main() -> u8 {
  options = cli.read<Options>("bagger") catch e { return cli.report(e) }
  events = machine.events()
  end = Duration.from_ms(events.last()?.millis else 0)
  finishes_at = Clock.monotonic() + min(options.live, end)

  for event in events {
    pause = finishes_at - Clock.monotonic() - (end - Duration.from_ms(event.millis))
    if pause > 0s and tasks.sleep(pause) is not :woke { return 1 }
    Console.print(event.line())
  }

  0
}

// Signals that are on throughout every approved cycle, which both the chart and the box show.
import ./keyboard { left }
import ./log
import ./monitor { Monitor }
import ./samples { history_of }
import ./screens { screen }

// What can come next in a log whose machine needs air and oil.
type Supply = air | oil

type Event = start | restart | says(Supply, log.Level)

test "whenever the log says that a supply went off, the chart has it, and so does a stall's box" (
  events: [Event; 7],
  ignores_oil: Bool,
) {
  // For each cycle, `drawn_in` has the supplies that were known to be off, or that changed.
  var lines = "", second = 100, levels = Map<Supply, log.Level>()
  var drawn_in = List<Set<Supply>>(), is_running = false
  for event in events {
    second += if event is :restart { -2 } else { 1 }
    lines.add("{second} go off;")
    match event {
      :start => {
        lines.add("{second} go on;")
        drawn_in.push(Set.of(levels.filter((_, level) => level is :off).keys()))
        is_running = true
      }
      :restart => (levels, is_running) = (Map(), false)
      :says(supply, level) => {
        lines.add("{second} {supply.name} {level.name};")
        if is_running and levels.get(supply) != level { drawn_in[drawn_in.size - 1].add(supply) }
        levels[supply] = level
      }
    }
  }

  approved = samples.cycle_of("0 air on; 0 oil on; 0 go on; 1 go off; 2 go on")
  var machine = Monitor.new(history_of(lines, if ignores_oil { "oil" } else { none }), [approved])
  machine.set_silence(9s)
  for supply in Supply.all {
    is_watched = supply is :air or not ignores_oil
    warning = "│ {supply.name} is off, though it was on throughout every approved cycle. "
    is_warned_of = is_watched and is_running and levels.get(supply) == :off
    expect screen(machine).count(warning) == if is_warned_of { 1 } else { 0 }

    for index, supplies in drawn_in {
      rows = screen(machine, left.repeat(drawn_in.size - 1 - index)).lines()
      expect rows.any(row => row.trim_prefix("○").trim_prefix("●").words().first() == supply.name)
        == (is_watched and supplies.has(supply))
    }
  }
}

// The logs of the machines that scenes watch. Every cycle here starts with `cycle on`.
import /src/samples { Changes, log_of }

// The log of a machine's cycles at 10, 12 and 14 s, and then these lines.
pub fn three_cycles(machine: Changes, lines: Str) -> Text {
  [10_000, 12_000, 14_000].map(began => log_of(began, machine)).join("") + lines
}

// Moves the log's clock far past any deadline, and changes nothing.
pub const heartbeat = "30.000 cycle off\n"

// A cutter's cycle, which takes 2 s.
pub const cutter: [(Int, Str); 8] = [
  (0, "cycle on"),
  (100, "cycle off"),
  (200, "clamp on"),
  (500, "feed on"),
  (800, "feed off"),
  (1000, "cut on"),
  (1200, "cut off"),
  (1500, "clamp off"),
]

// The two halves of its fourth cycle.
pub const to_the_clamp = "16.000 cycle on\n16.100 cycle off\n16.200 clamp on\n"

pub const after_the_clamp =
  "16.500 feed on\n16.800 feed off\n17.000 cut on\n17.200 cut off\n17.500 clamp off\n"

// A bottler's cycle, which takes 2 s. It fills one bottle while it caps another.
pub const bottler: [(Int, Str); 12] = [
  (0, "cycle on"),
  (50, "cycle off"),
  (100, "fill_valve on"),
  (150, "cap_valve on"),
  (400, "fill_done on"),
  (600, "cap_done on"),
  (800, "index on"),
  (900, "fill_valve off"),
  (950, "cap_valve off"),
  (1000, "fill_done off"),
  (1100, "cap_done off"),
  (1500, "index off"),
]

pub const two_stations = "filler: fill_*\ncapper: cap_*\n"

// The bottler's three cycles, a fourth as far as `cap_valve on`, and then these lines.
pub fn bottler_log(lines: Str) -> Text {
  three_cycles(bottler, log_of(16_000, bottler[..4]) + lines)
}

// The rest of that fourth cycle, and the next start. It's as usual, except that it has these
// changes at these times.
pub fn rest_of_fourth(unusual: Changes = []) -> Text {
  usual = bottler[4..].filter(((_, change)) => not unusual.any(((_, other)) => other == change))
  "{log_of(16_000, usual + unusual)}18.000 cycle on\n"
}

// At the top of the log, this makes the air a signal that's always on.
pub const air_is_on = "9.000 air_ok on\n"

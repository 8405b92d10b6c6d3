# What the Machine Awaits

A terminal monitor that follows an automatic machine's log of on and off changes, and learns from the cycles that you approve which changes always precede which, and by how long. When the machine stops, it names the signal that should have come next. It also lists movements that have been gradually slowing.

    ╭ STALLED in cycle 64: 1 signal overdue ───────────────────────────────────────╮
    │ jaws_closed on usually comes 320 ms after jaws_valve on. It has been 3.74 s. │
    ╰──────────────────────────────────────────────────────────────────────────────╯
                   ╷0 s      ╷0.5 s     ╷1 s      ╷1.5 s     ╷2 s       ╷2.5 s
    ○ pusher_out   ···············▂▅━━·············································
    ● jaws_valve   ···············▂▅▅▅▅▅▅▅▅▅▅▅▅▅▅▅▅▅▅▅▅▅▅▅▅━━━━━━━━━━━━━━━━━━━━━━━━
    ○ jaws_closed  ······················▂?▂▂▂▂▂▂▂▂▂▂▂▂▂▂▂▂▂·······················
    ○ heater       ······················▂▂▂▂▂▂▂▂▂▂▂▂▂▂····························
    ▂ normally on  ━ on in this cycle  ▅ both  ? overdue  ! fault

## Try it
`bagger` prints the log of a pretend machine. Here it has some 40 cycles behind it, and jams a minute from now.

    stet build src/main.stet -o tmp/awaits
    stet build src/bagger/main.stet -o tmp/bagger
    tmp/bagger --live 60s > tmp/bagger.log &
    tmp/awaits tmp/bagger.log tmp/normal.json --start 'cycle on'

Press `2` and Home, and approve the first dozen cycles with `a`. Film and product arrive in either order, so the first cycles that differ look faulty. Answer `y` to teach it that they aren't. Then press `1` and `l` to watch, and `3` to see what's wearing out.

## Use it
    awaits LOG REFERENCE [--start CHANGE] [--log-delay TIME]

- **LOG** is only read. It may grow, be rotated or be emptied.
- **REFERENCE** keeps the approved cycles, and is made at the first approval. Approve a dozen or more, since with fewer, chance looks like order.
- **--start** is the change that begins each cycle. The reference remembers it.
- **--log-delay** is for a logger that writes in batches. With `2s`, two seconds of silence aren't held against the machine.

Each line of the log has a time, a signal, and `on`, `off`, `1` or `0`. A time is in seconds from any zero, or in RFC 3339, and is read to the millisecond. Times mustn't go back. Fields are separated by spaces, or else by commas, and then a name may have spaces. Blank lines and those that begin with `#` are skipped.

    12.480 jaws_valve on
    2027-01-09T08:15:02.250Z,jaws closed,1

| Key | Shows or does |
|-|-|
| `1` | A cycle over the normal one. Left and Right choose the cycle, `l` follows the live one, and `z` fits a long one on the screen |
| `2` | Every cycle in the log, with its faults. Enter draws one |
| `3` | Movements that have been gradually slowing |
| `4` | The learned order and times |
| `5` | The approved cycles, including those from older logs |
| `a`, `w` | Approves a cycle, or withdraws an approval |
| Up, Down, Home, End, Page Up, Page Down | Scrolls |
| `q` | Quits |

A log of 200 MB opens in about a second, and takes about that much memory. The time to learn grows with the square of a cycle's changes, and is about a second for ten approved cycles of 5,000, so leave encoder pulses out of the log.

## What's proved
- One change is learned to precede another exactly when it came earlier in every approved cycle.
- A stall blames only a change that every approved cycle has, that hasn't happened, and whose learned predecessors all have. Each such change is found overdue once its deadline has passed, and there's at least one whenever an expected change is missing.
- No change in an approved cycle is past its own deadline.
- The reference holds only finished cycles. It's written only after `a` or `y` is pressed, and `a` approves a cycle without asking only if no fault was found in it. Reading the log writes nothing, and doesn't change what has been learned.

The rest is only tested: reading the log and cutting it into cycles, keeping time, how long deadlines are, finding a cycle's faults, finding slowing movements, saving and withdrawing, and all that the screen shows.

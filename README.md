# What the Machine Awaits

A terminal monitor that follows an automatic machine's log of on and off changes, and learns from the cycles that you approve which changes always precede which, and by how long. When the machine stops, it names the signal that should have come next. It also lists movements that have been gradually slowing.

    ╭ STALLED in cycle 64: 1 signal overdue ───────────────────────────────────────╮
    │ jaws_closed on usually comes 320 ms after jaws_valve on. It has been 3.74 s. │
    ╰──────────────────────────────────────────────────────────────────────────────╯
                   ╷0 s      ╷0.5 s     ╷1 s      ╷1.5 s     ╷2 s       ╷2.5 s
    ○ pusher_out   ···············▂▅━━·············································
    ● jaws_valve   ···············▂▅▅▅▅▅▅▅▅▅▅▅▅▅▅▅▅▅▅▅▅▅▅▅▅━━━━━━━━━━━━━━━━━━━━━━━━
    ○ jaws_closed  ······················▂?▂▂▂▂▂▂▂▂▂▂▂▂▂▂▂▂▂·······················
    ○ heater       ······················▂▂▂▂▂▂▂▂▂▂▂▂▂▂····························
    ▂ normally on  ━ on in this cycle  ▅ both  ? overdue  ! fault

Under the overdue changes, the box warns of other signals that the machine may be waiting for. One kind is a switch that flickered: its last change before an overdue one was undone in under half the shortest time that it lasted in any approved cycle, and it's now at the other level. The other is a signal that should always be on:

    cap_done was on for only 3 ms, and is off again.
    air_ok is off, though it was on throughout every approved cycle.

The Slowing page leaves out the time that a movement spends waiting for its predecessors, and the cycles that lack it. So a worn part stays listed when it fails altogether, until it has run well again.

## Try it
`bagger` prints the log of a pretend machine. Here it has some 40 cycles behind it, and jams a minute from now.

    stet build src/main.stet -o tmp/awaits
    stet build src/bagger/main.stet -o tmp/bagger
    tmp/bagger --live 60s > tmp/bagger.log &
    tmp/awaits tmp/bagger.log tmp/normal.json --start 'cycle on'

Press `2` and Home, and approve the first dozen cycles with `a`. Film and product arrive in either order, so the first cycles that differ look faulty. Answer `y` to teach it that they aren't. Then press `1` and `l` to watch, and `3` to see what's wearing out.

## Use it
    awaits LOG REFERENCE [--start CHANGE] [--log-delay TIME] [--stations FILE] [--ignore PATTERNS]

- **LOG** is only read. It may grow, or be rotated by renaming. Emptying or trimming it has [limits](#the-log).
- **REFERENCE** keeps the approved cycles, and is made at the first approval. If it exists, it has to be an ordinary file or a link to one. Approve a dozen or more, since with fewer, chance looks like order, and a sound movement may be listed as slowing.
- **--start** is the change that begins each cycle. The reference remembers it.
- **--log-delay** is for a logger that writes in batches. With `2s`, two seconds of silence aren't held against the machine. If the log's times are in whole seconds, add `1s` for that.
- **--stations** says which parts of the machine run independently. See [Stations](#stations).
- **--ignore** judges the machine without some signals, such as a blinking lamp. See [Ignoring signals](#ignoring-signals).

Each line of the log has a time, a signal, and `on`, `off`, `1` or `0`. A time is in seconds from any zero, or in RFC 3339, and is read to the millisecond. Fields are separated by spaces, or else by commas, and then a name may have spaces. Blank lines and those that begin with `#` are skipped.

    12.480 jaws_valve on
    2027-01-09T08:15:02.250Z,jaws closed,1

A time may be up to 1 s before the latest one, as when a clock is corrected or two lines cross, and then counts as that latest time. So times near such a step are inexact: the cycle looks shorter, changes may seem to come together, and a stall may be named up to a second later. Choose other cycles to approve. A step back of more than 1 s is taken for a restart, and nothing is named until the next cycle starts.

| Key | Shows or does |
|-|-|
| `1` | A cycle over the normal one. Left and Right choose the cycle, `l` follows the live one, `z` fits a long one on the screen, and `s` steps through any stations |
| `2` | Every cycle in the log, with its faults. Enter draws one |
| `3` | Movements that have been gradually slowing |
| `4` | The learned order and times |
| `5` | The approved cycles, including those from older logs |
| `6` | What each station is doing, and any pattern that matches no signal |
| `a`, `w` | Approves a cycle, or withdraws an approval |
| `y`, `n` | Answers a question. If an approval would stop changes from being awaited, the question lists them, and only a capital `Y` approves |
| Up, Down, Home, End, Page Up, Page Down | Scrolls |
| `q` | Quits |

A log of 200 MB opens in about a second, and takes about that much memory. The time to learn grows with the square of a cycle's changes, and is about a second for ten approved cycles of 5,000, so use `--ignore` for encoder pulses.

## Stations
Where stations work side by side, one's switch often comes before another's just by chance. That's learned as order, so sound cycles look faulty, and a jam is timed from the wrong switch. To prevent it, name the stations in a file, which is read at startup:

    # A bottler. The index table moves once both stations are done.
    filler: fill_*
    capper: cap_*, torque_ok
    shared: cap_chute_full

    awaits bottler.log normal.json --stations bottler.stations

Each line has a station's name, up to the first colon, and then patterns, separated by commas. Spaces around these are dropped, and blank lines and those that begin with `#` are skipped. A pattern is a signal's exact name, or ends in `*` and matches every name that begins with the rest. An exact name wins, and then the longest pattern. A signal is shared if nothing matches it, like `index` here, or if the line named `shared` wins it. The change that starts a cycle is always shared.

A change then precedes one in another station only if the same shared change came between them in every approved cycle, and it's timed only from its own station's changes or shared ones. A stall names the station:

    [capper] cap_done on usually comes 450 ms after cap_valve on. It has been 13.85 s.

**If one station waits for another, the signal between them has to be shared, or both may be blamed.** A mistyped pattern can leave its signals shared, so press `6` to check the counts.

The stations aren't kept in the reference, so the same one serves with any stations, or none. A machine of 100 signals and eight stations, with 200 approvals, opens in about a tenth of a second.

## Ignoring signals
A lamp that blinks at its own pace makes sound cycles look faulty. To judge the machine as though it had no such signal, give patterns like the stations file's, separated by commas:

    awaits bottler.log normal.json --ignore 'lamp*, horn'

An ignored signal is never awaited, blamed or a fault, and nothing is timed from it. It isn't drawn, listed on the Order or Slowing page, or counted for a station, even if it's in the approved cycles. Its lines still tell the time, as a heartbeat does, and one that can't be read is still unreadable. The Cycle page says "Ignoring lamp*, horn". The signal whose change starts a cycle can't be ignored.

**If an ignored signal is what sticks, a later one is named in its place.** So ignore only what the machine doesn't wait for.

**These rules assume that one clock stamps all the lines.** An ignored line that's over 1 s back is taken for a restart, and no stall is named until the next cycle. One that's ahead of the lines after it can make them late, and their cycle faulty.

The option holds for that run alone, so give it each time. An approval saves the whole cycle, with its ignored signals, at about 60 bytes a change. If the cycle lacks an ignored change that every approved cycle has, as when a lamp blinked fewer times than ever, a run without the option would no longer await that change. The cycle is still normal, but `a` lists those changes, and only `Y` approves it.

## Limits
### What's named in a stall
- **A switch that held for half its shortest approved time, or longer,** isn't pointed out when it lets go, so the next part is named alone. Check the lamps of the signals before that one.
- **A change that only some approved cycles have,** such as a reject gate's, is never blamed, and the next regular signal is named in its place. So is one that comes sometimes just before the next start and sometimes just after. If the named part looks sound, check such parts too. Keep a reference for each recipe, and choose a start that nothing overlaps.
- **A signal counts as on throughout** only if the log said so before each approved cycle began, and it changed in none of them. Otherwise it isn't warned of, and the chart may draw it as normally off.
- **An approval under `--ignore` can loosen an ignored signal's order and times,** with no question, and later runs without the option go by that.

### The Slowing page
- **Four long jams in a row** count as a sudden change, and take a worn movement off the list, even if they were freed by hand.
- **A part that doesn't move in every approved cycle,** such as one that moves every other cycle, is never listed.
- **A log of whole seconds** can hide wear, even a stroke that goes from 2 s to 4 s. Log milliseconds.
- **Where two parts wear at once,** one can hide the other if it's that one's learned predecessor, until it's repaired. Stations keep independent parts apart. If two are listed with the very same rise, the later may only be following the earlier, so check the earlier first.

### The log
- **A restart that the log's clock doesn't show** goes unnoticed, so a switch that moved while the power was off can be blamed as stuck. It helps to have the logger write the levels when it starts, but **leave out any line that's the same as `--start`.** That would begin a false cycle, which spoils the reference if it's approved.
- **A signal's first line counts as a change, even if it's a heartbeat.** A heartbeat that repeats the start can begin a false cycle, and any other can be learned as a change. Send heartbeats on a signal of their own, and `--ignore` it.
- **A monitor that's started after a rotation** hasn't seen the running cycle's start, so it names nothing until the next, unless such a heartbeat makes it blame the wrong part. Leave it running through rotations, and to look into a stall in that cycle, open a file with both logs joined.
- **Emptying the log** loses any line that was written since the last look, which is every 100 ms. There's no warning, and its signal may be blamed. Rotate by renaming.
- **Trimming the log,** as with `tail`, can count as a restart, even if it's done by renaming. The cycles that are kept are listed twice, and a stall may no longer be named.
- **A log that's copied over in place** looks emptied if it's caught half written, and its cycles are then listed twice. Copy it under another name, and rename it.
- **Half a line at the log's end,** as from a logger that has died or not flushed, gives no warning, and its signal may be blamed. Lines have to end in LF or CR LF: with CR alone, no cycle is found.
- **Time that the monitor is suspended for** isn't counted if the log grew meanwhile, so a stall can seem shorter than it is. Quit and start it again, which counts the file's age, or have the logger send heartbeats.

### The screen
- **Approving only a huge cycle freezes the monitor,** then and at each start: one with eight hours of a blinking lamp takes over half a minute to learn. A huge cycle is also slow to draw. Use `--ignore` for such lamps, and it takes well under a second. Without the option, approve an ordinary cycle first.
- **The stall's box has eight rows,** so it may not name every overdue signal. Its title counts them all: widen the terminal, or press `1` and `l`, and scroll the chart, which marks each with `?`. With stations, `6` lists them all. Warnings get only the rows that are left, and the last of those counts any that don't fit.
- **Long lists crowd out the rest** at 80 by 24. A change that waits for dozens of others can fill the box before it says how long it has been, and a long `--ignore` can leave no room for the chart. Enlarge the terminal, or ignore by a pattern with `*`.
- **The chart cuts long names at the end,** at a third of the terminal's width, so names that begin alike can look the same. The stall's box has the whole name.

## What's proved
These rules hold with any stations, or none. Learning and judging leave out the ignored signals. A change's *predecessors* are those that it's learned to come after, and it's *awaited* if every approved cycle has it, so that a stall can name it.

**What's learned**
- One change is learned to precede another exactly when it came earlier in every approved cycle and, if they're in different stations, the same shared change came between them in each.
- Of the stations' patterns that match a signal, an exact name wins, and then the longest. If none does, it's shared. The monitor is given the stations that were read, and keeps them when it learns again.
- A station's change is never timed from another station's, for its deadline, a stall's message or the Slowing page. Which waits that page takes off is only tested.
- The Order page has just the direct orderings, and all the others follow from them. A stall's message times a change only from its predecessors, or from the start if it has none.
- The range of times that's learned for a change is exactly the shortest to the longest in the approved cycles. Its usual time is one of theirs, but that it's the median is only tested.

**Stalls**
- While the log can be read and a cycle is running, the monitor says "stalled" exactly when a change is overdue, and it blames all of those and no others. It judges the last cycle that it has read, and never a stale copy.
- A change is overdue exactly when every approved cycle has it, it hasn't happened, its predecessors all have, and it has taken a quarter longer than in any approved cycle, and 250 ms more. NOTES.md says what that's counted from.
- If the machine stops before a change that every approved cycle has, something is overdue once it has stood for a quarter longer than the longest approved cycle, and 250 ms more. An alarm lamp that goes on blinking doesn't put that off, unless it blinks in every approved cycle too.
- A line whose time is at most 1 s back never stops a cycle from being watched, or turns the log's clock back. That it puts off a stall by no more than it went back, and raises no false alarm, is only tested.
- A signal has a warning exactly when it has flickered, or is off though it was on throughout every approved cycle, and never if it's ignored. Finding a signal's next change, and so how long one lasted, is only tested. So are the warnings' words, their order and their room in the box.
- The Stations page has each station's state just as NOTES.md defines it, with exactly the changes that are overdue or could come next. It has no state while no cycle is being judged.
- By the log's own times, nothing is overdue at any moment of an approved cycle. It has no fault, except for any unreadable line that it was approved with. A logger that writes late can still raise a false alarm.

**Faults**
- Every fault that's found is real. A change is late only if all its predecessors had happened.
- None is overlooked. Each late or unknown change is named, and in a finished cycle, each one that should have come next. If any learned ordering is broken, a change is named as out of order, whatever else is missing.

**Ignored signals**
- The monitor learns from the approved cycles with just the ignored signals' changes taken out. The start's signal is never ignored, and without the option nothing is.
- An ignored signal is never awaited or blamed, no fault names it, and nothing is timed from it.
- However an ignored signal blinks, if the machine stops before an awaited change, something is overdue within the time given under Stalls.
- An ignored line puts off an alarm only if it moves the log's clock.

These rules assume that one clock stamps all the lines, as [Ignoring signals](#ignoring-signals) explains.

**The reference**
- It holds only finished cycles, and is written only for a decision that a key has just made. Reading the log writes nothing, and doesn't change what has been learned.
- `a` approves a cycle without asking only if it finds no fault. Until one is approved, only an unreadable line is a fault, so choose the first with care.
- `y` or `Y` carries out only the question that was already open, even if it's typed before that could be read. An approval's question has all the faults that `a` found, and exactly the changes that would no longer be awaited. Their order is only tested.
- No approval stops a change from being awaited unless `Y` was pressed, even a change that's ignored in this run. This doesn't cover what another monitor has saved meanwhile. An approval can still loosen the learned order and times, and doesn't ask if an ignored signal was late or out of order.
- An approval adds just that cycle to what the file held, and a withdrawal removes just that one. If the file is gone, the monitor's own approvals stand in for it. A file that can't be read as a reference isn't replaced.
- The reference, the log and the stations file are checked just before they're opened, and a pipe, a socket or a device isn't read. The refusal's message and exit code are only tested.
- The monitor learns from exactly the cycles that it loaded or last saved. It reports a decision only once the save has succeeded.

**Where the proofs stop.** Except for the rules about a single line, they begin once the log has been turned into cycles and times. They end with the values that are handed over to be drawn or saved. They cover the calls that return, and don't rule out a panic. Indexes, sums and `require` lines are checked at run time where the compiler can't prove them, and so is a reference when it's read.

The rest is only tested:
- Reading the log, cutting it into cycles, noticing a restart, keeping each signal's level, and measuring silence.
- Reading the stations file and `--ignore`, and which signals their patterns match.
- That a cycle's start is shared, and the Stations page's counts and unmatched patterns.
- That the rest of a cycle is as if the ignored lines were heartbeats, and that those signals aren't drawn or counted.
- That `a` finds all the faults that are described under Faults.
- That an approval saves the same file with stations or `--ignore` as without.
- Which predecessor a change follows most steadily, which is the one that a stall's message names and which can lengthen its deadline.
- Finding slowing movements, and leaving out their waits and the cycles that lack them.
- That a decision gets saved, reads back the same, and survives a kill, a power cut or another monitor's save.
- Which cycle a key acts on, and all the text and drawing on the screen.

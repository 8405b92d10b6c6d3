# What the Machine Awaits

When an automatic machine halts without an error, this terminal monitor names the signal that should have come next. It follows the machine's log of on and off changes, and learns their usual order and times from cycles that you approve. It also lists movements that have been gradually slowing.

    ╭ STALLED in cycle 64: 1 signal overdue ───────────────────────────────────────╮
    │ jaws_closed on usually comes 320 ms after jaws_valve on. It has been 3.74 s. │
    ╰──────────────────────────────────────────────────────────────────────────────╯
                   ╷0 s      ╷0.5 s     ╷1 s      ╷1.5 s     ╷2 s       ╷2.5 s
    ○ pusher_out   ···············▂▅━━·············································
    ● jaws_valve   ···············▂▅▅▅▅▅▅▅▅▅▅▅▅▅▅▅▅▅▅▅▅▅▅▅▅━━━━━━━━━━━━━━━━━━━━━━━━
    ○ jaws_closed  ······················▂?▂▂▂▂▂▂▂▂▂▂▂▂▂▂▂▂▂·······················
    ○ heater       ······················▂▂▂▂▂▂▂▂▂▂▂▂▂▂····························
    ▂ normally on  ━ on in this cycle  ▅ both  ? overdue  ! fault

## Try it
`bagger` prints the log of a pretend machine. Here it has some 40 cycles behind it, and jams a minute from now. Run these commands in the project's folder:

    stet build src/main.stet -o tmp/awaits
    stet build src/bagger/main.stet -o tmp/bagger
    tmp/bagger --live 60s > tmp/bagger.log &
    tmp/awaits tmp/bagger.log tmp/normal.json --start 'cycle on'

1. Press `2` and Home to go to the first cycle.
2. Press `a` to approve each of the first dozen. Film and product arrive in either order, so the first cycles that differ look faulty. Answer `y` to teach the monitor that they aren't.
3. Press `1` and `l` to watch. When the machine jams, the box at the top names `jaws_closed on`.
4. Press `3` to see that the jaws had been slowing, and `q` to quit.

## Use it on your machine
    awaits LOG REFERENCE [--start CHANGE] [--log-delay TIME] [--stations FILE] [--ignore PATTERNS]

- **LOG** is only read. It may grow, or be rotated by renaming.
- **REFERENCE** is the file that keeps the approved cycles, and is made at the first approval. Approve a dozen or more, since with fewer, chance looks like order, and a sound movement may be listed as slowing. Choose the first with care, since there's nothing to compare it with.
- **--start** is the change that begins each cycle. The reference remembers it.
- **--log-delay** is for a logger that writes in batches. With `2s`, two seconds of silence aren't held against the machine. If the log's times are in whole seconds, add `1s` for that.

Each line of the log has a time, a signal, and `on`, `off`, `1` or `0`. A time is in seconds from any zero, or in RFC 3339. Fields are separated by spaces, or else by commas, and then a name may have spaces.

    12.480 jaws_valve on
    2027-01-09T08:15:02.250Z,jaws closed,1

| Key | What it does |
|-|-|
| `1` | Draws a cycle over the normal one. Left and Right choose the cycle, `l` follows the live one, `z` fits a long one on the screen, and `s` steps through any stations |
| `2` | Lists every cycle in the log, with its faults. Enter draws one |
| `3` | Lists the movements that have been gradually slowing |
| `4` | Shows the learned order and times |
| `5` | Lists the approved cycles, including those from older logs |
| `6` | Shows what each station is doing |
| `a`, `w` | Approves a cycle, or withdraws an approval |
| `y`, `n` | Answers a question. If an approval would stop a change from being named in a stall, only a capital `Y` approves |
| Up, Down, Home, End, Page Up, Page Down | Scrolls |
| `q` | Quits |

In a stall, the box also warns of a switch that flickered, and of a signal that's off though it should always be on:

    cap_done was on for only 3 ms, and is off again.
    air_ok is off, though it was on throughout every approved cycle.

### Stations
Where stations work side by side, one's switch often comes before another's just by chance. That's learned as order, so sound cycles look faulty, and a jam is timed from the wrong switch. To prevent it, give `--stations` a file like this, which is read at startup:

    # A bottler. The index table moves once both stations are done.
    filler: fill_*
    capper: cap_*, torque_ok
    shared: cap_chute_full

Each line has a station's name and then its patterns. A pattern is a signal's exact name, or ends in `*` and matches every name that begins with the rest. An exact name wins, and then the longest pattern. A signal is shared if nothing matches it, like `index` here, or if the line named `shared` wins it.

**If one station waits for another, the signal between them has to be shared, or both may be blamed.** A mistyped pattern can leave its signals shared, so press `6` to check the counts.

### Ignoring signals
A lamp that blinks at its own pace makes sound cycles look faulty. To judge the machine as though it had no such signal, give patterns as in `--ignore 'lamp*, horn'`. The option holds for that run alone, so give it each time. An approval still saves the ignored signals' changes.

**If an ignored signal is what sticks, a later one is named in its place.** So ignore only what the machine doesn't wait for.

## What's proved, and what's only tested
Stet's compiler proves the following for every input, with stations or without. Nearly all of the proofs begin once the log has been read and cut into cycles, and they end before anything is drawn or written to disk. They don't rule out a crash.

**It learns only what you approved.** It learns that one change comes before another exactly when that was so in every approved cycle. Between two stations, the same shared change also has to have come between them each time, and neither is ever timed from the other. The range of times that it learns for a change is exactly the shortest to the longest in those cycles.

**It blames only what's overdue.** A change is overdue when every approved cycle has it, everything that it should follow has happened, and it still hasn't come after a quarter longer than its longest approved time, and 250 ms more. While the log can be read and a cycle is running, every overdue change is blamed, and no other. By the log's own times, nothing is overdue at any moment of a cycle that you approved. A logger that writes late can still raise a false alarm.

**It doesn't miss a stop.** If the machine stops before a change that every approved cycle has, something is overdue once it has stood for a quarter longer than the longest approved cycle, and 250 ms more. A blinking lamp doesn't put that off, unless it blinks in every approved cycle too and isn't ignored. A line whose time is up to a second back doesn't stop the cycle from being watched. All this assumes that one clock stamps every line.

**The faults that it finds are real.** Once a cycle is approved, it finds every change that's late or in no approved cycle, and in a finished cycle, each that should have come next and never did. If any learned order is broken, it finds a change that's out of order. A cycle that you approved has no fault, except for any unreadable line. An ignored signal is never blamed, warned of or named in a fault, and nothing is timed from it.

**Only your keys change the reference.** It holds only finished cycles. An approval adds just that cycle, a withdrawal removes just that one, and neither is reported until the save has succeeded. `a` approves without asking only if it finds no fault. No approval stops a change from being named in a stall unless you pressed `Y`, though this doesn't cover what another monitor has saved meanwhile. A file that can't be read as a reference is never replaced.

Some smaller rules are proved too, such as which matching pattern wins a signal, and what each station is doing. `stet prove --list-claims` lists them all.

These things are only tested:
- Reading the log, cutting it into cycles, noticing a restart and measuring silence are tested. So is the rule that a step back of up to a second raises no false alarm, and puts off a stall by no more than that.
- Reading the stations file and `--ignore` is tested, and so is finding the signals that a pattern matches.
- A stall's message gives a usual time after a likely cause. That cause is proved to be the start or something that the change always followed, but choosing it, which can lengthen the wait before an alarm, is only tested. So is the usual time.
- Which signals get a warning is proved, but finding their levels and how long a flicker lasted is only tested.
- Finding the movements that are slowing is tested, with leaving out their waits and the cycles that lack them.
- That `a` finds all of a cycle's faults is tested. So is that a decision gets saved, is the same with any options, and survives a kill, a power cut or another monitor's save.
- All the text, counts and drawing on the screen are tested, and so is which cycle a key acts on.

## Limits
### What's named in a stall
- **A change that only some approved cycles have,** such as a reject gate's, is never blamed, and the next regular signal is named in its place. The same goes for one that comes sometimes just before the next start and sometimes just after. If the named part looks sound, check such parts too. Keep a reference for each recipe, and choose a start that nothing overlaps.
- **A switch that held for half its shortest approved time, or longer,** isn't pointed out when it lets go, so the next part is named alone. Check the lamps of the signals before that one.
- **A signal counts as always on** only if the log said so before each approved cycle began, and it changed in none of them. Otherwise it isn't warned of, and the chart may draw it as normally off.
- **An approval can loosen the learned order and times.** For an ignored signal it does so with no question, and later runs without `--ignore` go by that.

### The Slowing page
- **Four long jams in a row** count as a sudden change, and take a worn movement off the list, even if they were freed by hand.
- **A part that doesn't move in every approved cycle** is never listed.
- **A log of whole seconds** can hide wear, even a stroke that goes from 2 s to 4 s. Log milliseconds.
- **Where two parts wear at once,** the earlier can hide one that always follows it, until it's repaired. Stations keep independent parts apart. If two are listed with the very same rise, the later may only be following the earlier, so check the earlier first.

### The log
- **A time that's up to 1 s before the latest one** counts as that latest time, and the cycle goes on. So the cycle looks shorter, changes may seem to come together, and a stall may be named up to a second later. Choose other cycles to approve. A longer step back is taken for a restart, and nothing is named until the next cycle starts.
- **One clock has to stamp all the lines,** even an ignored signal's. An ignored line that's over 1 s back is a restart too, and one that's ahead of the lines after it can make them late, and their cycle faulty.
- **A restart that the log's clock doesn't show** goes unnoticed, so a switch that moved while the power was off can be blamed as stuck. It helps to have the logger write the levels when it starts, but **leave out any line that's the same as `--start`.** That would begin a false cycle, which spoils the reference if it's approved.
- **A signal's first line counts as a change,** even if it's a heartbeat that only repeats a level. One that repeats the start can begin a false cycle, and any other can be learned as a change. Send heartbeats on a signal of their own, and `--ignore` it.
- **A monitor that's started after a rotation** hasn't seen the running cycle's start, so it names nothing until the next, unless such a heartbeat makes it blame the wrong part. Leave it running through rotations, or open a file with both logs joined.
- **Emptying the log** silently loses any line that was written since the last look, which is every 100 ms, and that line's signal may be blamed. Rotate by renaming.
- **Trimming the log,** as with `tail`, can count as a restart, even if it's done by renaming. The cycles that are kept are listed twice, and a stall may no longer be named.
- **A log that's copied over in place** looks emptied if it's caught half written, and its cycles are then listed twice. Copy it under another name, and rename it.
- **Half a line at the log's end** gives no warning, and its signal may be blamed. Lines have to end in LF or CR LF, since with CR alone no cycle is found.
- **Time that the monitor is suspended for** isn't counted if the log grew meanwhile, so a stall can seem shorter than it is. Start the monitor again, or have the logger send heartbeats.

### Size and speed
- **A log of 200 MB** opens in about a second, and takes about that much memory. The reference takes about 60 bytes for each change, even an ignored one.
- **The time to learn grows with the square of a cycle's changes.** It's about a second for ten approved cycles of 5,000, so use `--ignore` for encoder pulses.
- **Approving only a huge cycle freezes the monitor,** then and at each start. One with eight hours of a blinking lamp takes over half a minute to learn, and is slow to draw. Ignore such lamps, or approve an ordinary cycle first.

### The screen
- **The stall's box has eight rows,** so it may not name every overdue signal, and warnings get only the rows that are left. Its title counts all the overdue signals. To see them, widen the terminal, or scroll the live chart, which marks each with `?`. With stations, `6` lists them too.
- **Long lists crowd out the rest** at 80 by 24. A change that waits for dozens of others can fill the box before it says how long it has been, and a long `--ignore` can leave no room for the chart. Enlarge the terminal, or ignore by a pattern with `*`.
- **The chart cuts long names at the end,** at a third of the terminal's width, so names that begin alike can look the same. The stall's box has the whole name.

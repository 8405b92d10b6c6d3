# Notes

## Rules that must always hold
1. An ordering is learned only if it held in every approved cycle, and every such ordering is learned, unless it's of an ignored signal or between two stations. Two stations' changes are ordered exactly when the same shared change came between them in every approved cycle.
2. A signal is blamed only when all its learned predecessors have happened, and it hasn't.
3. With any stations, when the machine stops in the middle of a learned cycle, a signal is named.
4. With any stations, a cycle that I approved never raises an alarm.
5. Faulty or unfinished cycles never change the reference by themselves. Only my keys change it.
6. An approval that the screen shows has been saved, and a reference that can't be read is never overwritten.
7. A step back of up to a second never hides a stall, though it may put one off by that much.
8. No approval stops a change from being awaited unless the question listed it and I pressed `Y`. Other monitors' approvals are outside this rule.
9. The stations never change the reference. The same one serves with any stations, or none.
10. An ignored signal is never blamed, and never makes a cycle faulty. This assumes that one clock stamps all the lines.
11. However an ignored signal blinks, a stop in mid-cycle is still named. This assumes one clock too.
12. `--ignore` holds for that run alone. An approval saves the same file with it or without, so rules 4 and 8 hold in later runs too.
13. Whatever the stall's box says of a signal is true of the log, and no overdue change is left out to say it.
14. Failing altogether doesn't take a worn movement off the Slowing page.
15. A movement isn't listed as slowing just because it waits longer for a learned predecessor that has closed in on it or come last. Otherwise, two movements that slow at the very same pace are both listed, since the log can't tell two worn parts from one that follows the other.

## Other rules
These are the ones that neither SPEC.md nor README.md gives. A change's *predecessors* are those that it's learned to come after. It's *awaited* if every approved cycle has it, so that a stall can name it.

### Reading the log
- The log has to be an ordinary file. While it can't be read, nothing is blamed.
- Times are read to the millisecond. Blank lines, those that begin with `#`, and zero bytes at the top of the log are skipped. A line that can't be read is unreadable, even if it names an ignored signal.
- A last line with no line break is used as soon as it has all three fields. If the log is rotated or emptied before it has, it's unreadable.
- A cycle runs from one start to the next, and only then is it finished. Changes before the first start belong to no cycle, and those with the same time as a start belong to the cycle on their side of its line.
- A line whose time is a little back keeps its place among the lines, and isn't a fault. Lists show a start's time as it was written.
- A restart leaves the running cycle unfinished. Levels are forgotten, so the next line about each signal counts as a change, and a step back is then measured from the latest time since the restart.

### Time and silence
- A line that repeats a signal's level isn't a change, but it tells the time, as an ignored signal's line does.
- The time now is the log's latest time plus the silence since, up to when the log was last looked at. At startup, that silence is the file's age by this computer's clock.
- A line ends the silence if it moves the log's time, or is a change of a signal that isn't ignored. If the clock stands still, a change that comes again with the very same time on its line ends the silence only once, or else a blinking lamp would hide a stall.

### Stalls and warnings
- A change has to be overdue counting both from its direct predecessors and from the one that it follows most steadily. A stall's message names that one, with the median time in the approved cycles. A change with no predecessor is timed from the start. The Order page has just the direct predecessors.
- A change doesn't precede another that has the same time, whichever line is first. If both are missing, both are named.
- The next cycle's start is awaited like any other change, so an idle machine shows as stalled on it.
- For each overdue change, each signal's last change among its predecessors is looked at, whichever station it's in. It has flickered if it was undone in under half the shortest time that it lasted in any approved cycle, and the signal is now at the other level, whatever it did in between. A change lasts until its signal's next one, or else until its cycle ends.
- Any stall warns of an always-on signal while it's known to be off, which after a restart it isn't until the log says so again. The chart draws it as normally on, and has its row in any cycle that changes it or begins with it off. Being off from before a cycle isn't a fault of that cycle.
- The stall's box has the overdue changes, then any unreadable line, and then warnings, flickers first, which aren't counted as overdue. A signal gets one warning, which is about its later change if two have flickered. A warning is shown whole or not at all, and the last spare row counts any that don't fit.

### Faults
- A cycle is faulty if a change is missing, late, out of order or in no approved cycle, or if one of its lines is unreadable. A change is late only if all its predecessors had happened. Coming quickly, or at the same time as a predecessor, isn't a fault. Verdicts are always by the present reference, and until a cycle is approved, no change is a fault.
- A change is out of order once a predecessor comes after it, even if the changes between them never come. Until then, only the predecessor can be named, as overdue or missing. If several changes overtake the same one, those that only followed the first aren't named.

### Approvals and the reference
- A faulty cycle can be approved after a question, which counts its faults and scrolls through them five rows at a time. There, and in the question before a withdrawal, `y` agrees, even if it was typed ahead, and `Y` does nothing.
- If a cycle lacks awaited changes, or ignored ones that every approved cycle has, there's a question even if it has no fault. It counts them, and lists them after any faults, in the Order page's order with the ignored ones last. It says that they could no longer be named in a stall, and shows twelve rows at a time. `y` leaves that question open, as rule 8 requires.
- Two cycles are the same if they began at the same time and have the same changes and times. Approving one again adds nothing.
- A cycle is shown as approved if it differs from an approved one only in ignored signals. `w` withdraws the very same cycle if that's approved, and otherwise the first such one.
- Monitors that share a reference keep each other's approvals. Each sees the others' when it next saves or starts, and until then its questions go by what it has learned. If the file has been removed, the next save makes it again from that monitor's approvals. To begin afresh, quit before removing it.
- A link to nothing is a new reference, and the first approval makes the file that it leads to.

### Slowing
- Once the log has 35 ended cycles, slowing is looked for over the last 35, 70, 140 and so on of those that have the movement and what it's timed from, and over all of them, approved or not. The others aren't counted, wherever they come, so a worn part that has failed stays listed until it has run well again. A movement needs 20 such cycles.
- Each stretch has five medians of seven cycles, which overlap if it has under 35. They have to rise by a tenth and by over twice the noise. At least three of their four gaps have to take a tenth of that rise, and none may take over 60% of it or fall by more than the noise. So a single jam or a sudden change isn't listed.
- A movement is timed from the change that a stall's message would name, less any wait for a predecessor that comes after that one and isn't in another station. If a predecessor did so in the approved cycles too, only its further delay is a wait. Where waits alter the five times, the page says "not counting waits". With the waits left in, the times still have to rise by a tenth and by over twice the noise.
- A movement isn't listed for a stretch in which it's held back by a predecessor, in any station. That's when it follows that one more closely than in any approved cycle at the last three of the five places, and at the same distance, to within a tenth of its rise.

### Stations
- In the stations file, a name ends at the first colon, spaces around names and patterns are dropped, and capitals matter. Blank lines, comments that begin with `#`, even indented ones, and a byte-order mark are skipped. A file with no stations leaves every signal shared.
- A change belongs where its signal does, but a cycle's start and the next cycle's start are always shared. The start's signal is still counted and drawn with its station. A shared change may be timed from any station's.
- In the stall's box, a station's name comes before its overdue change, as in `[capper] cap_done on`. A shared change has none, and nor has the change that it's timed from.
- The Stations page has a row for each station in the file's order, and then `shared`. Each counts its signals, of all that the log or an approved cycle mentions, even one that's always on. The page then lists each pattern that matches none of those, but not one that only loses to another.
- A row has the first of these that fits the running cycle, whichever cycle is picked: "overdue" with its overdue changes, "awaiting" with those that could come next, "done" if it has had all that every approved cycle has, or "waiting". So a station with no changes is done. That's blank while the log can't be read, no cycle is running or none is approved.
- After `s`, the chart names a station, and draws only its signals and the shared ones, whichever cycle is picked. After the last station it goes back to all. The verdict and the stall's box still cover the whole machine.

### Ignored signals
- An ignored signal is left out of the approved cycles too, whenever they were approved. It isn't drawn, listed or counted for a station, and doesn't count toward a cycle's length or its number of changes. A wait for it isn't taken off a slowing movement's times.
- The Cycle page says "Ignoring" and the patterns as they were given, even one that's repeated, and even before the first cycle. If `--ignore` is given twice, the last one holds.

### Refusals at startup
Each of these puts its reason on standard error, and the exit code is 1.
- A REFERENCE is refused if it exists and is neither an ordinary file nor a link to one.
- A stations file is refused if it can't be read or isn't an ordinary one. So is one with a line that isn't UTF-8, or that has no colon, an empty name or pattern, a `*` before a pattern's end, or a repeated pattern or name, even `shared`. The message says "can't use the stations", and gives any line's number.
- `--ignore` is refused if a pattern is empty, has a `*` before its end, or matches the signal whose change starts a cycle. The message says "can't ignore".

# Notes

## Rules that must always hold
1. An ordering is learned only if it held in every approved cycle, and every such ordering is learned, unless it's of an ignored signal or between two stations. Two stations' changes are ordered exactly when the same shared change came between them in every approved cycle.
2. A signal is blamed only when all its learned predecessors have happened, and it hasn't.
3. With any stations, when the machine stops in the middle of a learned cycle, a signal is named.
4. With any stations, a cycle that I approved never raises an alarm.
5. Faulty or unfinished cycles never change the reference by themselves. Only my keys change it.
6. An approval that the screen shows has been saved, and a reference that can't be read is never overwritten.
7. A step back of up to a second never hides a stall, though it may put one off by that much.
8. No approval stops a change from being awaited unless the question listed it and I pressed `Y`. Other monitors' approvals are outside this rule.
9. The stations never change the reference. The same one serves with any stations, or none.
10. An ignored signal is never blamed, and never makes a cycle faulty. This assumes that one clock stamps all the lines.
11. However an ignored signal blinks, a stop in mid-cycle is still named. This assumes one clock too.
12. `--ignore` holds for that run alone. An approval saves the same file with it or without, so rules 4 and 8 hold in later runs too.
13. Whatever the stall's box says of a signal is true of the log, and no overdue change is left out to say it.
14. Failing altogether doesn't take a worn movement off the Slowing page.
15. A movement isn't listed as slowing just because it waits longer for a learned predecessor that has closed in on it or come last. Otherwise, two movements that slow at the very same pace are both listed, since the log can't tell two worn parts from one that follows the other.

## Other rules
- The log is a text file with a time, a signal and on or off on each line. README.md has the format.
- The user names the change that begins a cycle, such as `cycle on`. A cycle runs from that change to the next one like it, and only then is it finished.
- A person may approve a faulty cycle, after being shown the faults and confirming. An unfinished cycle can't be approved at all.
- A change that only some approved cycles have, such as a reject gate's, is allowed, but never awaited or blamed. A machine with several recipes needs a reference for each.
- A change doesn't precede another that has the same time, whichever line is first. If both are missing, both are named.
- The first line about a signal counts as a change. Changes before the first start belong to no cycle.
- Changes with the same time as a start belong to the cycle on their side of its line.
- A line that repeats a signal's level isn't a change, but it tells the time, so a logger may send one as a heartbeat.
- The time now is the log's latest time plus the silence since, up to when the log was last looked at. A line ends the silence if it moves that time, or is a change of a signal that isn't ignored. At startup, that silence is the file's age by this computer's clock.
- A change is overdue once it has taken a quarter longer than in any approved cycle, and 250 ms more. That has to be so counting both from its direct predecessors and from the one that it follows most steadily, which is the one that the stall's message names.
- For each overdue change, each signal's last change among its learned predecessors is looked at, whichever station it's in. It has flickered if it was undone in under half the shortest time that it lasted in any approved cycle, and the signal is now at the other level, whatever it did in between. A change lasts until its signal's next one, or else until its cycle ends.
- The stall's box has the overdue changes, then any unreadable line, and then warnings, flickers first, which aren't counted as overdue. A signal gets one warning, which is about its later change if two have flickered. A warning is shown whole or not at all. If they don't all fit, the last spare row counts those that are left out, as in "3 more warnings don't fit."
- A signal was on throughout every approved cycle if each began with it known to be on, and none has a change of it. The chart draws it as normally on, and has its row in any cycle that changes it or begins with it off. Any stall warns of it while it's off. It isn't known to be off until the log says so, or after a restart until it says so again. Being off from before a cycle isn't a fault of that cycle.
- The next cycle's start is awaited like any other change, so an idle machine shows as stalled on it.
- A cycle is faulty if a change is missing, late, out of order or in no approved cycle, or if one of its lines is unreadable. Coming quickly, or at the same time as a predecessor, isn't a fault. Verdicts are always by the present reference.
- A change is out of order once a learned predecessor comes after it, even if the changes between them never come. Until then, only the predecessor can be named, as overdue or missing. If several changes overtake the same one, those that only followed the first aren't named.
- The question about a faulty cycle counts its faults, and shows five rows of them at a time, which scroll.
- If the cycle lacks changes that every approved cycle has, the question also counts them, lists them after the faults in the Order page's order, with any ignored ones last, and says that they could no longer be named in a stall. It then shows twelve rows at a time. Only `Y` approves it, and `y` leaves it open. In any other question, `y` agrees and `Y` does nothing.
- `a` also asks about a cycle that lacks only ignored changes, if every approved cycle has them, and only `Y` approves it. A run without `--ignore` would no longer await them, so rule 8 covers them.
- Two cycles are the same if they began at the same time and have the same changes and times. Approving one again adds nothing.
- A line whose time is at most 1 s before the latest since the last restart counts as if it had that latest time, and keeps its place among the lines. The cycle goes on, levels are kept, and it isn't a fault. Lists show a start's time as it was written.
- If the log's clock stands still, a change that comes again with the very same time on its line ends the silence only once. Otherwise a blinking lamp would hide a stall, against rule 3.
- If the log's time goes back by more than 1 s, the running cycle is left unfinished, and the next start begins a new one. It's taken for a restart, so levels are forgotten, and the next line about each signal counts as a change.
- While the log can't be read, nothing is blamed. It has to be an ordinary file.
- A last line with no line break is used as soon as it has all three fields. If the log is rotated or emptied before it has, it's unreadable.
- Zero bytes at the top of the log are skipped, since emptying a log can leave them.
- Once the log has 35 ended cycles, slowing is looked for over the last 35, 70, 140 and so on of those that have the movement and what it's timed from, and over all of them, approved or not. The others aren't counted, wherever they come. A movement needs 20 such cycles. Each stretch has five medians of seven cycles, which overlap if it has under 35. They have to rise by a tenth and by twice the noise, over at least three of their four gaps, with no gap taking over 60% of the rise or falling by more than the noise. So a single jam or a sudden change isn't listed.
- A movement is timed from the change that a stall's message would name, less any wait for a predecessor that comes after that one. If a predecessor did so in the approved cycles too, only its further delay is a wait. Where waits alter the five times, the page says "not counting waits". With the waits left in, the times still have to rise by a tenth and by twice the noise.
- A movement isn't listed for a stretch in which it's held back by a predecessor, in any station. That's when it follows that one more closely than in any approved cycle at the last three of the five places, and at the same distance, to within a tenth of its rise.
- A REFERENCE that exists and is neither an ordinary file nor a link to one is refused at startup, with the reason on standard error and exit code 1. A link to nothing is a new reference, and the first approval makes the file that it leads to.
- Monitors that share a reference keep each other's approvals. Each sees the others' when it next saves or starts, and until then its questions go by what it has learned. If the file has been removed, the next save makes it again from that monitor's approvals. To begin afresh, quit before removing it.
- A change belongs where its signal does, but a cycle's start and the next cycle's start are always shared. The start's signal is still counted and drawn with its station.
- A station's change is timed only from its own station's changes or shared ones, in its deadline, in a stall's message and on the Slowing page. A shared change may be timed from any.
- A stations file is refused if it can't be read or isn't an ordinary one, or has a line with no colon, an empty name or pattern, a `*` before a pattern's end, or a repeated name or pattern. Standard error says "can't use the stations", with the reason and any line's number, and the exit code is 1. A second `shared` line is a repeated name, and a line that isn't UTF-8 can't be read.
- In the stations file, capitals matter, a comment may be indented, and a byte-order mark is skipped. A file with no stations is allowed, and leaves every signal shared.
- In the stall's box, a station's name comes before its overdue change, as in `[capper] cap_done on`. A shared change has none, and nor has the change that it's timed from.
- The Stations page has a row for each station in the file's order, and then `shared`. Each counts its signals, of all that the log or an approved cycle mentions and that aren't ignored, even one that's only on throughout. The page then lists each pattern that matches none of those, but not one that only loses to another.
- A row has the first of these that fits the running cycle, whichever cycle is picked: "overdue" with its overdue changes, "awaiting" with those that could come next, "done" if it has had all that every approved cycle has, or "waiting". So a station with no changes is done. That's blank while the log can't be read, no cycle is running or none is approved.
- On the Cycle page, `s` steps through the stations, and then back to all. The chart names that station, and draws only its signals and the shared ones, whichever cycle is picked. The verdict and the stall's box still cover the whole machine.
- An ignored signal is left out of the approved cycles too, whenever they were approved. It isn't awaited, drawn, listed or timed from, and doesn't count toward a cycle's length or its number of changes.
- An ignored signal's line tells the time as a heartbeat does, so one that's over 1 s back is a restart. A line that can't be read is unreadable, whichever signal it names.
- A cycle is shown as approved if it differs from an approved one only in ignored signals. `w` withdraws the very same cycle if that's approved, and otherwise the first such one.
- The Cycle page lists the ignored patterns as they were given, even one that's repeated, and even before the first cycle. If `--ignore` is given twice, the last one holds.
- `--ignore` is refused if a pattern is empty, has a `*` before its end, or matches the signal whose change starts a cycle. Standard error says "can't ignore", with the reason, and the exit code is 1.

# Reviews

## 2027-01-09: independent review
I read the code and the claims against SPEC.md, and ran the built monitor in a terminal. I tried logs that were rotated, emptied, cut in a line, copied over and reached through links that changed, and a reference that was linked or removed. I also tried restarts, a suspended monitor, control characters, small screens, 10,000 cycles with a 60-hour stop, and two minutes of generated and damaged input. None of it caused a panic.

### Left for the owner
I saw each of these, and left it as it is. The worst come first. Cases 3 and 4 have since been mended. The owner has accepted the rest, which README.md gives as limits.

1. **A restart that the log's clock doesn't show.** If the clamp lets go while the power is off and nothing logs that, its next `on` is a repeat. It's blamed, and "may be stuck". A logger that writes every level when it starts avoids this. The alternative is a line that marks a restart.
2. **A change that only some approved cycles have is never blamed.** When a reject gate stuck, the next regular signal was named in its place. The alternative is to learn "whenever this comes, that follows", which SPEC.md's rule on orderings doesn't allow.
3. **Approving an abandoned cycle unlearns more than the question shows.** It named one missing change, and `y` stopped six from being awaited, until the approval is withdrawn. A `y` that's typed ahead counts too. The question could list all that would be unlearned, and ignore keys for a moment.
4. **A time that goes back by even 1 ms is a restart.** A stall in that cycle isn't named, and the screen says "No cycle is running". A heartbeat that repeats the start just then begins a false cycle. Emptying the log in the middle of a line's time can make it go back. The alternative is to allow small steps back, and that needs a limit.
5. **A monitor that's started after a rotation** hasn't seen the running cycle's start, so it names nothing until the next. It could be given the older log too.
6. **Approving only a huge cycle freezes the monitor.** One with eight hours of a blinking lamp took 37 s to learn, and is learned again at each start. Beside an ordinary cycle, one of 60 hours took 1 s. Just showing that one takes a whole core, and 0.2 s for a key. The alternatives are a limit on a cycle's changes, or a way to ignore a signal.
7. **A log that's copied over in place** looks emptied if it's caught half written, and its cycles are then listed twice. Copying it under another name and renaming it is safe.
8. **Time that the monitor is suspended for isn't counted** if the log grew meanwhile. Seven seconds after a stop, it said "It has been 1.00 s". The file's age could be used, at the risk of false alarms where clocks differ.
9. **The stall's box has eight rows.** At 80 columns it named 16 of 30 overdue signals. Its title counts them all, and the chart marks them.

### Bugs found and fixed
The worst come first. The commits have each one's cause and tests.

| Input | Right answer | What it did |
|-|-|-|
| A jam with the clamp on, and then a new log from 0 in which the clamp comes on and the feed doesn't | Blame the feed | Blamed the clamp |
| Approve three cycles, remove the file, and withdraw one | Two stay approved, since only keys change the reference | Lost all three, and reported one |
| Empty a log that's written by `logger > log` | Read on, as README.md says | Lost the next line, and blamed its signal |
| Rotate a log that ends in half a line | Report an unreadable line | Dropped it with no warning, and blamed its signal |
| Good cycles after a 60-hour stop with a blinking lamp, in a log of 10,000 | No alarm | Flashed STALLED in six cycles in a row |
| Press `a` on a cycle with six stray changes and then a jam of 90 s | Let the jam be read before it's approved | Hid it in "and 2 more" |
| A cycle that began at 86400.000, and then one at 0 | List both times | Listed "8640…" |

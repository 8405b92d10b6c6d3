# Reviews

## 2027-01-09: independent review
I read the code and the claims against SPEC.md, and ran the built monitor in a terminal. I tried logs that were rotated, emptied, cut in a line, copied over and reached through links that changed, and a reference that was linked or removed. I also tried restarts, a suspended monitor, control characters, small screens, 10,000 cycles with a 60-hour stop, and two minutes of generated and damaged input. None of it caused a panic.

### Left for the owner
I saw each of these, and left it as it is. The worst come first. Cases 3 and 4 have since been mended. The owner has accepted the rest, which README.md gives as limits.

1. **A restart that the log's clock doesn't show.** If the clamp lets go while the power is off and nothing logs that, its next `on` is a repeat. It's blamed, and "may be stuck". A logger that writes every level when it starts avoids this. The alternative is a line that marks a restart.
2. **A change that only some approved cycles have is never blamed.** When a reject gate stuck, the next regular signal was named in its place. The alternative is to learn "whenever this comes, that follows", which SPEC.md's rule on orderings doesn't allow.
3. **Approving an abandoned cycle unlearns more than the question shows.** It named one missing change, and `y` stopped six from being awaited, until the approval is withdrawn. A `y` that's typed ahead counts too. The question could list all that would be unlearned, and ignore keys for a moment.
4. **A time that goes back by even 1 ms is a restart.** A stall in that cycle isn't named, and the screen says "No cycle is running". A heartbeat that repeats the start just then begins a false cycle. Emptying the log in the middle of a line's time can make it go back. The alternative is to allow small steps back, and that needs a limit.
5. **A monitor that's started after a rotation** hasn't seen the running cycle's start, so it names nothing until the next. It could be given the older log too.
6. **Approving only a huge cycle freezes the monitor.** One with eight hours of a blinking lamp took 37 s to learn, and is learned again at each start. Beside an ordinary cycle, one of 60 hours took 1 s. Just showing that one takes a whole core, and 0.2 s for a key. The alternatives are a limit on a cycle's changes, or a way to ignore a signal.
7. **A log that's copied over in place** looks emptied if it's caught half written, and its cycles are then listed twice. Copying it under another name and renaming it is safe.
8. **Time that the monitor is suspended for isn't counted** if the log grew meanwhile. Seven seconds after a stop, it said "It has been 1.00 s". The file's age could be used, at the risk of false alarms where clocks differ.
9. **The stall's box has eight rows.** At 80 columns it named 16 of 30 overdue signals. Its title counts them all, and the chart marks them.

### Bugs found and fixed
The worst come first. The commits have each one's cause and tests.

| Input | Right answer | What it did |
|-|-|-|
| A jam with the clamp on, and then a new log from 0 in which the clamp comes on and the feed doesn't | Blame the feed | Blamed the clamp |
| Approve three cycles, remove the file, and withdraw one | Two stay approved, since only keys change the reference | Lost all three, and reported one |
| Empty a log that's written by `logger > log` | Read on, as README.md says | Lost the next line, and blamed its signal |
| Rotate a log that ends in half a line | Report an unreadable line | Dropped it with no warning, and blamed its signal |
| Good cycles after a 60-hour stop with a blinking lamp, in a log of 10,000 | No alarm | Flashed STALLED in six cycles in a row |
| Press `a` on a cycle with six stray changes and then a jam of 90 s | Let the jam be read before it's approved | Hid it in "and 2 more" |
| A cycle that began at 86400.000, and then one at 0 | List both times | Listed "8640…" |

## 2027-01-09: second review, after stations and `--ignore`
I read the code and the claims, and ran the built monitor in a terminal. On 60 random machines with ties, repeated changes and ignored lamps, with stations and without, the blamed signals and the out-of-order verdicts agreed with a separate model. I also tried odd patterns and options, leap seconds, CRLF, wide characters, a rotation with a line in two halves, two monitors with different options, a reference that was cut short and put back, and steady, recent and sudden wear on eight stations. The largest inputs were a 160 MB log with an ignored encoder and 200 approvals, which opened in a second, and a stop with 8 million ignored changes. Nothing panicked, and no approval was lost. I changed no code.

Below, "the bottler" is the usual cycle in src/main.tests, approved at 10.000, 12.000 and 14.000, with cycle 4 beginning at 16.000.

### Bug, since fixed
**The chart draws a signal that's normally on throughout as normally off.**
- **Input:** The bottler, with `9.000 air_ok on` as the log's first line. Cycle 4 is as usual, but also has `16.500 air_ok off` and `17.200 air_ok on`. Then comes `18.000 cycle on`. Draw cycle 4.
- **Right answer:** `air_ok` was on for the whole of every approved cycle, and the reference records that. SPEC.md draws the cycle over the normal one, so by the legend its track is `▅` (both), with `▂` (normally on) where the air dropped out.
- **What it did:** It drew the opposite, so the healthy stretches look abnormal, and the dropout looks normal. Any guard or pressure switch that's usually on is drawn so when it trips. The verdict and the `!` marks are right.

      air_ok     ━━━━━━━━━━━━━━!···················!━━━━━━━━━━━━━━━━━━━━━━━
      ▂ normally on  ━ on in this cycle  ▅ both  ? overdue  ! fault

### Left for the owner
I saw each of these. They follow from a rule or a limit that's written down, but could hurt a user. The worst come first. The owner has accepted them, and README.md gives them as limits.

1. **An ignored signal's times can still hide a stall, or make a cycle faulty.** With `--ignore lamp`, the bottler stops after `16.400 fill_done on`, and the next line is `15.300 lamp on`. That's taken for a restart, so the screen says "No cycle is running", and nothing is named. And `17.000 lamp on`, written just after `16.150 cap_valve on` in a sound cycle, gives "fill_done on came 600 ms late". The ticket asks that these lines tell the time, but also that they never do either of these things (NOTES.md's rules 10 and 11). It matters if the lamp is stamped by another clock.
2. **A signal's first line counts as a change, even if it's a heartbeat.** Take a bottler whose `cycle` stays on until 1600 ms, and which has stopped before `cap_done on`. A monitor that's started after a rotation sees only the heartbeats `20.000 cycle on` and `25.000 cycle on`, and blames `fill_valve on`. README.md's limit says that it names nothing. Likewise, if the only approved cycle has the first of the `alive on` heartbeats, the later ones say "alive on never came".
3. **Emptying the log loses any line that was written since the last look,** which is every 100 ms, with no warning. I wrote `16.400 fill_done on`, emptied the log at once, and wrote `16.600 cap_done on`. It blamed `fill_done on`, and not `index on`. README.md says just that the log may be emptied. Rotating by renaming is safe.
4. **An approval under `--ignore` can unlearn an ignored signal's order, with no question.** With `--ignore cap_done`, `a` approved a cycle whose `cap_done on` came at 1050 ms. In later runs without the option, "index on came before cap_done on" was no longer a fault. Rule 8 only covers changes that are missing.
5. **A movement that ends just before or just after the next start is never blamed.** With `eject off` 20 ms to either side of `cycle on`, some approved cycles lack it, so it left the Order page, though it comes once for every cycle. This is the accepted limit on changes that only some cycles have, but README.md's example of a reject gate doesn't suggest it.
6. **Long lists crowd out what matters at 80 by 24.** When two overdue changes each waited for 32 nozzles, the stall's box listed nozzles, and cut off how long it had been. With 100 ignored names, the "Ignoring" line left no room for the chart.

## 2027-01-09: third review, mostly of the Slowing page
I read the code and the claims, and ran the built monitor in a terminal, on what the second review didn't try. That was wear where two movements join, before repeated jams, in a part that moves every other cycle and in whole seconds, and also flickering switches, a trimmed log and long names. I changed no code.

These held: README.md's demo, keys sent in bursts, pasted text, withdrawing every approval, closing the terminal, a log of 700,000 cycles, a stall in a cycle of 5,000 changes with stations, and approving and withdrawing a cycle with 7 million ignored changes. Six sound machines of 100 signals, with 3,000 noisy cycles each, had nothing listed as slowing. Nothing panicked, and no approval was lost.

"The bottler" is as in the second review. Times within a cycle are in ms, and `n` is a cycle's number less 12, or 0 for the first 12.

### Bugs, since fixed
The worst comes first.

**1. A sound movement is listed as slowing because it waits for a worn one, and can head the list.**
- **Input:** README.md's bottler, whose "index table moves once both stations are done", with the stations `filler: fill_*` and `capper: cap_*`. The log has 100 cycles of the bottler, of which the first 12 are approved. The filler wears, so `fill_done on` comes at 400 + 5`n`. `cap_done on` stays at 600. `index on` comes 200 ms after the later of the two, and the rest of the cycle, with the next start, keeps its distance from `index on`. Press `3`.
- **Right answer:** Only `fill_done on` is listed. The index has never slowed. The Order page says "index on comes 200 ms after fill_done on and cap_done on", and that's exactly so in all 100 cycles. SPEC.md allows independent movements in either order, and lists those that have been slowing.
- **What it did:** It listed `index on` too, with the stations or without. When the index followed in 20 ms, and times had up to 15 ms of noise, it was first in five runs of five, which sends the technician to the wrong part:

      index on takes 1205% longer after cap_done on
      ▁▁▃▅▇ 19 ms → 20 ms → 88 ms → 171 ms → 248 ms, over 70 cycles
      fill_done on takes 137% longer after fill_valve on

**2. A worn movement leaves the Slowing page once it has failed four times running.**
- **Input:** 100 cycles of the bottler, 3 s apart, of which the first 12 are approved. `cap_done on` and the cycle's later changes come 5`n` late. Then the capper fails, and the operator tries again, so four cycles have no `cap_done` or `index` lines, and a fifth starts. Press `3`.
- **Right answer:** `cap_done on` is still listed. It slowed steadily to three times its usual time, and hasn't been quick since. This is when the technician comes to look. NOTES.md's rule on slowing doesn't say that cycles which lack a movement cancel its trend.
- **What it did:** After three failed cycles, it said "cap_done on takes 217% longer after fill_done on". After the fourth, it said "No movement has been gradually slowing.", and so did a monitor that was started afresh.

### Left for the owner
I saw each of these. They follow from a rule or a limit that's written down, but could hurt a user. The worst come first. Cases 1 and 4 have since been mended. The owner has accepted the rest, which README.md gives as limits.

1. **One flicker of a failing switch moves the blame to a sound part.** The bottler has `16.200 cap_done on` and `16.203 cap_done off`, and stops after `16.400 fill_done on`. The box says "index on usually comes 200 ms after cap_done on", though `cap_done` is off, and is what the machine awaits. Only the cycle's verdict and the chart's `!` point to it.
2. **"No movement has been gradually slowing" is also said of these:**
   - The capper of bug 2, if its last four cycles are jams of 20 s that were freed by hand. They count as a sudden change.
   - A part that moves in every other cycle, and went from 100 ms to over 800 ms. Its cycles were still "normal". README.md's limit says only that it's never blamed.
   - A ram that went steadily from 2 s to 4 s over 300 cycles, in a log of whole seconds, which README.md allows. With milliseconds, it's listed.
3. **Writing every level at startup, as README.md advises, can spoil the reference.** With `--start 'index off'`, the logger's first `index off` begins a cycle, and the levels after it count as changes. I approved from the top, and answered `Y` when the second cycle looked faulty. A jam at `cap_done on` then named five changes, with that one last. This extends the second review's case 2.
4. **A signal that's normally on, and went off in an earlier cycle, isn't shown at all.** With `air_ok` on throughout the approved cycles, `17.800 air_ok off`, and a stall in cycle 5, that cycle's chart has no row for the air, and its verdict has no fault.
5. **Half a line at the log's end gives no warning.** With `16.600 cap_done o` left there, as by a logger that has died or not flushed, `cap_done on` is blamed. A log whose lines end in CR alone is all one such line, and just says "No cycle is running".
6. **Trimming the log counts as a restart,** even by renaming, as in `tail -n 50 log > new && mv new log`. The kept cycles are listed twice. When only heartbeats were kept, a stall gave way to "No cycle is running".
7. **Long names are cut at the end, where they differ.** At 80 columns, with names like `Line1.Bottler.Inputs.Main_cap_done`, every row of the chart read `Line1.Bottler.Inputs.Main…`. The stall's box has the whole name.

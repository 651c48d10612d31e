# Notes

## Open questions
None.

## Rules that must always hold
1. A signal is shown as clear only if every train, at the speed it's permitted at the first warning, stops by the signal, counting the speed that it gains on a fall before its brakes act.
2. Each signal is judged by the train that needs the most room, and that train is named.
3. The slope that helps or hinders the brakes is the average under the train's whole length.
4. A speed limit holds until the train's tail has cleared it.
5. A required distance is rounded up to a whole meter, never down, and no further.
6. A missing gradient gives an unknown margin. It's never taken as level.
7. Jumping visits every signal once, smallest margin first.
8. A signal's first warning is the post that its row names, or else the nearest one before it.
9. Every train, gradient, limit, signal and distant in the file reaches the layout once and unchanged, or the file is refused.
10. No train is given less room than it would need if it held its speed during its delay.
11. No train, gradient, limit, signal or distant is ever lost to a comment.
12. After any moves, every verdict, distance and rank is what saving and reopening would show.
13. Saving changes only the moved posts' positions, and never leaves a half-written file.
14. `f` never makes a verdict worse, and never passes over a nearer place that would do.
15. No move changes a signal's first warning.
16. The program writes no file but the layout, bar a temporary one for that save. It leaves a layout that has changed since it was read or last saved as it is.
17. `R` never writes to the file.
18. `R` never drops an unsaved move, or overrules a position that was changed in the file, without saying so.
19. Every move that `R` dropped is listed on quitting, with the position that the user had.
20. No message is crowded out by the diagram, the verdict or the tables.

## Other rules
- The fall that a train gains speed by is found by taking its head at each whole meter from the warning on, keeping the steepest so far, and stopping after the first meter that's at or past where the brakes would act with that fall. It gains that speed even past its limit or its top speed. A rise earns nothing during the delay, since the train may be under power.
- Any allowance for rotating mass or poor adhesion belongs in the braking figures.
- "From km/h" is the speed where the required distance begins, and a drawn curve doesn't rise above it, even if the train does.
- A train is warned at the full speed that it's permitted there, even just before a lower limit, and may be at full speed as soon as its tail clears one.
- A margin needs all the gradients under the train, from its tail at the warning to the signal, and further back if it needs more room than that. No slope is ever assumed for a gap, however credible, so "unknown" can stand for a warning that's far too late.
- A margin is how far the warning could move, and not the overrun. A warning that's passed just as the tail clears a low limit is "too late by 1 m", though the train would overrun by hundreds. Moving a warning back by its margin can take it out of a limit, and make it too late for a faster train. A signal with no warning is given the distance that's nearest to it, which may be from a low limit there.
- Where limits or falls change, a warning can be in time at one place and too late further back. The change next to the warning counts, so a margin is how far that warning could move toward the signal, or the least that it has to move back. A train that's warned inside a limit may therefore be given a distance that starts from a higher speed, after the limit.
- A limit holds with the head exactly at its start, and no longer with the tail exactly at its end. Where limits overlap, the lowest holds. Where there's none, a train runs at its top speed.
- A margin of 0 m is clear. Of trains that need the same room, the first in the file is named. Trains that can't stop all count as needing the same.
- If one train's need is unknown, so is the signal's margin. But if a train overruns, and has gradients from its tail at the warning to the signal, the warning is counted as too late, with the least that it's short by.
- If a train would roll past the signal even from a stand somewhere on the approach, the verdict is "can't stop", whatever else is missing. If the warning is too late, the approach goes back to where one would be in time. That takes the gradients from its tail there to the signal, so a steep fall with a gap after it is unknown.
- A post at the same position as a signal doesn't warn of it. If the nearest posts before it share a position, the last in the file is named.
- A signal with nothing before it has no warning, and is counted as unknown.
- The order is: can't stop, too late, unknown, no warning, clear. A margin that isn't known is placed by the most that it could be. Ties keep their order along the line, and jumping goes round at either end.
- Jumping keeps the whole route in view if it's there, and otherwise zooms to the new approach. The whole route is what the approaches and distants cover.
- Choosing a train changes the curves that are drawn, and never a verdict.
- Where a column covers several stretches, it shows the lowest limit, any gap or else the steepest fall, and the worst signal. Each dot of the graph's line of permitted speed has the lowest that its train is permitted in that stretch. A clear signal's curve is left out if it's narrower than a column and a half, unless it's selected.
- A stopping curve is in front of the line of permitted speed, and may cover a dip in it.
- Below 70 columns, the table of trains is left out. Below 24 rows, the foot has only its first row of keys.
- The selected signal's verdict and its reason wrap onto more rows if they have to, so its names are given in full there. The tables and the legend cut long names short.
- A file with any mistake is refused, with its line and exit code 1. That includes overlapping gradients, a name used twice, a number that would have to be rounded, and a line break other than LF or CR LF, even in a comment or in quotes.
- A file that isn't UTF-8 is refused with the line of its first bad byte, ahead of any other mistake, and the message says to save it as UTF-8.
- A comment that begins with a quote is split into cells like any row, so a quote that isn't closed on its line, or isn't around a whole cell, refuses the file. One that begins with `#` may have any quotes.
- Posts that share a position move together, and each counts as unsaved. A step stops 1 m short of the next post, or at the end of the range of positions.
- While a post is held, `+`, `-`, `r`, `t` and the help leave it held, and it stays in view. Any other command puts it down first, so `u` then undoes that very move. A key that's no command leaves it held.
- The held post's mark is in front of any signal in its column. The signals that it is or warns are listed by their rank now, worst first.
- The whole route follows the moves, and stays in view if it's there.
- For `f`, verdicts go from better to worse as clear, unknown or no warning, too late, can't stop. It compares verdicts and not margins, so a signal that's too late may become later still. Of two places equally near, it takes the one further back.
- A move that ends where it began isn't undone, since it doesn't count. Undoing goes back past a save, to the layout as opened, or as the latest `R` that read the file left it.
- A moved position is saved as a plain number, within any quotes and spaces that it had. A post that's back where it was when the file was last read gets its old spelling back, such as `+0100`.
- A file has changed if its bytes have, whatever its date. One that has been removed isn't made again.
- There are unsaved moves only if a post isn't where the file has it. `q` warns of them from the help too. The key that declines to quit also acts, so `q` and then `s` saves.
- `R` takes everything from the file but the unsaved moves. A moved post is known by its name, even if it has changed from a signal to a distant or back.
- `R` drops a move only if its post has gone, or if keeping it would give a signal another first warning than the file does. If the moves can't all be kept, it keeps those that it can, a position or a post at a time.
- As a reason for dropping a move, a renamed post has gone from the file. A move that would leave a signal no longer beyond the warning that it names would change a first warning.
- A message about several dropped moves, or several disagreements, counts them, and names as many posts as fill about two rows.
- A disagreement is a kept move whose post has a new position in the file, other than the move's. Only the `R` that finds the new position reports it. If a post has two before the screen could be seen, the screen has the later, and quitting prints both.
- After `R`, the selected signal and the chosen train are found by name, and the same stretch is in view, or the whole route if that was. If the signal has gone or become a distant, the worst is selected as by `w`. A train that has gone is no longer chosen.
- If `R` can't read the file, or finds a mistake, it says why and changes nothing, beyond putting a held post down. A pipe or a device isn't read again.
- A message stays until the next key. One about dropped moves or disagreements also outlasts keys that were typed before it could be seen.
- The help covers a message if it was opened ahead of it, and the message waits until it's closed.
- What's printed on quitting is a record of each `R`, so a dropped move is listed even if it has been made again since. Within one `R`, dropped moves come before disagreements. It's also printed if a signal such as SIGTERM ends the program.
- Esc is a key by itself, however soon the next follows, within the limit that README.md gives. So Alt and a letter are read as Esc and that letter.
- There's one direction of travel. The other needs a file of its own.

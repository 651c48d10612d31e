# Notes

## Rules that must always hold

### Braking and verdicts
1. A signal is shown as clear only if every train, at the speed it's permitted at the first warning, stops by the signal, counting the speed that it gains on a fall before its brakes act.
2. No train is given less room than it would need if it held its speed during its delay.
3. The slope that helps or hinders the brakes is the average under the train's whole length.
4. A speed limit holds until the train's tail has cleared it.
5. A required distance is rounded up to a whole meter, never down, and no further.
6. A missing gradient gives an unknown margin. No slope is ever assumed for it, level or otherwise.
7. Each signal is judged by the train that needs the most room, and that train is named.
8. Jumping visits every signal once, smallest margin first.

### The layout file
9. Every train, gradient, limit, signal and distant in the file reaches the layout once and unchanged, or the file is refused. None is ever lost to a comment.
10. A signal's first warning is the post that its row names, or else the nearest one before it.

### Moves
11. After any moves, every verdict, distance and rank is what saving and reopening would show.
12. No move changes a signal's first warning.
13. `f` never makes a verdict worse, and never passes over a nearer place that would do.

### Saving and reading again
14. Saving changes only the moved posts' positions, and never leaves a half-written file.
15. Only a save writes, so `R` never does. It writes no file but the layout and a temporary one, and it leaves a layout that has changed since it was last read or saved as it is.
16. `R` never drops an unsaved move, or keeps one over a position that was changed in the file, without saying so. Every dropped move is listed on quitting too, with the position that the user had.
17. No message is crowded out by the diagram, the verdict or the tables.

## Other rules
These are the rules that neither SPEC.md nor README.md gives.

### Assumptions about braking
- A train is warned at the full speed that it's permitted there, even just before a lower limit, and may be at full speed as soon as its tail clears one.
- A limit holds with the head exactly at its start, and no longer with the tail exactly at its end.
- The fall that a train gains speed by is found by taking its head at each whole meter from the warning on, keeping the steepest so far, and stopping after the first meter that's at or past where the brakes would act with that fall. It gains that speed even past its limit or its top speed.
- A rise earns nothing during the delay, since the train may be under power.
- Any allowance for rotating mass or poor adhesion belongs in the braking figures.

### Margins and verdicts
- A margin is how far the warning could move toward the signal, or the least that it has to move back, and 0 m is clear. Where limits or falls change, a warning can be in time at one place and too late further back, and the change next to the warning is the one that counts. That has four consequences:
  - A margin isn't the overrun. A warning that's passed just as the tail clears a low limit is "too late by 1 m", though the train would overrun by hundreds.
  - Moving a warning back by its margin can take it out of a limit, and make it too late for a faster train.
  - A train that's warned inside a limit may be given a distance that starts from a higher speed, after the limit.
  - A signal with no warning is given the distance that's nearest to it, which may be from a low limit there.
- A margin is unknown unless every train has all the gradients under it, from its tail at the warning to the signal, and further back if it needs more room than that. But if a train overruns, and has gradients from its tail at the warning to the signal, the warning is counted as too late, with the least that it's short by.
- For "can't stop", the approach of a warning that's too late goes back to where one would be in time. A steep fall with a gap after it is only unknown. Trains that can't stop all count as needing the same room.
- A signal with no warning is counted as unknown.

### The layout file
- A post at the same position as a signal doesn't warn of it. If the nearest posts before it share a position, the last in the file is named.
- The mistakes that refuse a file include overlapping gradients, a name used twice, a number that would have to be rounded, and a line break other than LF or CR LF, even in a comment or in quotes.
- A file that isn't UTF-8 is refused with the line of its first bad byte, ahead of any other mistake, and the message says to save it as UTF-8.
- A comment that begins with a quote is split into cells like any row, so a quote that isn't closed on its line, or isn't around a whole cell, refuses the file. One that begins with `#` may have any quotes.

### The diagram and the tables
- The whole route is what the approaches and distants cover, and it follows the moves. If it's in view, it stays in view after a jump, a move or `R`. Otherwise a jump zooms to the new approach.
- "From km/h" is the speed where the required distance begins, and a drawn curve doesn't rise above it, even if the train does.
- Where a column covers several stretches, it shows the lowest limit, any gap or else the steepest fall, and the worst signal. The held post's mark is in front of any signal.
- Each dot of the graph's line of permitted speed has the lowest that its train is permitted in that stretch. A stopping curve is in front of that line, and may cover a dip in it.
- A clear signal's curve is left out if it's narrower than a column and a half, unless it's selected.
- The selected signal's verdict and its reason wrap onto more rows if they have to, so its names are given in full there. The tables and the legend cut long names short.
- Below 70 columns, the table of trains is left out. Below 24 rows, the foot has only its first row of keys.

### Keys and moves
- Esc is a key by itself, so Alt and a letter are read as Esc and that letter.
- A held post stays in view. The signals that it is or warns are listed by their rank now, worst first.
- A key that's no command leaves a post held. `u` puts it down first, and so undoes that very move.
- A step stops 1 m short of the next post, or at the end of the range of positions.
- For `f`, verdicts go from better to worse as clear, unknown or no warning, too late, can't stop.
- A move that ends where it began isn't undone, since it doesn't count.

### Saving and quitting
- There are unsaved moves only if a post isn't where the file has it. `q` warns of them from the help too. The key that declines to quit also acts, so `q` and then `s` saves.
- A moved position is saved as a plain number, within any quotes and spaces that it had. A post that's back where it was when the file was last read gets its old spelling back, such as `+0100`.
- A file has changed if its bytes have, whatever its date. One that has been removed isn't made again.

### Reading again
- Moved posts, the selected signal and the chosen train are found by name, so one that's renamed has gone. A moved post is found even if it has changed from a signal to a distant or back. If the selected signal has gone or become a distant, the worst is selected as by `w`.
- A move changes a first warning if keeping it would give a signal another one than the file does, or leave a signal no longer beyond the one that it names. If the moves can't all be kept, `R` keeps those that it can, a position or a post at a time.
- Only the `R` that finds a post's new position reports a disagreement, and there's none if that position is the move's own.
- A pipe or a device isn't read again.

### Messages
- A message stays until the next key. One about dropped moves or disagreements also outlasts keys that were typed before it could be seen, and waits behind the help if that was opened ahead of it.
- A message about several dropped moves, or several disagreements, counts them, and names as many posts as fill about two rows. If a post has two disagreements before the screen could be seen, the screen has the later.
- What's printed on quitting is a record of each `R`, so a dropped move is listed even if it has been made again since. Within one `R`, dropped moves come before disagreements. It's also printed if a signal such as SIGTERM ends the program.

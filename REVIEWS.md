# Reviews
The bugs in the first two reviews have been fixed, and the owner has settled their questions. README.md and NOTES.md say what holds today.

## 2027-01-07, after "Read the file again without quitting"
One small bug, on very short screens. I saw no wrong verdict, damaged file or panic.

### What I tried
All of it was in the built program, on a terminal.

- The ticket's seven cases, and Ctrl-Z, an edit, `fg` and `R`.
- `R` on a file that was empty, cut short, doubled, UTF-16, removed, a folder or a pipe. `R` after a moved post was renamed, passed or joined by another, and with 110 moves dropped at once.
- Keys typed ahead of a slow `R`, on lines of 500 km and 3,000 km with ten trains.
- Saving through a symbolic link, with that link then changed, with a hard link, and from two copies of the program. I couldn't try a file that I had no right to write.
- Several hundred random layouts, a third of them at the ends of the ranges, with odd quotes and line endings. Each had 150 random keys, clicks, resizes and edits. These only looked for a panic or a hang.
- Control characters and long names, screens from 6 rows up, and `f` on a 30 km approach.

### Bugs
1. **On a screen of 7 rows or fewer, `R` drops a move without saying so.** This is minor, since the diagram doesn't fit there either, but a pane under an editor can be that short.
   - Input: open the sample at 80 by 7. Press `M`, `f`, Enter. Remove A13's row from the file, and press `R`. Wait a moment, and press `q`.
   - Right answer: the program says that A13's move was dropped. The ticket and rule 18 in NOTES.md say that `R` never loses an unsaved move without saying so, and they leave out no size of screen.
   - What it did: the last row says "Read the file again.", with a "…" at its far end, and nothing mentions the move. `q` quits at once with exit code 0, and prints nothing. It's the same at 60 and 40 columns. From 8 rows up, the message is shown.

### For the owner to decide
These follow the ticket, README.md or NOTES.md, but could hurt a user. I saw each one.

1. **Should a dropped move's message stay until it's acknowledged?** Any key clears it after about 50 ms. With the moves and the edit of bug 1 at 80 by 24, press `R` and then `s`, `R` or `q` a tenth of a second later. The message is gone before it can be read, and `q` prints nothing on the way out.
2. **Should a dropped move be recoverable?** The message doesn't say where the post was, or why its move was dropped. Press `n`, `m`, `f`, Enter, cut the file short before K27's row, and press `R`. K27's move is dropped, and neither `u` nor `R` on the mended file brings it back. Renaming a post loses its move too. Of 110 dropped moves, 97 are only counted, and no key lists them.
3. **Should `R` keep a move that changes a first warning?** This is the open question in NOTES.md. After `M`, `f`, Enter, adding `distant, A13R, 12000` and pressing `R` drops A13's move, though A13 is still in the file.
4. **Should `R` mention it when the file and a move disagree?** After `M`, `f`, Enter, change A13 to 11500 in the file. `R` says only that it read the file, and `s` writes 11891 over the 11500. The other way round, an editor that writes its old copy over a saved move takes that move back, `R` doesn't mention it, and `u` can't restore it. The ticket's cases 4 and 7 ask for both.
5. **Should `f` be allowed to make a late warning much later?** Take `train, X, 200, 160, 0.7, 3` on level track, with a distant at 0 and signals A at 1500 and B at 1700. `M`, `f` clears B, and takes A from 45 m short to 1,390 m short. The screen does show both margins.
6. **Should a save keep a hard link?** It replaces the file, so another hard link to it keeps the old positions, without a word.
7. **Should Ctrl-C warn of unsaved moves?** It quits at once, and doesn't say that any were lost.

You've already settled two more, and they work as NOTES.md says. With train X warned 300 m before a signal, the margin is "too late by 1 m" if its tail has just cleared a limit of 40, though it needs 1,545 m from full speed. With no limit, and one meter of gradient missing just before the signal, it's "unknown".

## 2027-01-07, a second look at the same code
One more small bug, in reading keys. I saw no wrong verdict, damaged file or panic. The code hasn't changed since the review above, so its bug and its questions still stand.

### What I tried
All of it was in the built program, on a terminal.

- 210 random layouts with changing slopes, overlapping limits and up to three trains, before and after moving and saving. In all 1,680 verdicts, the margin, the named train and each train's need matched a separate model of the rules. The order was right too. These had no gaps or runaways.
- 2,100 files with stray quotes, odd spaces and control characters in a signal's row. All but 177 were refused. In those 177, a move and a save changed only the position.
- The mouse, a paste, function keys, Shift and Ctrl with the arrows, and the help, while a post was held. Esc with other keys close behind it.
- Saving with a limit on file size, a lock on the file, a mode and attributes to keep, and a file name of 255 bytes or in Latin-1. `R` and `s` after the file or its folder was replaced. I didn't try a file that I had no right to write either.
- A layout from a pipe or a descriptor, input or output that isn't a terminal, and SIGHUP, SIGTERM and SIGQUIT.
- Screens from 0 by 0 to 1,000 by 500, wide characters in names, the deepest zoom, and `f` on approaches of up to 100 km, which took 3.4 s.

### Bugs
1. **Esc is lost if `[` comes close behind it, so a canceled move stays and can be saved.** This is minor, since the screen still shows the post as held. The two keys have to come within about 50 ms, or both be typed while the program is busy.
   - Input: open the file below. Press `M` and `<`. Press `f`, which takes about a second, and meanwhile Esc and then `[`, a quarter of a second apart. Wait, and press `s`.

     ```csv
     train, Ore, 2000, 80, 0.2, 20
     gradient, -200000, 200000, -19.9
     distant, D, 0
     signal, A, 30000
     ```
   - Right answer: Esc puts D back at 0, and `s` has nothing to save. NOTES.md says that "Esc is always a key by itself, however soon the next follows". That's what happens with `]` or `p` in place of `[`.
   - What it did: neither key acted, and D was still held at -0.100 km. `s` said "Saved, with 1 post moved.", and the file had `distant, D, -100`.
   - On the sample, press `M` and `f`, and then Esc and `[` 40 ms apart. A13 stays held at 11.891 km. At 70 ms apart, it goes back.

### For the owner to decide
I saw each one.

1. **Is it acceptable that a save can lose another program's write?** README.md says that it can. I added a signal's row to the sample from 0 to 10 ms after pressing `s`. In 2 of 40 tries the row was gone, and the screen said "Saved". That's out of a person's reach, but not of an editor that saves by itself.
2. **Should the table of trains give the speed at the real warning?** NOTES.md says that "From km/h" is the speed at the warning, but it's the speed where the required distance begins. The sample's K19 is warned by A17, inside a limit of 50, and the table has 120 for the Express and 80 for the Stone train. Another line of NOTES.md allows that, and the margins are right, but the two lines read as if they disagree.
3. **Should Ctrl-C interrupt a slow `R`?** README.md says that it quits at once, but it waits for `R` to finish. With ten trains, that was 0.2 s on 500 km, and 10 s on 9,000 km. I don't count it as a bug, since it takes so long a line to notice.

You've already settled two more, and they work as NOTES.md says. Moving a warning back by its margin took a signal from 93 m short for a slow train to 452 m short for a fast one, which it took out of a limit. A signal with no warning, 100 m into a limit of 20, says that a train with a top speed of 160 needs 39 m.

# Braking distance line diagram
This program helps a signaling engineer check that every train could stop after its first warning. It draws each train's stopping curve backward from each signal of a draft layout, over the real gradients, and shows where the warning comes too late. You can then move a signal or its warning, see what that does, and save it.

## Finding and mending a late warning
The program needs a UTF-8 terminal whose font has braille, and is best at 80 by 24 or more. These commands build it and open a copy of the sample:

    stet build
    cp layouts/kestrel-bay.csv tmp/draft.csv
    tmp/main tmp/draft.csv

It starts with the worst signal selected. Press Enter to zoom to that approach, where A13 warns of A15 too late for the stone train:

```text
Aldermoor to Kestrel Bay                         2 too late  2 unknown  12 clear
  km/h ⠒⠒ permitted for Stone train  ⠒⢄ stopping  ⣿⣿ too late  ⠒⢄ other trains
   160                             ┊
                               ⣀⣀⣀⣀⣀⣀⣀⣀⣀     ⠒⠒⠒⠒⠒⠒⠶⠶⠶⢶⣦⣤⣤⣀⣀⣀
    80 ⠤⠤⠤⠤⠤⣄⣀⣀⣀⣀⣀⠤⠤⠤⠤⢠⣤⣤⣤⣤⣤⣤⣤⣤⣤⣤⣤⣤⡤⢤⣀⣀⣀⣀⣀⣀⣀⡀⠒⠒⠒⠒⠲⠤⠤⠤⠤⢤⣀⣀⣈⣉⡉⠙⠛⠛⠶⠶⢦⣤⣄⣀⠤⠤⠤⠤⠤⠤⠤⠤⠤⠤⠤
                 ⠈⠉⠉⠉⠙⢸⣿⣿⣿⣿⣿⣿⣿⣿⣿⣿⣿⣿⡇        ⠉⠉⠉⠉⠉⠉⠉⠙⠒⠒⠒⠒⠒⠒⠦⠤⠤⠤⠤⢤⣀⣀⣀⣀⡀⣟⣳⡶⣤⣀
     0                ⢸⣿⣿⣿⣿⣿⣿⣿⣿⣿⣿⣿⣿⡇                                ⠉⠉⠉⠓⠒⠲⢤
Signal                            A13                                    A15
       ───────────────█████████████●━━━━━━━━━━━━━━━━━━━━━━━━━━━━━━━━━━━━━━●─────
Margin                          warning                                -509 m
 Limit ├──────────────────────────────────120───────────────────────────────────
       ⣿⣿⣿⣿⣿⣿⣿⣿⣷⣶⣶⣶⣶⣶⣶⣶⣶⣶⣶⣶⣶⣶⣶⣶⣶⣶⣤⣤⣤⣤⣤⣤⣤⣤⣄⣀⣀⣀⣀⣀⣀⣀⣀
Height ⣿⣿⣿⣿⣿⣿⣿⣿⣿⣿⣿⣿⣿⣿⣿⣿⣿⣿⣿⣿⣿⣿⣿⣿⣿⣿⣿⣿⣿⣿⣿⣿⣿⣿⣿⣿⣿⣿⣿⣿⣿⣿⣿⣿⣿⣿⣿⣿⣿⣿⣿⣷⣶⣶⣶⣶⣶⣶⣶⣶⣤⣤⣤⣤⣤⣤⣤⣤⣄⣀⣀⣀⣀
     ‰ ├───────────-9───────────├──────────────────────-18──────────────────────
    km       ╵11.5       ╵12         ╵12.5        ╵13         ╵13.5       ╵14
 A15 at 14.000 km: TOO LATE by 509 m for Stone train
 A13 warns 1,600 m before it. Stone train needs the most room, 2,109 m.
  # Signal          Margin    Train              From km/h     Needs      Margin
  1 A15             -509 m┃ ▸ Stone train               80   2,109 m      -509 m
  2 K27              -77 m    Intermodal               100   1,772 m      -172 m
  3 K25            unknown    Express                  120   1,197 m      +403 m
  4 K23            unknown    Local                    120     978 m      +622 m
n/p jump  ←→ scroll  +/- zoom  enter approach  r route  t train  ? help  q quit
m move the signal  M move its warning  u undo  s save  R read the file again
```

1. Press `M` to pick up the warning, A13.
2. Press `f` to find it a place. It moves back to 11.891 km, and A15 is "clear by 0 m".
3. Press `s`. The screen says "Saved, with 1 post moved."
4. Press `q` to quit. The copy now has `signal, A13, 11891`, and nothing else in it has changed.

## The layout file
A layout is UTF-8 text, with comma-separated rows in any order:

```csv
title, Branch line

# name, length in m, top speed in km/h, braking on the level in m/s², delay before it acts in s
train, Local, 70, 120, 0.8, 2
train, Freight, 500, 80, 0.3, 10

# from, to, per mille (positive where the line rises)
gradient, -600, 2000, 0
gradient, 2000, 4000, -7.5

# from, to, km/h
limit, 0, 4000, 100

# name, position, and optionally the name of the signal's first warning
distant, B1R, 200
signal, B1, 1400
signal, B3, 2500
signal, B5, 3200, B1
```

Signals and distants are both called *posts*. A signal's *first warning* is the nearest post before it, unless it names another, as on a four-aspect line. A distant only warns, and isn't judged. Positions are whole meters, and trains run toward higher ones.

A name that has a comma goes in double quotes. Blank lines and comments are skipped. A comment is a line that begins with `#`, or whose first cell is in quotes and begins with `#`, as a spreadsheet saves it. A file with any mistake is refused, with the mistake's line and exit code 1.

## How a signal is judged
A train is warned at the highest speed that it's permitted. Throughout its delay, it accelerates at 9.81 m/s² times the steepest fall that it meets before its brakes act, averaged under its length. If it meets no fall, it holds its speed. Then it slows at its braking figure plus 9.81 m/s² times the average slope under it.

A train's *required distance* is how near the signal that warning can be. The *margin* is the distance from the first warning to the signal, less the largest required distance. Before you rely on a margin, read "Assumptions about braking" and "Margins and verdicts" in NOTES.md.

## The keys
| Key | What it does |
|-|-|
| `n` `p`, or ↓ ↑ | Select the next or previous signal by smallest margin, going round at either end |
| `w` | Select the worst signal |
| `]` `[` | Select the next or previous signal along the line |
| Enter, `r` | Zoom to the selected approach, or to the whole route |
| `+` `-` | Zoom in or out |
| ← →, or `h` `l` | Scroll |
| `t` | Show each train's curves in turn, which changes no verdict |
| `m`, `M` | Pick up the selected signal, or its first warning |
| `u` | Undo the latest move, even past a save, but not past an `R` that read the file |
| `s` | Save the moves to the layout file |
| `R` | Read the layout file again, and keep the unsaved moves |
| `?` | Show the help |
| `q` | Quit. With unsaved moves it warns, and a second `q` quits. Ctrl-C quits without a warning |

### Moving a post
The post that you hold is marked ◆, and the verdicts, curves and order follow each step. Under the diagram are its position, and the margin then and now of each signal that it is or warns. Posts that share a position move together, and none passes another.

| Key | What it does while a post is held |
|-|-|
| ← →, `,` `.`, `<` `>` | Move it back or on by 10 m, 1 m or 100 m |
| `f` | Take it to the nearest place, within 2,000 m, where the selected signal is clear and no signal's verdict is worse |
| Enter, Esc | Put it down, or back where it was picked up |
| `+` `-` `r` `t` `?` | Act as usual. Any other command puts it down first |

The title counts the posts that aren't where the file has them. Saving changes only their positions. If the file has changed or can't be written, it's left as it is, and your moves are kept.

### Reading the file again
After you've edited the file, `R` takes everything from it, except that a post that you've moved and not saved stays where you have it. The selected signal, the chosen train and the zoom stay too, and a train that has gone is no longer chosen. If the file can't be read or has a mistake, the screen says why, and the layout, your moves and `u` are as they were.

A move can *clash* with the file in two ways, and the screen reports both:

- A move is *dropped* if its post has gone, or if it would now change a signal's first warning. The message says where you had the post, and why it couldn't stay.
- There's a *disagreement* if you've also changed that post's position in the file since it was last read or saved. The message gives both positions. The move wins, and `s` will write over your edit.

With several of one kind, the screen only names or counts the posts. When you quit, every clash is printed in full on standard error, earliest first, whether or not the screen showed it.

## What's proved
The compiler has proved each statement in this section for every input. The proofs are about what the program works out, and don't reach the screen.

**Reading the file.** If a file is accepted:

- Each train, gradient, limit, signal and distant in it is in the layout once, with the values in its row, and the layout has no others. Only comments and blank rows are skipped.
- A signal's first warning is a post before it: the one that its row names, or else the nearest. It has none only if nothing is before it.

**The verdicts.** These hold for the way of braking that's described above, which src/physics.stet defines.

- On a steady slope, it gives the textbook's distance, v t + a t² / 2 + (v + a t)² / (2 (b + g i)). There v is the speed, t the delay, b the braking figure, g is 9.81 m/s² and i the slope, and a is -g i on a fall and 0 on a rise.
- The slope that's used is the average under the train's whole length.
- The speed at the warning is the lowest of the train's top speed and every limit that its head has reached and its tail hasn't cleared.
- A train stops from its required distance, and not from a meter less. It may not stop from further back, if it's permitted a higher speed there, or meets a steeper fall.
- No train is given less room than it would need if it held its speed during its delay.
- A signal is clear exactly when it has a warning, every train stops in time from there, and none would roll past the signal from a stand on the way. That takes a gradient under the whole of each train, all the way.
- The train that needs the most room sets the margin and is named. Of trains that need the same, it's the first in the file. A train whose need is unknown may need more still.
- If a warning is called too late, the train that's named doesn't stop in time.
- A signal has no exact margin if a gradient is missing under any train between its warning and the signal. A train's need is only called unknown because of a missing gradient.
- If a train would roll past the signal from a stand on the approach, the verdict is "can't stop". If it overruns from the warning, the verdict is that or "too late". Both hold despite a gap elsewhere, if the gradients reach from the signal back to that train's tail. If they don't, "unknown" can stand for a warning that's far too late.
- Each train's curve is exactly as long as its required distance, if that's known, and never goes over a missing gradient.

**The order.**

- The signals are ranked: can't stop, too late, unknown, no warning, clear. Within those, the smallest margin is first, and ties keep their order along the line. A margin that isn't known is placed by the most that it could be.
- Jumping either way from any signal visits each one once in a round. Forward from the worst, it follows that ranking.

**Moves.**

- A move changes the position of the posts at one place, and nothing else in the layout.
- The room that's worked out for a move ends just short of the next post, or at the end of the range of positions.
- After any moves, every verdict, distance and rank is that of a fresh review of the moved layout, and the statements on verdicts and their order still hold.
- A place that's found for `f` is within 2,000 m and short of the next post. The selected signal is clear there, and no signal's verdict is worse, though one that's already too late may become later.
- No nearer place would do, nor one as near and further back. If none is found, no other place in reach would do.

**Saving and reading again.** These go by the program's own record of what the file holds.

- Nothing but a save writes to any file, and the code that handles keys saves only for `s`.
- A save only writes if there's an unsaved move, and only if the file still holds what was last read or saved.
- After `R`, each unsaved move is either kept, or listed as dropped with the position that you had. Each post whose position has changed in the file is either there, or listed as a disagreement with both positions.
- Nothing that moves, saves, reads again or clears a message takes a clash off that list, or changes its order.
- Keeping moves doesn't alter the title, the gradients, the limits or the trains.
- If `R` says that it read the file, there's nothing left to undo. Otherwise, once any held post is down, it changes nothing but the message.

## What's checked as it runs
These aren't proved in advance, but the program checks them every time.

- No arithmetic overflows. That's also tested at the ends of the ranges.
- A layout's signals and distants are in order along the line.
- The text to be saved reads back as exactly the layout on the screen, before anything is written.
- The moves that `R` keeps change no first warning.

## What's only tested
Nothing in this section is proved. It's tried on examples or on random inputs, so a mistake could hide in a case that wasn't tried.

- **Braking.** Over changing slopes, the distances match a train that's driven forward in time. They leave room for one that gains speed by each fall only while it's on it.
- **The file.** A valid file is accepted, and a mistake is refused with the right line. An unusual line break can't hide a row in a comment.
- **Everything on the screen.** The words, numbers, colors and curves show what was worked out. The line of permitted speed reaches down to every limit, however short.
- **Small screens.** From 40 by 20, the verdict and its reason are shown in full with names of up to 60 columns, and every clash is named or counted. From 10 by 1, only a more important message crowds one out.
- **The keys.** Each does what the tables above say. A step never reaches the next post, so it changes no first warning.
- **Saving.** The program's record of what the file holds stays right, and only a key starts a save. A save leaves every byte but the moved positions. On a simulated disk, no crash, power cut or fault leaves half a file.
- **Reading again.** `R` ends with the file's new contents and the kept moves. It keeps all the moves if it can, and otherwise drops none that could be added to the rest.
- **Reporting clashes.** A dropped move has the right reason, and no clash is listed needlessly. The screen shows the clashes, and quitting prints them and nothing else.

## Limits
- The proofs stop at the library's functions that split text into lines and cells, read a number, and replace a file if it's unchanged. No proof rules out a panic, which is a failed check inside the program.
- Positions are within 10,000 km of 0. There's one direction of travel, so the other needs a file of its own.
- Curves are drawn from a few points each, though the numbers are exact.
- If the messages don't all fit on the screen, dropped moves get their rows first, and then disagreements.
- Another program's change in the very instant of a save can be lost.
- A save replaces the file with a new one, so its folder has to be writable, and any other hard link keeps the old contents.
- Ctrl-C waits for a slow `R` or `f` to finish.
- Esc and then `[` or `O` act as those two keys, however close together they come. But arrows and function keys begin the same way. So if a third key follows within about 50 ms, or all three are typed while the program is busy, they may be read as one such key or ignored, and a post stays held. Keys that spell the start of a terminal's reply, such as Esc, `]` and `1`, are ignored in the same way.

### Speed
Loading takes time in proportion to the length of the approaches and the number of trains. Each approach also goes through the list of limits a few times, which only shows when there are tens of thousands. With ten trains, 500 km of rising and falling line takes about a second, or two with a limit every 10 m, and 20,000 km about 30 seconds.

A step judges again only the signals that the post is or warns, so its time depends on their approaches. With ten trains on 500 km, it takes 15 to 40 ms with signals up to 5 km apart, and half a second if the whole 500 km is one approach. `f` takes a second or two if it has to try every place.

`R` takes as long as loading. If some move would change a first warning, it tries the moves one by one, and goes through all the posts each time. That only shows with tens of thousands of posts or thousands of moves: dropping 20 moves among 100,000 posts takes 5 seconds.

## The code
| In src/ | What it has |
|-|-|
| main | The command line, the terminal, and what's printed on quitting |
| measures, gradients, speed_limits | The line and the trains |
| physics, curve, braking | What stopping means, one curve, and the room that one train needs |
| series | The list in which a curve finds its steepest fall |
| judgment, review | The verdict on a signal, and the order of all of them |
| plan, search | A review with its curves, and the search for a place |
| layout_file, rewriting | Reading a layout from text, and putting new positions in that text |
| known_file | The file on the disk: what it holds, reading it again and saving to it |
| merging | Which unsaved moves can be kept when the file is read again |
| clashes | Finding the dropped moves and the disagreements, and the log of them |
| editor, focus, viewport | The moves, what the user is looking at, and the zoom |
| messages | What the screen has to say, and when each message goes |
| keys | What each key does |
| view, row_budget | The screen, and how its rows are shared |
| train_table, hold_panel, help, wording | The screen's panels and its words |
| diagram, speed_graph, outline, lanes, bands, height_graph, plot | The diagram's lanes |
| proofs/smaller_numbers, proofs/held_speed | Why a curve's arithmetic gives the answer that physics defines, and why gaining speed never saves room |
| proofs/rows, proofs/jumping, proofs/places | What it means to read a file faithfully, to visit every signal, and for a place to do |
| drafts.tests, disks.tests, sittings.tests, screens.tests | The tests' random layouts, fake disk, user at the screen, and screen cell by cell |
| screen_*.tests | The tests of the whole screen |

The scripts in test/ run the built program on a terminal. `stet prove --thorough` checks the proofs, and `stet test --thorough --scripts` runs all the tests.

# Braking distance line diagram
A full-screen terminal viewer for reviewing a draft signal layout. It draws each train's stopping curve backward from each signal, over the real gradients, and shows where the first warning comes too late. You can move a signal, see what that does, and save it, or correct the file in an editor and read it again.

    stet build
    tmp/main layouts/kestrel-bay.csv

It needs a UTF-8 terminal whose font has braille, and is best at 80 by 24 or more. Here is the sample's worst approach, after Enter:

```text
Aldermoor to Kestrel Bay                         2 too late  2 unknown  12 clear
  km/h ⠒⠒ permitted for Stone train  ⠒⢄ stopping  ⣿⣿ too late  ⠒⢄ other trains
   160                             ┊
                               ⣀⣀⣀⣀⣀⣀⣀⣀⣀     ⠒⠒⠒⠒⠒⠒⠶⠶⠶⢶⣦⣤⣤⣀⣀⣀
    80 ⠤⠤⠤⠤⠤⣄⣀⣀⣀⣀⣀⠤⠤⠤⠤⢠⣤⣤⣤⣤⣤⣤⣤⣤⣤⣤⣤⣤⡤⢤⣀⣀⣀⣀⣀⣀⣀⡀⠒⠒⠒⠒⠲⠤⠤⠤⠤⢤⣀⣀⣈⣉⡉⠙⠛⠛⠶⠶⢦⣤⣄⣀⠤⠤⠤⠤⠤⠤⠤⠤⠤⠤⠤
                 ⠈⠉⠉⠉⠙⢸⣿⣿⣿⣿⣿⣿⣿⣿⣿⣿⣿⣿⡇        ⠉⠉⠉⠉⠉⠉⠉⠙⠒⠒⠒⠒⠒⠒⠦⠤⠤⠤⠤⢤⣀⣀⣀⣀⡀⣟⣳⡶⣤⣀
     0                ⢸⣿⣿⣿⣿⣿⣿⣿⣿⣿⣿⣿⣿⡇                                ⠉⠉⠉⠓⠒⠲⢤
Signal                            A13                                    A15
       ───────────────█████████████●━━━━━━━━━━━━━━━━━━━━━━━━━━━━━━━━━━━━━━●─────
Margin                          warning                                -509 m
 Limit ├──────────────────────────────────120───────────────────────────────────
       ⣿⣿⣿⣿⣿⣿⣿⣿⣷⣶⣶⣶⣶⣶⣶⣶⣶⣶⣶⣶⣶⣶⣶⣶⣶⣶⣤⣤⣤⣤⣤⣤⣤⣤⣄⣀⣀⣀⣀⣀⣀⣀⣀
Height ⣿⣿⣿⣿⣿⣿⣿⣿⣿⣿⣿⣿⣿⣿⣿⣿⣿⣿⣿⣿⣿⣿⣿⣿⣿⣿⣿⣿⣿⣿⣿⣿⣿⣿⣿⣿⣿⣿⣿⣿⣿⣿⣿⣿⣿⣿⣿⣿⣿⣿⣿⣷⣶⣶⣶⣶⣶⣶⣶⣶⣤⣤⣤⣤⣤⣤⣤⣤⣄⣀⣀⣀⣀
     ‰ ├───────────-9───────────├──────────────────────-18──────────────────────
    km       ╵11.5       ╵12         ╵12.5        ╵13         ╵13.5       ╵14
 A15 at 14.000 km: TOO LATE by 509 m for Stone train
 A13 warns 1,600 m before it. Stone train needs the most room, 2,109 m.
  # Signal          Margin    Train              From km/h     Needs      Margin
  1 A15             -509 m┃ ▸ Stone train               80   2,109 m      -509 m
  2 K27              -77 m    Intermodal               100   1,772 m      -172 m
  3 K25            unknown    Express                  120   1,197 m      +403 m
  4 K23            unknown    Local                    120     978 m      +622 m
n/p jump  ←→ scroll  +/- zoom  enter approach  r route  t train  ? help  q quit
m move the signal  M move its warning  u undo  s save  R read the file again
```

| Key | What it does |
|-|-|
| `n` `p`, or ↓ ↑ | Next or previous signal, in order of smallest margin. `w` goes back to the worst |
| `]` `[` | Next or previous signal along the line |
| Enter, `r` | Zoom to the selected approach, or to the whole route |
| `+` `-` | Zoom in or out |
| ← →, or `h` `l` | Scroll |
| `t` | Show each train's curves in turn |
| `m`, `M` | Pick up the selected signal, or its first warning |
| `u` | Undo the latest move, even past a save, but not past an `R` that read the file |
| `s` | Save the moves to the layout file |
| `R` | Read the layout file again, and keep the unsaved moves |
| `?`, `q` | Help, quit. With unsaved moves, `q` warns, and a second `q` quits. Ctrl-C quits without a warning, but waits for a slow `R` or `f` to finish |

Messages get their rows before the rest of the screen does. If they don't all fit, dropped moves get theirs first, and then disagreements with the file.

## Moving a post
The post that you hold is marked ◆. The verdicts, curves and order follow each step. Under the diagram are its position, and the margin then and now of each signal that it is or warns:

```text
 ◆ A13 at 12.289 km, 111 m back
 A15 -509 m → -398 m  A13 +607 m → +501 m
```

| Key | What it does while a post is held |
|-|-|
| ← →, `,` `.`, `<` `>` | Move it back or on by 10 m, 1 m or 100 m |
| `f` | Take it to the nearest place, within 2,000 m, where the selected signal is clear and no signal's verdict is worse |
| Enter, Esc | Put it down, or back where it was picked up |
| `+` `-` `r` `t` `?` | As usual. Any other command puts it down first |

Esc and then `[` or `O` act as those two keys, however close together they come. But arrows and function keys begin the same way. So if a third key follows within about 50 ms, or all three are typed while the program is busy, they may be read as one such key or ignored, and the post stays held. Keys that spell the start of a terminal's reply, such as Esc, `]` and `1`, are ignored in the same way.

Posts that share a position move together, and none passes another. The title counts the posts that aren't where the file has them. Saving changes only their positions, and leaves every other byte. If the file has changed or can't be written, it's left as it is, and your moves are kept. Another program's change in the very instant of a save can still be lost. A save replaces the file with a new one, so its folder has to be writable, and any other hard link keeps the old contents.

## Reading the file again
After you've edited the file, `R` takes everything from it as it is now, except that a post that you've moved and not saved stays where you have it. The title then counts the posts that aren't where this file has them, and `s` saves them into it. The selected signal, the chosen train and the zoom stay. If that signal has gone, the worst is selected, and if that train has, none is chosen.

A move is dropped if its post has gone, or if it would now change a signal's first warning, as when the file has a new signal between the post's two places. The screen says where you had the post, and why it couldn't stay. With several, it names those posts, and counts any that don't fit.

```text
Read the file again.
A13's move to 11.891 km was dropped, because the post has gone from the file.
```

If you've also changed a moved post's position in the file, since it was last read or saved, the move still wins, and `s` will write over your edit. The screen says so. With several such disagreements, it names the posts, and counts any that don't fit.

```text
Read the file again.
A13 stays at 11.891 km, though the file now has 11.500 km.
```

When you quit, by `q` or Ctrl-C, every dropped move and every disagreement is printed on standard error, whether or not the screen showed it. Each has a line like those above, and the earliest `R` is first.

If the file can't be read or has a mistake, the screen says why, and the layout, your moves and `u` are as they were.

## The layout file
It's UTF-8 text, and has comma-separated rows in any order. Blank lines and comments are skipped. A comment is a line that begins with `#`, or whose first cell is in quotes and begins with `#`, as a spreadsheet saves it. A name that has a comma goes in double quotes. Positions are whole meters, within 10,000 km of 0, and trains run toward higher ones.

```csv
title, Branch line

# name, length in m, top speed in km/h, braking on the level in m/s², delay before it acts in s
train, Local, 70, 120, 0.8, 2
train, Freight, 500, 80, 0.3, 10

# from, to, per mille (positive where the line rises)
gradient, -600, 2000, 0
gradient, 2000, 4000, -7.5

# from, to, km/h
limit, 0, 4000, 100

# name, position, and optionally the name of the signal's first warning
distant, B1R, 200
signal, B1, 1400
signal, B3, 2500
signal, B5, 3200, B1
```

A signal's first warning is the nearest signal or distant before it, unless it names another, as on a four-aspect line. A distant only warns, and isn't judged.

## How a signal is judged
A train is warned at the highest speed that it's permitted. Throughout its delay, it accelerates at 9.81 m/s² times the steepest fall that it meets before its brakes act, averaged under its length. If it meets no fall, it holds its speed. Then it brakes, and its deceleration is its braking figure plus 9.81 m/s² times the average slope under it. Its *required distance* is how near the signal that warning can be. The *margin* is the distance from the first warning to the signal, less the largest required distance. NOTES.md has the assumptions, which a reviewer should read.

## What's proved
The proofs cover what the program works out. Which key does what, and what the screen shows, are only tested, except where a rule below says otherwise. No proof rules out a panic.

**Reading the file.** If a file is accepted:

- Each train, gradient, limit, signal and distant in it is in the layout once, with the values in its row, and the layout has no others. Only comments and blank rows are skipped.
- A signal's first warning is a post of the file that's before it: the one that its row names, or else the nearest. It has none only if nothing is before it.

These proofs stop at the library's functions that split text into lines and cells, and read a number from a cell.

**The verdicts.** These hold for every layout, and for the way of braking that's described above. src/physics.stet defines that. On a steady slope, it's proved equal to the textbook's distance, v t + a t² / 2 + (v + a t)² / (2 (b + g i)). There v is the speed, t the delay, b the braking figure, g is 9.81 m/s² and i the slope, and a is -g i on a fall and 0 on a rise.

- A signal is clear exactly when it has a warning, every train stops in time from there, and none would roll past the signal from a stand on the way. That takes a gradient under the whole of each train, all the way.
- If a warning is called too late, the train that's named doesn't stop in time.
- A signal's margin comes from the train that needs the most room, and that's the one named. Of trains that need the same, it's the first in the file. If a gradient is missing, a train whose need is unknown may need more than the one that's named.
- No train is given less room than it would need if it held its speed during its delay.
- The slope that's used is the average under the train's whole length.
- The speed at the warning is the lowest of the train's top speed and every limit that its head has reached and its tail hasn't cleared.
- A train stops from its required distance, and not from a meter less. It may not stop from further back, if it's permitted a higher speed there, or meets a steeper fall.
- A signal has no exact margin if a gradient is missing under any train between its warning and the signal. A train's need is only called unknown because of a missing gradient.
- If a train would roll past the signal from a stand on the approach, the verdict is "can't stop". If it overruns from the warning, the verdict is that or "too late". Both hold despite a gap elsewhere, if the gradients reach from the signal back to that train's tail. If they don't, "unknown" can stand for a warning that's far too late.

**The order.**

- The signals are ranked: can't stop, too late, unknown, no warning, clear. Within those, the smallest margin is first, and ties keep their order along the line. A margin that isn't known is placed by the most that it could be.
- Jumping either way from any signal visits each one once in a round. Forward from the worst, it follows that ranking.

**Moves.**

- A move changes the position of the posts at one place, and nothing else in the layout.
- The room that a post has to move in ends just short of the next post, or at the end of the range of positions. That a step stays in that room, so that the file would still give each signal the same first warning, is only tested.
- After any moves, every verdict, distance and rank is that of a fresh review of the moved layout. So the rules on verdicts and their order still hold.
- A place that's found for `f` is within 2,000 m and short of the next post. The selected signal is clear there, and no signal's verdict is worse, though one that's already too late may become later.
- No nearer place would do, nor one as near and further back. If none is found, no other place in reach would do.

**Saving and reading again.** These rules rely on the program's record of what the file holds, and so of which moves are unsaved. Keeping that record right is only tested.

- Nothing but a save writes to any file.
- The code that handles keys saves only for `s`, and never for `R`. That no other code starts a save is only tested.
- A save only writes if there's an unsaved move, and only if the file still holds what was last read or saved. The proof stops at the library's call that checks this and replaces the file.
- After `R`, each unsaved move is either kept, or listed as dropped with the position that you had. Its reason, and that no move is dropped needlessly, are only tested.
- After `R`, each position that has changed in the file is either taken, or listed as a disagreement with the file's position. That it's listed with your position too, and that nothing is listed needlessly, are only tested.
- Nothing that moves, saves, reads again or clears a message takes an entry off that list, or changes its order. That the screen shows the entries, and that quitting prints them, are only tested.
- Keeping moves doesn't alter the title, the gradients, the limits or the trains. That it alters no first warning is checked on every call. That `R` ends with the file's new contents, and with the other posts where the file has them, is only tested.
- If `R` says that it read the file, there's nothing left to undo. Otherwise, once any held post is down, it changes nothing but the message.

**The curves.** Before and after any moves, each train's curve at each signal is exactly as long as its required distance, if that's known, and never goes over a missing gradient. Its height and its drawing are only tested.

## What's only tested
- That a valid file is accepted, on random files, and that a mistake is refused with its line, on examples.
- That a file that isn't UTF-8 is refused with the right line, on random files.
- That an unusual line break can't hide a row in a comment, and that a spreadsheet's comment changes nothing, on random files.
- That braking over changing slopes matches a train that's driven forward in time, on random lines, and leaves room for one that gains speed by each fall only while it's on it.
- Everything on the screen, and which key does what. On random layouts and after random keys, the verdicts, trains, distances, colors and signals' marks are compared with the review, and each dot of the speed graph with a separate model. Curves are drawn from a few points each, but the numbers are exact.
- That the line of permitted speed reaches down to every limit, however short, at random zooms.
- That the verdict and its reason are shown in full, with names of up to 60 columns, on screens from 40 by 20.
- That saving leaves every byte but the moved positions, on random files with all kinds of quotes, spaces and line endings.
- That a crash, a power cut or a failing disk never leaves half a file, on a simulated disk.
- Picking up, stepping, putting back, undoing and saving, with the unsaved count and the margins then and now. After each of some random keys, they're compared with editing the file and opening it again. That also tests that no first warning changes, and that the held post stays in view. Quitting is tested on examples.
- That `R` keeps all the moves if they can all be kept, and otherwise drops none that could be added to the rest, on random layouts and moves. With random edits to the file between random keys, the review, the selection, the unsaved count and what's saved are compared with making the kept moves in the file and opening that.
- That quitting prints a line for each dropped move and disagreement, and nothing else, after random rounds of moves and edits. One run has 100,000 such lines.
- That only a more important message crowds one out, on screens from 10 by 1.
- That Esc and any one ASCII key behind it act as they would with a pause between them.
- That the screen names or counts every dropped move and disagreement, on screens from 40 by 20. Keys that are typed ahead of those messages, the zoom and the train after `R`, and files that can't be read are tested on examples.
- The limits and slopes that each column stands for are tested on random layouts. Their labels, the heights, the axis and the help are tested on examples.

## What's checked at run time
- Overflow, which is also tested at the ends of the ranges.
- That a layout's signals and distants are in order along the line.
- That the text to be saved reads back as exactly the layout on the screen. This is checked on every save, before anything is written.

## Speed
Loading takes time in proportion to the length of the approaches and the number of trains. Each approach also goes through the list of limits a few times, which only shows when there are tens of thousands. With ten trains, 500 km of rising and falling line takes about a second, or two with a limit every 10 m, and 20,000 km about 30 seconds.

A step judges again only the signals that the post is or warns, so its time depends on their approaches. With ten trains on 500 km, it takes 15 to 40 ms with signals up to 5 km apart, and half a second if the whole 500 km is one approach. `f` takes a second or two if it has to try every place.

`R` takes as long as loading. If some move would change a first warning, it tries the moves one by one, and goes through all the posts each time. That only shows with tens of thousands of posts or thousands of moves: dropping 20 moves among 100,000 posts takes 5 seconds.

## The code
| In src/ | What it has |
|-|-|
| measures, gradients, speed_limits | The line and the trains |
| physics, curve, braking | What stopping means, one curve, and the room that one train needs |
| series | The list in which a curve finds its steepest fall |
| proofs/smaller_numbers, proofs/held_speed | Why a curve's arithmetic gives the answer that physics defines, and why gaining speed never saves room |
| judgment, review | The verdict on a signal, and the order of all of them |
| plan, search | A review with its curves, and the search for a place |
| layout_file, rewriting, saving | Reading the file, putting new positions in its text, and writing it or reading it again |
| merging | Which unsaved moves can be kept when the file is read again, and the *clashes* to report: dropped moves and disagreements |
| proofs/rows, proofs/jumping, proofs/places | What it means to read a file faithfully, to visit every signal, and for a place to do |
| editor, focus, viewport | The moves, the selection and the zoom |
| keys | What each key does |
| view, messages, train_table, hold_panel, help, wording | The screen |
| diagram, speed_graph, outline, lanes, bands, height_graph, plot | The diagram's lanes |
| drafts.tests, screens.tests, sittings.tests, screen_*.tests | Random layouts, and the checks of the screen that use them |

# Reviews

## 2027-01-07, of 80c83c0
Two bugs, both on rare paths, and none in `f`. Spots are (column, row), from (1, 1) at the top left.

### What was tried
Except for the first line, this was in the built program, on a terminal.
- Slabs 1 to 6,000 were made, the slowest in 41 ms. In the first 3,000, every true trail gets its ✓
  and shows its gait twice, by a model of the rules that was written for this review.
- About 18,000 random actions, with restarts and kills among them, were compared with that model:
  the cards, whose each print is, and what `f` links, says and does with the cursor. None differed.
- The ticket's seven cases, `f` on a trail that loops back to itself, and the longest messages.
- A slab's file cut short, empty, doubled, zeroed, a folder, a pipe, a link, and replaced in play.
  No home, odd folder names, a held lock, two windows, and four games killed while they saved.
- Odd slab numbers, 2,000 slabs in one sitting, resizing, a paste, a hangup, and a pipe for a terminal.

Not tried: files that the user lacks permission for, a real full disk, and a power cut.

### Bugs
**1. While the folder's link leads nowhere, a slab opens fresh without saying so, and its trails can
then be lost.** This is what happens if the folder is linked to a disk that's mounted late.
- Input: make `$XDG_STATE_HOME/footprints` a link to an empty folder, `disk`. On slab 1, play the
  ticket's case 2, so that Tallneck has 11/12, and quit. Rename `disk`, start on slab 1, and close the
  guide. Rename it back, press Space, quit, and start again.
- Right answer: the second sitting says that what was kept couldn't be read, by rule 11 in NOTES.md.
  It does say so when the link that leads nowhere is the slab's own file.
- What it did: it opened the guide, as for a new player, and a fresh slab with the usual message. The
  only sign was "not saved" in the top row, which went at the Space. Afterwards Tallneck had 0/12 and
  Dasher 1/8, and nothing had been set aside.

**2. At 80 by 24, a hint about a circle of five animals can lose its last word.**
- Input: slab 38, with nothing kept. Link these with Space, and press `h`.
  - Tallneck: (3, 5) beneath, (4, 5), (4, 3) on top.
  - Mudpup: (4, 3) beneath, (5, 2) on top.
  - Waddler: (5, 2) beneath, (2, 2) on top.
  - Sailback: (8, 6) on top, (7, 6), (6, 5), (3, 2), (2, 2) beneath.
  - Hornface: (3, 5) on top, (4, 4), (6, 6), (8, 6) beneath.
- Right answer: the whole hint, which ends "so none can be first.", as it does at 104 by 33. The
  ticket says that everything fits 80 by 24.
- What it did: the hint ended "who treads on Tallneck, so none can be". Slab 63 can show it too.

### For the owner to decide
Each of these was seen. NOTES.md allows the first two, but they lose a player's work.
1. **Should a window that has only passed a slab overwrite later work on it?** Start window A on slab
   4, and press `n` twice. In window B, finish a trail on slab 5, and quit. A's shelf doesn't list
   slab 5, and opening it there shows it empty. One Space replaces B's trail, with no warning, and
   `u` doesn't bring that back. A whole explanation goes the same way, though its ★ stays.
2. **Should a file that couldn't be read be set aside, as a damaged one is?** The slab opens fresh
   and says so. Link one print, let the file become readable, and quit. `q` asks nothing, and that one
   print replaces all the trails that were kept. So a damaged file is safer than a sound one.
3. **Should a slab's file be allowed to be a link?** If it leads to a file in the same folder, the
   slab comes back, but every change is "not saved". If it leads outside, it "couldn't be read". The
   game gives no reason for either. A link for the whole folder works.

## 2027-01-07, a second review, of 0dfab3e
One small bug, with a key. The code is the same as at the review above, so its bugs and questions
still stand. This one looked where that one didn't.

### What was tried
All of this was in the built program, on a terminal.
- **Editing and hints.** About 14,000 actions at 80 by 24, most of them random: Space, `b`, Backspace,
  `x`, `t`, `[`, `]`, Tab, `c` and `u`. The prints, the cards, and the names, steps and counts in about
  20,000 hints, of all 20 wordings, were compared with a model written for this review. None was
  false or cut short, and the `!` was on the right print. One trail was given all 49 prints of slab 5.
- **The dance.** Slabs 1 to 40 were explained backward with `b`, started again, and watched for a whole
  round. The gaits, the landings and their order were right. Also a terminal that stalls or closes.
- **Permissions.** Eleven modes on a slab's file, `last-opened`, the folder and its parent, and a write
  cut short by a limit on file size. Each failed save was shown, and was made good once it could be.
- **The folder,** removed, moved or replaced in play, with a copy of itself inside, with a hard link
  to a slab's file, and with that file copied under other names.
- **Terminals.** Eight settings of `TERM`, `NO_COLOR`, sizes up to 500 by 200, signals, and in tmux,
  Ctrl-Z with a resize, starting in the background, and the keypad.

Not tried: a real full disk, a power cut, a clock that's set back, and files that another user owns.

### Bugs
**1. In tmux, the keypad's Enter does nothing.** Nothing is lost, and the main Enter key works.
- Input: start on slab 5 in tmux 3.3a, with no settings. Press `l`, and then 2, 4 and Enter on the
  keypad, as `tmux send-keys l KP2 KP4 KPEnter` does. A terminal sends that Enter as `ESC O M` in the
  keypad mode that tmux asks for, and tmux passes it on as `\n`. So sending `l24\n` shows it too.
- Right answer: slab 24 opens, since README.md says "Enter opens it". Without tmux, the game does
  take `ESC O M` as Enter.
- What it did: it took the digits, and stayed on the shelf at "Open slab: 24". In the puzzle, that
  Enter links nothing.

### For the owner to decide
Both of these were seen, and NOTES.md allows them.
1. **Should the shelf say that it has left slabs out?** Explain slab 1, and quit. Make `slab-1`
   unreadable, or cut it short. Start on slab 5, and press `l`. The shelf says "0 stars", with no row
   for slab 1 and no warning. A player finds out why only by opening that slab.
2. **Should `c` ask first, or be undoable in the next sitting?** It lies among `x`, `d` and `f`, and is
   saved at once. No message says what it did, or that `u` takes it back. After `c` and `q`, the slab's
   trails are gone for good, even a whole explanation, though its ★ stays.

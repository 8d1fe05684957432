# Reviews

## 2027-01-07, of 80c83c0
Two bugs, both on rare paths, and none in `f`. Spots are (column, row), from (1, 1) at the top left.

### What was tried
Except for the first line, this was in the built program, on a terminal.
- Slabs 1 to 6,000 were made, the slowest in 41 ms. In the first 3,000, every true trail gets its ✓
  and shows its gait twice, by a model of the rules that was written for this review.
- About 18,000 random actions, with restarts and kills among them, were compared with that model:
  the cards, whose each print is, and what `f` links, says and does with the cursor. None differed.
- The ticket's seven cases, `f` on a trail that loops back to itself, and the longest messages.
- A slab's file cut short, empty, doubled, zeroed, a folder, a pipe, a link, and replaced in play.
  No home, odd folder names, a held lock, two windows, and four games killed while they saved.
- Odd slab numbers, 2,000 slabs in one sitting, resizing, a paste, a hangup, and a pipe for a terminal.

Not tried: files that the user lacks permission for, a real full disk, and a power cut.

### Bugs
**1. While the folder's link leads nowhere, a slab opens fresh without saying so, and its trails can
then be lost.** This is what happens if the folder is linked to a disk that's mounted late.
- Input: make `$XDG_STATE_HOME/footprints` a link to an empty folder, `disk`. On slab 1, play the
  ticket's case 2, so that Tallneck has 11/12, and quit. Rename `disk`, start on slab 1, and close the
  guide. Rename it back, press Space, quit, and start again.
- Right answer: the second sitting says that what was kept couldn't be read, by rule 11 in NOTES.md.
  It does say so when the link that leads nowhere is the slab's own file.
- What it did: it opened the guide, as for a new player, and a fresh slab with the usual message. The
  only sign was "not saved" in the top row, which went at the Space. Afterwards Tallneck had 0/12 and
  Dasher 1/8, and nothing had been set aside.

**2. At 80 by 24, a hint about a circle of five animals can lose its last word.**
- Input: slab 38, with nothing kept. Link these with Space, and press `h`.
  - Tallneck: (3, 5) beneath, (4, 5), (4, 3) on top.
  - Mudpup: (4, 3) beneath, (5, 2) on top.
  - Waddler: (5, 2) beneath, (2, 2) on top.
  - Sailback: (8, 6) on top, (7, 6), (6, 5), (3, 2), (2, 2) beneath.
  - Hornface: (3, 5) on top, (4, 4), (6, 6), (8, 6) beneath.
- Right answer: the whole hint, which ends "so none can be first.", as it does at 104 by 33. The
  ticket says that everything fits 80 by 24.
- What it did: the hint ended "who treads on Tallneck, so none can be". Slab 63 can show it too.

### For the owner to decide
Each of these was seen. NOTES.md allows the first two, but they lose a player's work.
1. **Should a window that has only passed a slab overwrite later work on it?** Start window A on slab
   4, and press `n` twice. In window B, finish a trail on slab 5, and quit. A's shelf doesn't list
   slab 5, and opening it there shows it empty. One Space replaces B's trail, with no warning, and
   `u` doesn't bring that back. A whole explanation goes the same way, though its ★ stays.
2. **Should a file that couldn't be read be set aside, as a damaged one is?** The slab opens fresh
   and says so. Link one print, let the file become readable, and quit. `q` asks nothing, and that one
   print replaces all the trails that were kept. So a damaged file is safer than a sound one.
3. **Should a slab's file be allowed to be a link?** If it leads to a file in the same folder, the
   slab comes back, but every change is "not saved". If it leads outside, it "couldn't be read". The
   game gives no reason for either. A link for the whole folder works.

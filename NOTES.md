# Notes

## Rules that must always hold
1. No print is ever in two trails, or twice in one, whatever is in the folder.
2. The dance starts when the slab is explained, and only then, whatever is in the folder: every print
   is in exactly one trail, every animal alternates its feet and repeats its gait, and every print on
   top was made later than the one beneath.
3. In the dance, each animal steps on the prints of its own trail, in the order that it made them.
4. Every slab that I'm given can be explained, and in only one way.
5. A card has a ✓ just when its trail has all its prints, has no conflict, and steps onto and off the
   slab by its gait. An animal's true trail always does.
6. A hint rules out a link only for a conflict of foot, stride or order, and says which. What a hint
   says is true, and is true of the print that it takes me to or marks.
7. No hint faults an animal's true trail, and while my trails are right so far, none rules out a
   right link.
8. `f` goes by the trail as it's drawn, and never by the answer. While that's an unbroken piece of its
   animal's true trail, `f` adds only right prints to it.
9. One `u` takes back all that one `f` linked. An `f` that links nothing adds nothing to undo.
10. The screen shows the slab, my trails and the cards as they really are, and every message shows
    whole at 80 by 24.
11. A slab that I open or come back to has exactly the trails and order that were last saved for it,
    unless I have an unsaved change to it. If they can't be brought back, a slab that I open says so,
    and one that I come back to is as I left it.
12. Trails that the game couldn't bring back are never overwritten without being set aside.
13. Only explaining a slab gives it a ★, and nothing that I do in the game takes one away.

## Other rules that a player would notice
### Slabs and trails
- A slab has 3 to 5 animals, which are never listed in the right order at first.
- A true trail shows its whole gait at least twice, and turns by a quarter at most.
- A trail may be given more prints than its card says.
- Cutting a trail at its first print frees just that print.

### Hints
- A hint goes by the trails as they're drawn, and never by the answer. So a print that it leaves
  open may be wrong, and a wrong trail may get a right link ruled out.
- A hint looks first for a bad link or a trail that's too long, then for an end that falls short of
  an edge, and then for a circle, whichever animal is chosen. It names the step that falls short.
- No print is crossed out for making a trail too long, or for the order in which the animals are
  listed. A conflict of order is a stamp that no order could explain.
- A hint about a circle may go to a print of a true trail that's in it. That doesn't break rule 7: the
  trail keeps its ✓, and what the hint says is true.
- With two mistakes in a trail, a hint may go to a right print.
- A hint stays while the cursor moves, and while the player looks at the guide, the shelf or another
  slab. Any other action ends it. If it speaks of "this print" or "here", and the cursor has left
  that print, the print is marked `!` and the hint says "at the !".

### Following a gait
- Other trails, circles, the order of arrival and the edges don't come into whether a print fits.
- `f` can't begin if the trail has fewer steps than its gait, has a conflict in a link, or has all its
  prints or more. It gives the first of those reasons that applies.
- Unless two prints fit, `f` leaves the cursor on the last print that it linked, if any. Its message
  stays until the next action. If it explains the slab, the dance begins instead.

### Starting over
- `c` also chooses the first animal. If that's all that it does, it counts as changing nothing.
- The message after any other `c` ends when the cursor moves, but outlasts a look at the guide, the
  shelf or another slab.

### Saving and coming back
- A change is saved within a second, and before the game ends. Killing the game damages nothing, and
  only looking at a slab changes nothing that's kept of it.
- Failing to note which slab is open counts as "not saved" too. The parting line, on how to come back
  to the slab, is printed just when the game ends with something unsaved, even on slab 1.
- Ctrl-C quits without asking, whatever would be lost.
- A save that's tried again doesn't replace a change that was made later, by the machine's clock.
- A slab with an unsaved change comes back as it was left. Its save may then give way to another
  window's later change, but it still shows its own trails, so one more change replaces the other's.
- The cursor and the chosen animal stay even if the slab comes back with another window's trails.
- If the player comes back to a slab whose file is now missing, damaged or unreadable, there's no
  message. In the last two cases, any other trails that turn up there are set aside.
- A file that doesn't fit its slab counts as damaged. A slab that couldn't be brought back says so
  until the first action. The first save that would replace what this window didn't write sets that
  aside, even if it's sound by then, or is another window's.
- A slab whose own file is a link needn't be saved.

### The start and the shelf
- With no number, the game opens the slab that was opened last in any window, or slab 1 if that isn't
  known.
- The guide opens by itself only at the start, on slab 1, if no slab has a linked print or a ★. It
  stays shut if it would hide the message that slab 1 couldn't be brought back.
- A slab whose file is damaged or can't be read isn't on the shelf until it's opened.
- Enter on the open slab's row counts as coming back to it, and Esc doesn't.
- On the shelf, choosing stops at the first and last rows. Typed digits are dropped when a row is
  chosen or the number is refused.

### The dance
- The dance repeats until the player leaves it: arrivals one by one, all together, and a bow. Its
  arrivals overlap, two dancers may share a spot, and when they all set off together, a print on top
  is often stepped on before the one beneath.
- In the dance, `u` is offered, and acts, only if there's something to undo.

### The terminal
- A line feed is Enter, unless the key before it was a carriage return, however long before.
- While the terminal is too small, the game waits and takes no key but those for quitting.
- The slab is drawn larger from 104 by 33 on. A terminal with only 16 colors gets none.

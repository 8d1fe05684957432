# Notes

## Open questions about the spec
- **Should an unsaved change hide another window's later work?** The ticket has such a slab come back
  as it was left, so it does. If its save then works, it gives way to the later change. The slab is
  open by then, and still shows its own trails, so one more change replaces the other window's.
- **May the game look above its folder?** A link up there that runs into a plain file leads nowhere,
  but within the limits in package.stet it looks like a plain file in the way. So it counts as
  nothing kept, as README.md says. Every other link that leads nowhere is reported.

## Rules that must always hold
1. No print is ever in two trails, or twice in one.
2. The dance starts when the slab is explained, and only then: every print is in exactly one trail,
   every animal alternates its feet and repeats its gait, and every print on top was made later
   than the one beneath.
3. A hint rules out a link only for a conflict of foot, stride or order. It says which, and what it
   says is true.
4. While my trails are right so far, no hint rules out a right link.
5. Every slab that I'm given can be explained, and in only one way.
6. In the dance, each animal steps on the prints of its own trail, in the order that it made them.
7. The screen shows the slab, my trails and the cards as they really are.
8. A card has a ✓ just when its trail has all its prints, has no conflict, and steps onto and off the
   slab by its gait.
9. An animal's true trail always gets its ✓, and no hint faults it.
10. What a hint says is true of the print that it takes me to or marks.
11. A slab comes back with exactly the trails and order that were last saved for it, or the game says
    that it couldn't.
12. Whatever is in the folder, no print is in two trails, and only an explained slab dances.
13. Only explaining a slab gives it a ★, and nothing that I do in the game takes one away.
14. While a trail is an unbroken piece of its animal's true one, `f` adds only right prints to it.
15. `f` goes by the trail as it's drawn, and never by the answer.
16. One `u` takes back all that one `f` linked. An `f` that links nothing adds nothing to undo.
17. Trails that the game couldn't bring back are never overwritten without being set aside.
18. A slab that I open or come back to never shows older trails than the sound ones kept for it, unless
    I have an unsaved change to it.
19. Every message shows whole at 80 by 24.

## Other rules that a player would notice
- Each animal crosses the whole slab before the next one arrives.
- The first slab's cards give every gait. On later ones, some or all of the steps are left out.
- A wrong link may be drawn, and a hint says what's wrong with it.
- A trail has to have the number of prints on its animal's card. A longer one can be drawn. A hint
  then says that it's too long, though it crosses out no print for that.
- Every trail enters and leaves by a step over the slab's edge, and shows its whole gait at least
  twice. True gaits turn by a quarter at most.
- A slab has 3 to 5 animals and at least 24 prints, with two at most on a spot. The animals are
  never listed in the right order at first.
- A hint goes by the trails as they're drawn, and never by the answer. So a print that it leaves
  open may be wrong, and a wrong trail may get a right link ruled out.
- A hint looks first for a bad link or a trail that's too long, then for an end that falls short of
  an edge, and then for a circle, whichever animal is chosen. It names the step that falls short.
- A circle may name a true trail along with a wrong one, and the hint may go to a print of the true
  one. That doesn't break rule 9: the trail keeps its ✓, and what the hint says is true.
- With two mistakes in a trail, a hint may go to a right print.
- The order in which the animals are listed never rules out a link. Only stamps that no order could
  explain do.
- A hint stays while the cursor moves, and while the player looks at the guide, the shelf or another
  slab. Any other action ends it. If it speaks of "this print" or "here", and the cursor has left
  that print, the print is marked `!` and the hint says "at the !".
- `f` links the next print for as long as exactly one fits and the trail lacks prints. A print fits
  if the trail would have no conflict in its own links with it. Other trails, circles, the order of
  arrival and the edges don't come into that. So two may fit though one of them is in a trail already.
- `f` can't begin if the trail has fewer steps than its gait, has a conflict in a link, or has all its
  prints or more. It gives the first of those reasons that applies.
- After `f`, the cursor is on the top one of two prints that fit, or else on the last print linked, if
  any. Its message stays until the next action. If it explains the slab, the dance begins instead.
- Cutting a trail at its first print frees just that print.
- Each slab keeps its trails, its order of arrival and its ★ between sittings. Undo, hints, the cursor
  and the chosen animal last until the player quits. The last two stay even if the slab comes back
  with another window's trails.
- If the player comes back to a slab whose file is now missing, damaged or unreadable, it's as it was
  left, with no message. In the last two cases, any other trails that turn up there are set aside.
- A change is saved within a second, and before the game ends. Killing the game damages nothing, and
  only looking at a slab changes nothing that's kept of it.
- With no number, the game opens the slab that was opened last in any window, or slab 1 if that isn't
  known. The guide opens by itself only at the start, on slab 1, if no slab has a linked print or a
  ★. It stays shut if it would hide the message that slab 1 couldn't be brought back.
- `c` frees every print, puts the animals in their first order and chooses the first. One `u` takes
  it back. In the dance, `u` is offered, and acts, only if there's something to undo.
- A `c` that only chooses the first animal counts as changing nothing. The message after any other `c`
  ends when the cursor moves, but outlasts a look at the guide, the shelf or another slab. `q` asks
  about it only while that slab is the open one, and Ctrl-C never asks.
- The shelf lists the open slab, and each that has a linked print or a ★. One whose file is damaged
  or can't be read isn't listed until it's opened. Enter on the open slab's row counts as coming back
  to it, and Esc doesn't.
- On the shelf, choosing stops at the first and last rows. Typed digits are dropped when a row is
  chosen or the number is refused.
- If a save fails, play goes on, the screen says "not saved", and all that's unsaved is tried again at
  each change and at quitting. If that fails, `q` asks first. Just then the parting line is printed,
  even on slab 1. Failing to note which slab is open counts too.
- A slab whose file is damaged, doesn't fit it or can't be read opens fresh, and says so until the
  first action. While a file can't be read, its slab isn't saved. The first save that would replace
  what this window didn't write sets that aside, even if it's sound by then, or is another window's.
- A slab whose own file is a link needn't be saved.
- A ★ is kept in its slab's file, and may be lost if that's damaged. That doesn't break rule 13.
- With two windows on one slab, the last change wins, whole, and a ★ from either stays. A save that's
  tried again doesn't replace a change that was made later, by the machine's clock.
- The dance repeats until the player leaves it: arrivals one by one, all together, and a bow. Its
  arrivals overlap, two dancers may share a spot, and when they all set off together, a print on top
  is often stepped on before the one beneath.
- A line feed is Enter, unless the key before it was a carriage return, however long before.
- While the terminal is too small, the game waits and takes no key but those for quitting.
- The slab is drawn larger from 104 by 33 on. A terminal with only 16 colors gets none.

# Notes

## Open questions about the spec
- **Can two animals be on the slab at once?** The spec has only an order of arrival. Here each
  animal crosses the whole slab before the next one arrives. The dance is looser: its arrivals
  overlap, two dancers may share a spot, and when they all set off together, a print on top is often
  stepped on before the one beneath.
- **Does the player know the gaits?** On the first slabs the field notes give all of them. On later
  ones, some or all of the steps are missing, and the player works them out.
- **Is a wrong link refused?** No. The player may draw it, and a hint says what's wrong with it.
- **May a hint fault a trail for its length?** The spec allows only foot, stride and order. Here a
  hint also says when a trail has more prints than its card, though it crosses out none for that.

## Rules that must always hold
1. No print is ever in two trails, or twice in one.
2. The dance starts when the slab is explained, and only then: every print is in exactly one trail,
   every animal alternates its feet and repeats its gait, and every print on top was made later
   than the one beneath.
3. A hint rules out a link only for a conflict of foot, stride or order. It says which, and what it
   says is true.
4. While my trails are right so far, no hint rules out a right link.
5. Every slab that I'm given can be explained, and in only one way.
6. In the dance, each animal steps on the prints of its own trail, in the order that it made them.
7. The screen shows the slab, my trails and the cards as they really are.
8. A card has a ✓ just when its trail has all its prints, has no conflict, and steps onto and off the
   slab by its gait.
9. An animal's true trail always gets its ✓, and no hint faults it.
10. What a hint says is true of the print that it takes me to or marks.

## Other rules that a player would notice
- A trail has to have the number of prints on its animal's card. A longer one can be drawn.
- Every trail enters and leaves by a step over the slab's edge, and shows its whole gait at least
  twice. True gaits turn by a quarter at most.
- A slab has 3 to 5 animals and at least 24 prints, with two at most on a spot. The animals are
  never listed in the right order at first.
- A hint goes by the trails as they're drawn, and never by the answer. So a print that it leaves
  open may be wrong, and a wrong trail may get a right link ruled out.
- A hint looks first for a bad link or a trail that's too long, then for an end that falls short of
  an edge, and then for a circle, whichever animal is chosen. It names the step that falls short.
- The order in which the animals are listed never rules out a link. Only stamps that no order could
  explain do.
- A hint stays while the cursor moves, and while the player looks at the guide or another slab. Any
  other action ends it. If it speaks of "this print" or "here", and the cursor has left that print,
  the print is marked `!` and the hint says "at the !".
- Cutting a trail at its first print frees just that print.
- Each slab keeps its trails and its undo until the player quits. `q` asks first if that would lose
  an unfinished one.
- The dance repeats until the player leaves it: arrivals one by one, all together, and a bow.
- While the terminal is too small, the game waits and takes no key but those for quitting.
- The slab is drawn larger from 104 by 33 on. A terminal with only 16 colors gets none.

# Notes

## Open questions about the spec
- **Does a circle fault a true trail?** A true trail and a wrong one can tread on each other. The
  hint can't tell which is wrong, so it names both, and may go to a print of the true one. That's
  not taken to break rule 9: the true trail keeps its ✓, and what the hint says is true.
- **Where should a hint go when a trail has two mistakes?** It goes to the first print only if
  freeing that leaves no conflict in any link. So after two wrong `b`s, or with a wrong print at
  each end, it can still go to a right print, where `x` frees right ones until `u`.

## Rules that must always hold
1. No print is ever in two trails, or twice in one.
2. The dance starts when the slab is explained, and only then: every print is in exactly one trail,
   every animal alternates its feet and repeats its gait, and every print on top was made later
   than the one beneath.
3. A hint rules out a link only for a conflict of foot, stride or order. It says which, and what it
   says is true.
4. While my trails are right so far, no hint rules out a right link.
5. Every slab that I'm given can be explained, and in only one way.
6. In the dance, each animal steps on the prints of its own trail, in the order that it made them.
7. The screen shows the slab, my trails and the cards as they really are.
8. A card has a ✓ just when its trail has all its prints, has no conflict, and steps onto and off the
   slab by its gait.
9. An animal's true trail always gets its ✓, and no hint faults it.
10. What a hint says is true of the print that it takes me to or marks.

## Other rules that a player would notice
- Each animal crosses the whole slab before the next one arrives.
- The first slab's cards give every gait. On later ones, some or all of the steps are left out.
- A wrong link may be drawn, and a hint says what's wrong with it.
- A trail has to have the number of prints on its animal's card. A longer one can be drawn. A hint
  then says that it's too long, though it crosses out no print for that.
- Every trail enters and leaves by a step over the slab's edge, and shows its whole gait at least
  twice. True gaits turn by a quarter at most.
- A slab has 3 to 5 animals and at least 24 prints, with two at most on a spot. The animals are
  never listed in the right order at first.
- A hint goes by the trails as they're drawn, and never by the answer. So a print that it leaves
  open may be wrong, and a wrong trail may get a right link ruled out.
- A hint looks first for a bad link or a trail that's too long, then for an end that falls short of
  an edge, and then for a circle, whichever animal is chosen. It names the step that falls short.
- The order in which the animals are listed never rules out a link. Only stamps that no order could
  explain do.
- A hint stays while the cursor moves, and while the player looks at the guide or another slab. Any
  other action ends it. If it speaks of "this print" or "here", and the cursor has left that print,
  the print is marked `!` and the hint says "at the !".
- Cutting a trail at its first print frees just that print.
- Each slab keeps its trails and its undo until the player quits. `q` asks first if that would lose
  an unfinished one.
- The dance repeats until the player leaves it: arrivals one by one, all together, and a bow. Its
  arrivals overlap, two dancers may share a spot, and when they all set off together, a print on top
  is often stepped on before the one beneath.
- While the terminal is too small, the game waits and takes no key but those for quitting.
- The slab is drawn larger from 104 by 33 on. A terminal with only 16 colors gets none.

# Notes

## Open questions about the spec
- **Can two animals be on the slab at once?** The spec has only an order of arrival. Here each
  animal crosses the whole slab before the next one arrives.
- **Does the player know the gaits?** On the first slabs the field notes give all of them. On later
  ones, some or all of the steps are missing, and the player works them out.
- **Is a wrong link refused?** No. The player may draw it, and a hint says what's wrong with it.

## Rules that must always hold
1. No print is ever in two trails, or twice in one.
2. The dance starts when the slab is explained, and only then: every print is in exactly one trail,
   every animal alternates its feet and repeats its gait, and every print on top was made later
   than the one beneath.
3. A hint rules out a link only for a conflict of foot, stride or order. It says which, and what it
   says is true.
4. While my trails are right so far, no hint rules out a right link.
5. Every slab that I'm given can be explained, and in only one way.
6. In the dance, each animal steps on the prints of its own trail, in the order that it made them.

# Notes

## Open questions
- **How can a nose and a tail show a bend?** In one frame they can't. So a sighting may also have a mid-body point, and a frame that's much shorter than the rest of its track counts as bent. A fish with one frame and no mid-body point is kept, and the report says how many there were. Should those be rejected instead?
- **How few is "too few", and how many is "too many"?** The defaults are under 100 fish, and over 10% of them outside the hand-weighed lengths. Both are options. The first counts fish and not frames, since a hundred frames of one fish say nothing about the pen.
- **Should the mean and the size classes be shown when the biomass isn't?** They're withheld too, since either gives the biomass by one multiplication.

## Rules that must always hold
1. A fish followed through several frames counts once.
2. A sighting that shows a bent or badly angled fish never gives a length, and every sighting is reported as either used or rejected.
3. The numbers in the size classes add up exactly to the stock count.
4. No biomass is given when too few fish were measured, or too many of them are outside the hand-weighed lengths.
5. A longer fish never counts for less than a shorter one, so a pen doesn't look light because its large fish didn't fit in the frame.
6. The biomass is the mean weight times the stock count, and every figure lies inside its own interval.

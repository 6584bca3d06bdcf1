# Notes

## Rules that must always hold
1. A fish followed through several frames counts once, and no forecast counts one recording twice, however it was saved.
2. A sighting that shows a bent or badly angled fish never gives a length, a track with a good sighting always does, and every sighting is reported as either used or rejected.
3. No curve is ever fitted to a fish whose condition factor is outside 0.5 to 2.5.
4. A fish that's too small to be a salmon never affects a weight or a size class.
5. A longer fish never counts for less than a shorter one, so a pen doesn't look light because its large fish didn't fit in the frame.
6. In an estimate or a forecast, the size classes add up exactly to the stock count, the biomass is the mean weight times that count, and every figure lies inside its own interval.
7. No biomass is given when too few fish were measured, too many of them are outside the hand-weighed lengths, or too much of it would come from those or from giants.
8. A withheld survey shows no weight, and never affects a forecast's figures.
9. No forecast or target date reaches further ahead than its surveys reach back.
10. A target date is the first day, from the latest good survey on, whose forecast mean reaches the target.
11. A warning or a target only adds to a report. Neither changes another figure, or the exit code.

## Other rules

### Reading the files
- A track name is one fish throughout its recording, however long its gaps, and a fish that returns under a new name counts again. Two rows with the same track and frame are refused as bad input.
- Unknown columns are ignored, so a file whose four `mid` columns all have other names is read as having no mid-body points.
- A row of empty cells is skipped, but counts in a line's number. A row of spaces is refused in the samples. In the sightings or a list of surveys it's skipped too, unless the file has nothing else below its header, when it's refused.
- A hand-weighed length or weight that isn't a number above 0 is refused as such, by its column and line. A condition factor within 1e-14 of a limit counts as on it, so that rounding can't refuse a fish that's exactly there.
- A list of surveys may name a recording in any folder, with `..` or from the root. A list with no rows prints nothing, and gives no forecast.
- In looking for a copy, a track's name is text, so `007` and `7` are different tracks. A mark counts even if only one camera saw its point, and mid-body columns that are left out are the same as empty ones.
- The same input always gives the same estimate, whatever the order of the sightings, or of the rows in a list of surveys.

### Measuring
- Each frame is measured straight from nose to tail. The angle is taken against the left camera's image plane, so a fish may climb or dive at any slope. A mid-body point is only judged by its distance from the line through nose and tail, so it needn't be near halfway.
- A mark isn't used where the calibration folds the picture back, or squeezes it to under 15%, as it may in a wide lens's corners. The report counts it under "the cameras disagree".

### Estimating
- The curve needs at least three hand-weighed fish, of more than one length, whose weights rise with length. Their range includes both its ends, to the nearest millimeter, rounded as lengths are printed.
- The crew doesn't say how it filmed, and one row for each fish is taken as stills. In stills, a fish counts in inverse proportion to the volume in which it fits. The further the survey's fish were followed across the view, the milder the correction, since a passing fish has many chances to fit. That's judged against how far a passing fish could be followed at the survey's own frame rate, which is taken to be steady. A chance of fitting under 1% is taken as 1%.
- The marks are too unsteady if the noise in depth between nose and tail is over 6% of a fish's length. That's a root mean square over the fish, divided by the root of their mean number of used frames. The square of a fish that has no mid-body point counts for a third. Marks that are all off by the same amount aren't noise.
- `--max-outside` is a percentage of all the measured fish, including those that are too small.
- Only the first limit that's broken is given as the reason for withholding, so giants aren't named if one of the other three is. Giants whose lengths are the same to the millimeter are named in the order of their names' bytes, so `10` comes before `9`, and then in that of their recordings' names.
- Fish of one length are spread over the size classes as the hand-weighed fish scatter about the curve. A class includes its lower boundary. Numbers are rounded by largest remainder, and a tie goes to the lighter class.

### Forecasting
- A fault in the list's rows is reported before a forecast date that's too early. That date is held against withheld surveys too.
- A fitted line that gains no more than 1e-12 of its height across the used surveys doesn't rise, so that rounding can't give a level one a forecast.
- After README.md's three refusals, there's also no forecast, with exit 1, if its figures are too large to hold, or the latest good survey's mean is 0.000 kg, which can't be scaled.
- The search for a target also ends with the calendar, on 9999-12-31. A mean that's too large to hold reaches any target.

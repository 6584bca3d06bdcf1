# penweight

Estimates a salmon pen's mean weight, size classes and biomass from stereo camera sightings, without netting the fish. It triangulates each length, rejects bent and badly angled fish, and counts each tracked fish once. Weights come from a power curve fitted to hand-weighed fish, and sizes that are less likely to fit in view count for more. From several dated surveys, it forecasts the pen for harvest day, and says when it will reach a target weight.

## Running it

    stet build    # writes the program to tmp/main
    cd example
    ../tmp/main estimate sightings.csv --rig rig.json --samples samples.csv --stock 120000 --classes 3,4,5,6

For that simulated survey, it prints:

    Sightings      365 used, 139 rejected
                   not wholly in both frames: 2
                   too near or too far: 66
                   badly angled: 31
                   bent: 40
    Fish measured  124
    Hand-weighed   60 fish, 52.7 to 81.3 cm
                   measured fish outside that range: 1
    Weight curve   kg = 12.358 * meters^3.089, with 7.1% scatter

    Mean weight    4.239 kg (95% interval 3.996 to 4.497)
                   4.129 kg before correcting for fish that didn't fit
    Biomass        508,680 kg (95% interval 479,520 to 539,640)
    Uncertainty    sampling 5.5%, curve 2.1%, calibration not included

    Size class     Share     Fish      95% interval
    under 3 kg     13.7%   16,434  10,041 to 25,351
    3 to 4 kg      31.9%   38,336  28,775 to 49,157
    4 to 5 kg      32.8%   39,369  29,836 to 50,116
    5 to 6 kg      16.2%   19,491  12,301 to 28,982
    6 kg and over   5.3%    6,370   2,593 to 13,193
    Stock                 120,000

`../tmp/main lengths sightings.csv --rig rig.json` lists each fish's length as CSV. `../tmp/main estimate --help` lists the options, which can change the limits for rejecting a sighting and for withholding the biomass.

- **A sighting is rejected** if it isn't wholly in both frames, if a point is over 5 pixels from where the cameras agree on it, if it's outside the rig's distances, if it's turned over 30° from side-on, or if it's bent. It's bent if its middle bulges by over 8% of its length, or if it's over 5% shorter than its track's median. With an even number of frames, that's the longer of the middle two. So an overlong mark can win a two-frame track: a good frame of 60 cm and a bad one of 78 cm give 78 cm.
- **No biomass is given** if under 100 fish were measured, if over 10% of them are outside the hand-weighed lengths, or if those would make up over 25% of the biomass. After those three, it's also withheld if giants would make up over 2% of it, once corrected. Only `--max-giants PERCENT` changes that limit.
- **The mean and the size classes** are withheld with the biomass, since either would give it away.
- **A giant** is a measured fish that's over a quarter longer than the longest hand-weighed one, both to the nearest millimeter. The summary counts any giants. If they withhold the biomass, the reason names the tracks of the ten longest, so that the crew can look at the footage. A giant is still measured and listed, and within the limit it counts like any other fish. A false fish that's too short to be a giant gets through.
- **A fish is too small** to be a salmon if it's under half as long as the shortest hand-weighed one, both to the nearest millimeter. With 55.0 cm, 27.4 is and 27.5 isn't. The weights, classes, margins and warnings are as if it hadn't been filmed, and it doesn't count towards `--min-fish`, or in a forecast's list of surveys. It's still measured and listed, and the summary counts any such fish. It's also still outside the range, so many of them can withhold the biomass, until `--max-outside` is raised. **Larger cleaner fish count as salmon.**
- **It exits** with 0 on success, 1 if the biomass is withheld or there's no forecast, 2 for bad input and 3 if output was lost.

## Forecasting

    ../tmp/main forecast surveys.csv --on 2027-02-22 --sea 6,5,5.5,6,9,12,14,15,13,11,9,7 \
        --rig rig.json --samples samples.csv --stock 118000 --classes 3,4,5,6

It takes every option of `estimate`, and `--stock` is the count expected on that date. `--sea` gives twelve monthly temperatures in °C, January first, each above 0 and at most 25. In example/, it prints:

    Surveys        2027-01-04: 125 fish, 3.397 kg (95% interval 3.220 to 3.584)
                   2027-01-18: 16 fish, withheld
                   2027-02-01: 124 fish, 4.239 kg (95% interval 3.996 to 4.497)

    Forecast       2027-02-22, from 2 surveys
    Mean weight    4.830 kg (95% interval 4.403 to 5.299)
    Biomass        569,940 kg (95% interval 519,554 to 625,282)
    Uncertainty    sampling 9.0%, curve 2.1%, calibration not included

    Size class     Share     Fish
    under 3 kg      5.4%    6,327
    3 to 4 kg      21.2%   25,074
    4 to 5 kg      32.8%   38,717
    5 to 6 kg      25.9%   30,554
    6 kg and over  14.7%   17,328
    Stock                 118,000

- **Recordings with one date are pooled** into one survey, before any limit is applied. A track name means one fish only within its own recording. Each survey is then estimated as `estimate` would.
- **A withheld survey** shows only its count of fish, and isn't used. Its date and reason go to standard error, with the recording of each giant that's named. That alone doesn't fail the run.
- **The forecast uses** the latest good survey, and good ones at most 90 days before it. Earlier ones are marked `too old`.
- **The mean** comes from a straight line, fitted by least squares to the cube roots of the printed means against degree-days. Each day adds its month's temperature, counting the first date and not the last. The surveys' sampling margins are carried through that line. The curve and calibration margins are the latest good survey's, since they don't average away.
- **The size classes** are the latest good survey's, with every weight scaled up or down to the forecast mean. They have no intervals.
- **There's no forecast,** and only the surveys are listed, if fewer than two are used, if the date is further after the latest good one than that is after the first used one, or if the line doesn't rise. For a date that's too far ahead, the message gives the last one allowed.

A forecast has limits that its interval doesn't cover:
- **The temperatures are trusted,** for the days gone by as well as those to come.
- **One curve serves all dates,** as does one rig, so fish that get fatter or leaner for their length aren't noticed.
- **Disease, starving or grading isn't foreseen.** The fish are taken to go on growing as they have.
- **An earlier grading may go unnoticed.** Only the latest good survey is checked against the line, and a line through just two surveys always meets it.

### A target weight

Add `--target 5` to that command, and the same report ends with a blank line and:

    Target         5 kg on 2027-02-28

**The date has no interval.** In simulated pens with seven weekly surveys, the date for a target two weeks off typically missed by 4 days, and at worst by 13.

- **The target** is one weight in kg, above 0 and in whole grams. Only `forecast` takes it, and it still needs `--on`. If there's no forecast for that date, there's no target line.
- **The date** is the first day, from the latest good survey on, whose forecast mean is at least the target, to the nearest gram. It may be before or after `--on`.
- **If the line is there on that survey's own date,** it says `4 kg already by 2027-02-01`. The line decides this, and not the survey's own mean.
- **No date is given further ahead than the surveys reach back,** as for any forecast. It then says `6 kg not reached by 2027-03-01, the last date allowed`, and still exits with 0.

## Warnings

A warning changes no figure, and no exit code. They follow the `Uncertainty` line, in this order. A forecast has each of the first two if any used survey does.

- **`the longest fish hardly ever fit in view, so these figures may be low`.** The longest measured or hand-weighed fish has under a 1% chance of fitting. Film again with the fish further from the cameras, or with wider lenses.
- **`the marks are too unsteady at this distance, so these figures may be high`.** Noise in the marks puts a nose or a tail too near or too far, which makes the pen read heavy. The noise is judged from how far the cameras disagree on the measured fish. Lower `far_m` so that only nearer fish are used, and if that leaves too few, film again with the cameras further apart, or with steadier marks. More frames of each fish help too. The warning is meant for pens that noise makes 2% heavy or more, and not for those under 0.5%. It can't see noise if the tracker forces both cameras' marks onto one line.
- **`the latest survey is off the line, so if the pen was graded, drop the surveys before that`.** On the latest good survey's date, the line's mean, to the nearest gram, is outside that survey's printed interval, whose ends count as inside. If the pen was graded, take the rows from before the grading out of the list. A forecast then needs two surveys from after it. If it wasn't, check that survey's footage, or survey again, since chance alone can do this now and then.

## The input

example/ has one of each file. In any of the CSV files, **a pair of ditto marks (`"`) swallows the rows between them,** since they're read as one quoted cell.

**Sightings** is a CSV file with a row for each fish in each frame, in any order. `track` names the fish, and `frame` is a whole number. The other columns are pixels from the top left corner: `left_nose_x`, `left_nose_y`, `right_nose_x` and `right_nose_y`, and the same four for `tail`. Four more for `mid`, a point halfway along the spine, are optional, but without them a bend can't be seen in a single frame, or in a fish that's bent in most of its frames. A fish with no mid-body point in any of its used sightings is kept, and both commands count it as "not checked for a bend". Leave a cell empty for a point that wasn't seen.

**Samples** is a CSV file of hand-weighed fish, with `length_cm` and `weight_kg`. Measure them between the same points that the cameras mark, and include the pen's smallest and largest. Each one's condition factor, 100,000 × kg / cm³, has to be from 0.5 to 2.5, both included. Otherwise the file is bad input, and the message gives the first such line. No row is dropped, and no option lifts this limit. A slip that leaves a plausible fish, such as 6.32 for 3.62 kg, still gets through. **A sample in millimeters and grams is accepted** too, since `714,3820` has the same condition factor as `71.4,3.82`. The range then ends at 714 cm, and no fish is a giant, so check the report's `Hand-weighed` line.

**Surveys** is a CSV file with a row for each recording, in any order. `date` is YYYY-MM-DD, and `sightings` names a sightings file, relative to this file's folder. It's bad input if a row has an impossible date, a missing or bad recording, or a copy, and the message gives the first such line. A recording is a copy if it has the same tracks, frames and marks as an earlier row's, whatever its row order, line ends, spelling of numbers or other columns. One with no sightings is never a copy. **A partial copy, or one with renamed tracks, counts twice.** `--on` can't be before the latest date listed.

**The rig** is a JSON file with a calibration made under water, in OpenCV's conventions.

| Field | Meaning |
|-|-|
| `left`, `right` | Each camera's `width`, `height`, `fx`, `fy`, `cx` and `cy` in pixels, and optionally `k1`, `k2`, `k3`, `p1` and `p2` |
| `rotation`, `translation_m` | R, as a rotation vector, and T, in meters. For parallel cameras 25 cm apart, leave out R, and T is `[-0.25, 0, 0]` |
| `near_m`, `far_m` | The distances between which fish are reliably spotted. The correction depends on them, so don't overstate `far_m` |
| `scale_error_percent` | Optional: the calibration's 95% margin on a length. 1% in length is about 3% in weight |

The intervals take these on trust, and don't cover their being wrong:
- The stock count, and every hand-weighed length and weight that makes a plausible fish.
- That fish of every size swim evenly through the view, at the same speed.
- That the cameras stay still. **Winching them while filming reads light,** by 1.8% in a simulated pen, with no warning.
- That each mark is on the right spot of the right fish, and that each fish has one track name, with a row for every frame in which it was seen.

## What's proved, and what's tested

The proofs cover the rules below, in any run that finishes. **The measurements and the statistics are only tested:** the lengths, angles and bends, the weight curve, the correction, the mean, the growth line, the widths of the intervals, and how fish are shared among the classes. So are reading the files and the command line, passing the right data from each step to the next, and printing.

| Proved | Only tested |
|-|-|
| A track gives at most one fish. The used and the rejected sightings add up to all that were read. | The reason given for a rejection. |
| A sighting is used only if it's in both frames, the cameras agree on it, it's within the rig's distances, and it isn't badly angled. If both cameras saw its middle, that doesn't bulge too much. | |
| Every sighting that passes those checks is used, unless it's too much shorter than its track's typical frame. A track with even one that passes gives a fish. | That the typical frame is the median one. |
| A fish's length comes from all of its used sightings, and no others. It counts as checked for a bend exactly when one of them has a mid-body point. | That the length is their median, and the count of unchecked fish. |
| No curve is fitted to a fish whose condition factor is outside 0.5 to 2.5. The hand-weighed range runs from the shortest fish in the fit to the longest. | That every plausible fish is in the fit, and when samples are refused. |
| An estimate's pen is made from all the measured fish that aren't too small, and no others. | That the figures all come from that pen, and the counts of fish that are printed. |
| There's no biomass if too few of those were measured, too many of all the measured fish are outside the hand-weighed range, too much of it comes from fish outside it, or too much comes from giants. The reason given is the first of these limits that's broken. | Which fish are giants, and the two shares of the biomass. That a survey within the limits gets a biomass. |
| The limits, the stock count, the forecast's date and the target are the ones in the options. | The defaults, and that the right rig, temperatures and class boundaries are used. |
| In an estimate or a forecast, the size classes add up exactly to the stock count, and none is negative. The biomass is exactly the mean times the stock count. The mean, the biomass and any class with an interval lie inside their intervals. | |
| Pooling a date's recordings keeps their total number of fish, and no recording's track counts twice. Every survey that's used has met the limits above. | That each date gets its own recordings, and that a copy is refused. |
| The surveys chosen for a forecast are all the good ones within 90 days of the latest good one, and no old or withheld one. | That the line is fitted to them all, and that a withheld survey shows no weight. |
| There's no forecast from fewer than two surveys, or further ahead than they reach back. Neither reason is given falsely. | The last date allowed, as that refusal gives it. Whether the line rises, and that surveys which pass get a forecast. |
| A forecast is marked as off the line exactly when its line, to the nearest gram, is outside the latest used survey's interval on that survey's date. | That the mark is printed as a warning. |
| A target's date is the first day, from the latest used survey on, on which the forecast's own line reaches the target, to the nearest gram. It's never further ahead than the surveys reach back. "Not reached" means that no day up to that limit reaches it. | That asking for a target changes nothing else in the report. |

Also only tested: that the correction never favors a shorter fish, the warnings about the longest fish and the marks, that a warning changes no figure, and that the order of the rows doesn't matter. The ranges of the options and of the numbers in the files are checked at run time, as they're read.

test/accuracy.py films simulated pens of known weight with two unlike cameras, in stills and in video. It checks that a survey of 12,000 fish finds the mean within 1%. Then, over 2,800 small surveys, it checks that the mean's 95% interval and each class's hold the truth at least 90% of the time, and aren't needlessly wide. Averaged over 20 runs with different seeds:
- The mean was within 0.2% of the truth. Uncorrected, it was 2.5% light in video and 4.6% in stills.
- The mean's interval held the truth 94% to 95% of the time.
- A class's interval held it at least 95% of the time, and mostly 97% to 99%. Those intervals are cautious: for a well-filled class, about 1.3 times as wide as they need to be.

Its video has a frame for every 12 cm that a fish swims. slow/frame_rates.py, which the gate doesn't run, tries steady rates from 12 to 80 cm a frame, with lengths spread by 9% and by 13%. It checks that the mean, averaged over large surveys, is within 0.5% of the truth.

test/noisy_marks.py adds noise to the marks of pens seen to 1.6 and 3 m, with the cameras 12 and 25 cm apart, in stills and in video. It checks the warning against what the noise did to the mean. In a wider trial, by hand, it caught all 86 pens that were 2% heavy or more, and spared 300 of the 304 under 0.5%. The other four were stills with no mid-body points, and 2 or 3 pixels of noise.

test/forecast_model.py checks the forecasts, target dates, warnings about the line and refusals for 60 simulated pens against a plain model of the method. It doesn't measure how well the method foresees real growth.

It hasn't been tried on real footage. A million sightings take about 3 seconds and 460 MB.

# penweight

penweight tells a salmon farm's crew what a pen weighs, without netting the fish. It measures the fish that two underwater cameras saw, and reports the mean weight, the size classes and the biomass, each with its uncertainty. It corrects for large fish being less likely to fit in view. From several dated surveys, it also forecasts the pen for harvest day.

It has been tried on simulated pens, but not yet on real footage.

## Estimating a pen

You need the pen's stock count and three files. There's one of each in example/, and [The files](#the-files) gives their formats.

- **The sightings** are a CSV file from your tracker, which says where each camera saw each fish's nose and tail in each frame.
- **The rig** is a JSON file with the two cameras' calibration.
- **The samples** are a CSV file with the lengths and weights of some fish that you weighed by hand. They give the curve that turns a length into a weight.

From the project's top folder, build the program and run it on the example:

    stet build
    cd example
    ../tmp/main estimate sightings.csv --rig rig.json --samples samples.csv --stock 120000 --classes 3,4,5,6

It prints:

    Sightings      365 used, 139 rejected
                   not wholly in both frames: 2
                   too near or too far: 66
                   badly angled: 31
                   bent: 40
    Fish measured  124
    Hand-weighed   60 fish, 52.7 to 81.3 cm
                   measured fish outside that range: 1
    Weight curve   kg = 12.358 * meters^3.089, with 7.1% scatter

    Mean weight    4.239 kg (95% interval 3.996 to 4.497)
                   4.129 kg before correcting for fish that didn't fit
    Biomass        508,680 kg (95% interval 479,520 to 539,640)
    Uncertainty    sampling 5.5%, curve 2.1%, calibration not included

    Size class     Share     Fish      95% interval
    under 3 kg     13.7%   16,434  10,041 to 25,351
    3 to 4 kg      31.9%   38,336  28,775 to 49,157
    4 to 5 kg      32.8%   39,369  29,836 to 50,116
    5 to 6 kg      16.2%   19,491  12,301 to 28,982
    6 kg and over   5.3%    6,370   2,593 to 13,193
    Stock                 120,000

If a survey isn't good enough, the program [withholds the weights](#when-the-weights-are-withheld) and says why. It exits with 0 on success, 1 if the weights are withheld or there's no forecast, 2 for bad input and 3 if output was lost.

To list each fish's length as CSV, run `../tmp/main lengths sightings.csv --rig rig.json`. To see the options, run `../tmp/main estimate --help`.

## Forecasting

A forecast needs one more file, which lists your recordings and their dates. `--on` is the day to forecast, `--stock` is the count that you expect then, and `--sea` gives the twelve monthly temperatures in °C, January first. Still in example/, run:

    ../tmp/main forecast surveys.csv --on 2027-02-22 --sea 6,5,5.5,6,9,12,14,15,13,11,9,7 \
        --rig rig.json --samples samples.csv --stock 118000 --classes 3,4,5,6

It says on standard error why the second survey is withheld, and prints:

    Surveys        2027-01-04: 125 fish, 3.397 kg (95% interval 3.220 to 3.584)
                   2027-01-18: 16 fish, withheld
                   2027-02-01: 124 fish, 4.239 kg (95% interval 3.996 to 4.497)

    Forecast       2027-02-22, from 2 surveys
    Mean weight    4.830 kg (95% interval 4.403 to 5.299)
    Biomass        569,940 kg (95% interval 519,554 to 625,282)
    Uncertainty    sampling 9.0%, curve 2.1%, calibration not included

    Size class     Share     Fish
    under 3 kg      5.4%    6,327
    3 to 4 kg      21.2%   25,074
    4 to 5 kg      32.8%   38,717
    5 to 6 kg      25.9%   30,554
    6 kg and over  14.7%   17,328
    Stock                 118,000

To learn when the mean will reach 5 kg, add `--target 5`. The report then ends with:

    Target         5 kg on 2027-02-28

## What's proved, and what's tested

These rules are proved for any run that finishes:

- A track gives at most one fish, and the used and the rejected sightings add up to all that were read.
- A sighting is used exactly when it passes the [checks below](#which-fish-count), and a track with a good sighting gives a fish. A fish's length comes from all of its used sightings and no others. That the track's typical frame and its length are medians is only tested.
- A fish counts as checked for a bend exactly when one of its used sightings has a mid-body point.
- No curve is fitted to a fish whose condition factor is outside 0.5 to 2.5, and the hand-weighed range runs from the shortest fish in the fit to the longest. That every plausible fish is in the fit is only tested.
- An estimate's pen is made from all the measured fish that aren't too small, and no others. That the figures all come from that pen is only tested.
- No survey gives a biomass, or is used in a forecast, if it breaks one of the [four limits](#when-the-weights-are-withheld), and the reason given is the first that's broken. Finding the giants, working out the two shares of the biomass, and giving a biomass within the limits are only tested.
- The limits, the stock count, the forecast's date and the target are the ones in the options.
- In an estimate or a forecast, the size classes add up exactly to the stock count, and none is negative. The biomass is exactly the mean times that count, and every figure lies inside its interval.
- Pooling a date's recordings keeps their total number of fish, and no recording's track counts twice. Giving each date its own recordings, and refusing a copy, are only tested.
- The surveys chosen for a forecast are exactly the good ones within 90 days of the latest good one. That the line is fitted to them all, and that a withheld survey shows no weight, are only tested.
- There's no forecast from fewer than two surveys, or further ahead than they reach back, and neither reason is given falsely. Whether the line rises, and that surveys which pass get a forecast, are only tested.
- A forecast holds the warning about the line exactly when [its rule](#warnings) calls for it. The other two warnings are only tested.
- A target's date is the first day, from the latest used survey on, on which the forecast's line reaches the target to the nearest gram. It's never further ahead than the surveys reach back, and "not reached" means that no day up to then reaches it.

**Everything else is only tested, and that includes the measurements and the statistics:** the lengths, angles and bends, the weight curve, the correction, the mean, the growth line, the widths of the intervals, and how fish are shared among the classes. It also includes reading the files and options, passing the right data from each step to the next, and all printing.

The tests in src/end_to_end/ run the commands, and four scripts try the built program on simulated pens:

- test/accuracy.py checks that a survey of 12,000 fish finds the mean within 1%, in stills and in video. Over 2,800 small surveys, it checks that the 95% intervals hold the truth at least 90% of the time, and aren't needlessly wide. Averaged over 20 seeds, the mean was within 0.2%, and its interval held the truth 94% to 95% of the time. A class's interval did so at least 95% of the time, and is about 1.3 times as wide as it needs to be.
- test/noisy_marks.py checks the warning about the marks against what noise did to the mean. In a wider trial by hand, it caught all 86 pens that were 2% heavy or more, and spared 300 of the 304 under 0.5%.
- test/forecast_model.py checks 60 pens' forecasts against a plain model of the method. It doesn't measure how well the method foresees real growth.
- slow/frame_rates.py checks that video finds the mean within 0.5%, at steady rates from 12 to 80 cm a frame. It takes ten minutes, so `stet test --scripts` leaves it out.

A million sightings take about 3 seconds and 440 MB.

## Warnings

A warning changes no figure, and no exit code. Warnings follow the `Uncertainty` line, in this order. A forecast has each of the first two if any used survey does.

**`the longest fish hardly ever fit in view, so these figures may be low`** means that the longest measured or hand-weighed fish has under a 1% chance of fitting. Film again with the fish further from the cameras, or with wider lenses. If the pen's largest fish were neither filmed nor weighed, it can read light with no warning.

**`the marks are too unsteady at this distance, so these figures may be high`** means that the cameras disagree enough on the measured fish to make the pen read heavy. Lower `far_m` so that only nearer fish are used. If that leaves too few, film again with the cameras further apart, with steadier marks, or with more frames of each fish. The warning is meant for pens that noise makes 2% heavy or more, and not for those under 0.5%. It can't see noise if the tracker forces both cameras' marks onto one line.

**`the latest survey is off the line, so if the pen was graded, drop the surveys before that`** means that on the latest good survey's date, the line's mean, to the nearest gram, is outside that survey's printed interval. The interval's ends count as inside. If the pen was graded, take the earlier rows out of the list, and forecast once you have two surveys from after the grading. If it wasn't, check that survey's footage, or survey again, since chance alone can do this now and then.

## The files

In any of the CSV files, **a pair of ditto marks (`"`) swallows the rows between them,** since they're read as one quoted cell.

**The sightings** have a row for each fish in each frame, in any order. `track` names the fish, and `frame` is a whole number. The other columns are pixels from the top left corner: `left_nose_x`, `left_nose_y`, `right_nose_x` and `right_nose_y`, and the same four for `tail`. Leave a cell empty for a point that wasn't seen.

Four more columns for `mid`, a point halfway along the spine, are optional. Without them, a bend can't be seen in a single frame, or in a fish that's bent in most of its frames. A fish with no mid-body point in any used sighting is kept, and the summary counts it as "not checked for a bend".

**The rig** holds a calibration made under water, in OpenCV's conventions.

| Field | Meaning |
|-|-|
| `left`, `right` | Each camera's `width`, `height`, `fx`, `fy`, `cx` and `cy` in pixels, and optionally `k1`, `k2`, `k3`, `p1` and `p2` |
| `rotation`, `translation_m` | R, as a rotation vector, and T, in meters. For parallel cameras 25 cm apart, leave out R, and T is `[-0.25, 0, 0]` |
| `near_m`, `far_m` | The distances between which fish are reliably spotted. The correction depends on them, so don't overstate `far_m` |
| `scale_error_percent` | Optional: the calibration's 95% margin on a length. 1% in length is about 3% in weight |

**The samples** have the columns `length_cm` and `weight_kg`. Measure between the same points that the cameras mark, and include the pen's smallest and largest fish. Each one's condition factor, 100,000 × kg / cm³, has to be from 0.5 to 2.5, both included. Otherwise the whole file is refused, with the first such line, and no option lifts this limit.

A slip that leaves a plausible fish, such as 6.32 for 3.62 kg, gets through. **So does a sample in millimeters and grams,** such as `714,3820`. The range then ends at 714 cm, and no fish is a giant, so check the report's `Hand-weighed` line.

**The list of surveys** has a row for each recording, in any order. `date` is YYYY-MM-DD, and `sightings` names a sightings file, relative to the list's folder. The list is refused at the first row that has an impossible date, a missing or bad recording, or a copy. A recording is a copy if it has the same tracks, frames and marks as an earlier row's, however it was saved, unless it has no sightings. **A partial copy, or one with renamed tracks, counts twice.**

## Which fish count

Each track is one fish, and its length is the median of its used sightings. A sighting is rejected if any of these is true:

- It isn't wholly in both frames, or it's outside the rig's distances.
- A point is over 5 pixels from where the cameras agree on it (`--max-mismatch`).
- The fish is turned over 30° from side-on (`--max-angle`).
- It's bent, so that its middle bulges by over 8% of its length (`--max-bend`), or it's over 5% shorter than its track's median (`--max-shortfall`). With an even number of frames, that median is the longer of the middle two. So an overlong mark can win a two-frame track: a good frame of 60 cm and a bad one of 78 cm give 78 cm.

Each fish is then compared with the hand-weighed ones, to the nearest millimeter. The summary counts fish of these two kinds, and `lengths` still lists them:

- **A giant** is over a quarter longer than the longest hand-weighed fish. Within the limit below, it counts like any other fish. A false fish that's too short to be a giant gets through.
- **A fish is too small** to be a salmon if it's under half as long as the shortest hand-weighed one. The weights, classes, margins and warnings are as if it hadn't been filmed, and it doesn't count towards `--min-fish`, or in a forecast's list of surveys. **Larger cleaner fish count as salmon.**

## When the weights are withheld

The biomass is withheld, along with the mean and the size classes, at the first of these four limits that's broken:

1. Under 100 fish were measured (`--min-fish`).
2. Over 10% of the fish are outside the hand-weighed range (`--max-outside`). Fish that are too small count here, so a pen with many cleaner fish needs a higher limit.
3. The fish outside that range would make up over 25% of the biomass (`--max-extrapolated`).
4. Giants would make up over 2% of the corrected biomass (`--max-giants`). The reason names the tracks of the ten longest, so that you can look at the footage.

## How a forecast is made

`forecast` takes every option of `estimate`. Each temperature has to be above 0 and at most 25, and `--on` can't be before the latest date listed.

- **Recordings with one date are pooled** into one survey, before any limit is applied. A track name means one fish only within its own recording. Each survey is then estimated as `estimate` would.
- **A withheld survey** shows only its count of fish, and isn't used, but doesn't fail the run. Its reason gives the recording of each giant that's named.
- **The forecast uses** the latest good survey, and good ones at most 90 days before it. Earlier ones are marked `too old`.
- **The mean** comes from a straight line, fitted by least squares to the cube roots of the printed means against degree-days. Each day adds its month's temperature, counting the first date and not the last. The surveys' sampling margins are carried through that line, and the curve and calibration margins are the latest good survey's.
- **The size classes** are the latest good survey's, with every weight scaled to the forecast mean. They have no intervals.
- **There's no forecast,** and only the surveys are listed, if fewer than two are used, if the date is further after the latest than that is after the first, or if the line doesn't rise. For a date that's too far ahead, the message gives the last one allowed.

**A target** is one weight in kg, above 0 and in whole grams. Only `forecast` takes it, and if there's no forecast for `--on`, there's no target line. Its date is the first day, from the latest good survey on, whose forecast mean is at least the target, to the nearest gram. That may be before or after `--on`. If the line is already there on that survey's date, whatever the survey's own mean, it says `4 kg already by 2027-02-01`. If it would take longer than a forecast may reach, it says `6 kg not reached by 2027-03-01, the last date allowed`, and still exits with 0.

**A target's date has no interval.** In simulated pens with seven weekly surveys, the date for a target two weeks off typically missed by 4 days, and at worst by 13.

## What the intervals don't cover

Every interval takes these on trust:

- The stock count is right, and so is every plausible hand-weighed fish.
- Fish of every size swim evenly through the view, at the same speed.
- The cameras stay still. **Winching them while filming reads light,** by 1.8% in a simulated pen, with no warning.
- Each mark is on the right spot of the right fish, and each fish has one track name, with a row for every frame in which it was seen.

A forecast's interval also takes these:

- The temperatures are right, for the days gone by as well as those to come.
- One rig and one curve serve all dates, so fish that get fatter or leaner for their length aren't noticed.
- The fish go on growing as they have, with no disease, starving or grading.
- The pen wasn't graded between the surveys. **That may go unnoticed,** since only the latest good survey is checked against the line, and a line through two surveys always meets it.

NOTES.md has the finer rules, such as how ties are settled.

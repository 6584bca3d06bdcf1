# Reviews

Both bugs below have since been dealt with, as have questions 1, 6, 7 and 10. The owner has settled the rest: they stay as limits.

## 2027-01-08, after `--target` (at 0b8e786)

### Bug: video with a low frame rate reads heavy, and its 95% interval misses too often
It's small, and only matters in a large survey.

- **Input.** The pen of test/simulated_pen.py, with a frame for every 40 cm that a fish swims and not every 12 cm (`step = 0.4`, about two frames a second). With `rng = random.Random(seed)`, take `film(rng, RIG, 12000, True)` and `weigh(rng, N)`, and run `estimate` with its default limits.
- **Right answer.** A mean near the true 3.944 kg, and an interval that holds it about 95% of the time. This pen meets everything that README.md says the intervals take on trust, and no frame rate is asked for.
- **What it did.** Over 160 seeds, the mean averaged 0.6% to 0.7% heavy, with exit 0 and no warning. A separate simulator, with parallel cameras and a wider spread of sizes, read 1.4% heavy at 30 cm a frame and 1.7% at 50 cm, and both intervals missed. At 80 cm and over, the error was gone.

| Hand-weighed fish, N | Interval held the truth, at 40 cm a frame | At 12 cm |
|-|-|-|
| 60 | 90% | 94% |
| 300 | 83% | 94% |
| 1,000 | 63% | 96% |

### For the owner to decide
The program does each of these by design or by a gap that's already named. The figures are from example/, with README.md's commands.

1. **Should a copied recording be caught by its sightings, and not its bytes?** jan-am.csv alone is withheld, with 60 fish. List a copy with CR LF line ends beside it, as a spreadsheet might save it, and the survey passes with "120 fish". The run then gives a forecast and a target date, with no warning.
2. **Should a target past the last date allowed get a date?** This is the open question in NOTES.md. `--target 5.1` prints `not reached by 2027-03-01, the last date allowed`, and exits with 0, though the line is at 5.041 kg by then. The ticket has no such wording, and a script that looks for the date would find that one.
3. **Should the target's line show how unsure it is?** It says `5 kg on 2027-02-28`, but from these two surveys, 5 kg is inside the forecast's interval from 02-15 on, and the interval on 03-01 still goes down to 4.541 kg. README.md's "4 days" is for seven surveys.
4. **Should one fish be able to move the mean by 3%?** One false sighting of 99.9 cm, just too short to be a giant, raises it from 4.240 to 4.362 kg. The only signs are a wider interval and one more fish outside the range.
5. **Should a hand-weighed fish that's far off the curve be queried?** 6.32 for 3.62 kg gives 4.289 kg. A samples file that's cut short, so that it ends `71.4,3.` and not `71.4,3.82`, gives 4.222 kg.
6. **Should two recordings with no sightings count as copies?** Two files with only a header, from two murky days, stop the whole forecast with exit 2 and "its fish would count twice". One alone is just withheld.

### What was tried, and was right
- **Targets.** 1,095 of them, each on or a gram over some day's mean, against running `--on` for every day in turn. The pens had withheld and old surveys, and crossed a new year or a leap day. The rest of the report never changed. Also 32 spellings of KG, and the 24 given cases.
- **Lengths and the correction.** A separate simulator with ten setups, in stills and video: stacked, swapped, upside-down, toed-in and wide-angle cameras, thin and tight views, and diving fish. Also bursts, hovering fish, dropped frames, and stills mixed with video. Every length was right to the millimeter. Apart from the bug, means of 40,000 fish were within 1%, or else came with the warning.
- **Files.** Byte-order marks, CR LF, shuffled and joined files, files cut short, repeated columns, odd track and folder names, links, pipes, a full disk, and `lengths` piped into `estimate`. A list that's reached through a link looks for its recordings beside the link.
- **Extremes.** 12,000 runs with wild calibrations, samples, temperatures, stocks and dates gave no panic, and no NaN in a report. 13,000 recordings took 2.4 s, and a million frames of one track 2.3 s.

## 2027-01-08, a second look (at 37a1c34)
The bug and the questions above still stand, and aren't repeated here.

### Bug: marks that are off by a pixel or two make the pen read heavy, if the cameras see far
- **Input.** The pen of test/simulated_pen.py, seen to 3 m: set `far_m=3` and `CENTER, REACH = (0.1, 0, 2.2), 2.5`. Set `BASELINE`, and the noise in `marks` (0.7 pixels as it stands), as in the table. With `rng = random.Random(seed)`, take `film(rng, RIG, 2000, False)` and `weigh(rng, 60)`, and run `estimate` with its default limits.
- **Right answer.** A mean near the true 3.944 kg, 5.6% of the fish at 6 kg or over, and an interval that holds the truth about 95% of the time, or else a warning. The noise has no bias, and the program accepts cameras that disagree by 5 pixels. README.md does take on trust that each mark is "on the right spot", but no tracker is exact, and its own accuracy figures come from marks with 0.7 pixels of noise.
- **What it did.** It read heavy and overfilled the top classes, with exit 0 and no warning. The table is for seeds 1 to 400, without the surveys that were withheld. The only sign is that many straight fish are rejected as "bent". A separate simulator agreed. Video did better at 25 cm and 2 pixels (0.4% heavy), but not at 12 cm (4.0%, over 20 runs). The example's rig, which sees to 1.6 m, was fine at 2 pixels.

| Cameras apart | Noise, in pixels | Mean, too heavy by | Interval held the truth | 6 kg or over |
|-|-|-|-|-|
| 25 cm | 0 | 0.1% | 94% | 5.7% |
| 25 cm | 0.7 | 0.6% | 92% | 6.0% |
| 25 cm | 2 | 2.4% | 66% | 7.6% |
| 12 cm | 0.7 | 1.5% | 81% | 6.7% |
| 12 cm | 2 | 4.8% | 32% | 10.3% |

### For the owner to decide
Each of these exits with 0. Where example/ is used, its mean is otherwise 4.240 kg.

7. **Should fish that are far too small be treated like giants?** Many pens hold cleaner fish. Add 12 sightings of 20 cm to the example, and they count as salmon: the mean falls by 5%, to 4.032 kg. The only signs are a wider interval and the count of fish outside the range.
8. **Should a hand-weighed fish have a greatest length?** A row in millimeters and grams, `714,3820`, has the same condition factor as `71.4,3.82`, so it's accepted. The range then ends at 714 cm, and nothing is a giant. One false fish of 115 cm, which is otherwise withheld, gives 4.557 kg and a warning that this "may be low".
9. **Will the cameras ever be winched up or down while filming?** In a simulated pen where fish crossed the view from top to bottom, side-on, the mean was 1.8% light with no warning. The interval held the truth in 22 of 60 surveys, each of about 2,600 fish. It held in 59 when they swam past.
10. **Should a forecast warn when its surveys don't fit the line?** Six weekly surveys rose from 2.947 to 3.490 kg, and a seventh, as if after grading, gave 3.015 kg (2.858 to 3.180). The forecast for a week later was 3.343 kg (3.190 to 3.503). README.md says that grading isn't foreseen, but here it has already been measured.
11. **Should a cell be allowed to span lines?** In a hand-typed notes column, two ditto marks (`"`) make one quoted cell of the rows between them. That's valid CSV, but with them on the 5th and 31st rows of the samples, 26 of the 60 fish vanish, and the mean is 4.206 kg. Sightings, and rows in a list of surveys, vanish in the same way.
12. **Should the warning about the longest fish come sooner?** With `far_m=1.1` in the simulated pen, 600 stills and 60 fish weighed at random, 32 of 100 runs gave a biomass with no warning. They averaged 1.9% light, and put 4.3% of the fish at 6 kg or over, for a true 5.6%. README.md does ask for the pen's largest fish to be weighed.

### What was tried, and was right
- **Forecast intervals,** which no test measures. In pens that grow as the method assumes, with 2, 4 or 7 surveys and 21 to 90 days ahead, they held the truth 93% to 94% of the time (600 seeds each), and the mean was within 0.3%.
- **Class intervals** in graded pens, with up to 12% scatter about the curve, held it at least 92% of the time.
- **Files.** Bare CRs, UTF-16, Latin-1, semicolons, ragged rows, a tail of NULs, `NaN` and `NA` cells, other date formats, repeated or unknown rig fields, and a list that names itself or a folder were all refused with exit 2. A rotation that was left out, reversed or in degrees was withheld. Index columns, quoted cells, a list on standard input, and `..` through a linked folder were read rightly.
- **Size.** A million samples, or 20,000 extra columns, took under a second. A million sightings took 6 s with 100 class boundaries, and 42 s with 1,000.

# Reviews

## 2027-01-08, after `--target` (at 0b8e786)

### Bug: video with a low frame rate reads heavy, and its 95% interval misses too often
It's small, and only matters in a large survey.

- **Input.** The pen of test/simulated_pen.py, with a frame for every 40 cm that a fish swims and not every 12 cm (`step = 0.4`, about two frames a second). With `rng = random.Random(seed)`, take `film(rng, RIG, 12000, True)` and `weigh(rng, N)`, and run `estimate` with its default limits.
- **Right answer.** A mean near the true 3.944 kg, and an interval that holds it about 95% of the time. This pen meets everything that README.md says the intervals take on trust, and no frame rate is asked for.
- **What it did.** Over 160 seeds, the mean averaged 0.6% to 0.7% heavy, with exit 0 and no warning. A separate simulator, with parallel cameras and a wider spread of sizes, read 1.4% heavy at 30 cm a frame and 1.7% at 50 cm, and both intervals missed. At 80 cm and over, the error was gone.

| Hand-weighed fish, N | Interval held the truth, at 40 cm a frame | At 12 cm |
|-|-|-|
| 60 | 90% | 94% |
| 300 | 83% | 94% |
| 1,000 | 63% | 96% |

### For the owner to decide
The program does each of these by design or by a gap that's already named. The figures are from example/, with README.md's commands.

1. **Should a copied recording be caught by its sightings, and not its bytes?** jan-am.csv alone is withheld, with 60 fish. List a copy with CR LF line ends beside it, as a spreadsheet might save it, and the survey passes with "120 fish". The run then gives a forecast and a target date, with no warning.
2. **Should a target past the last date allowed get a date?** This is the open question in NOTES.md. `--target 5.1` prints `not reached by 2027-03-01, the last date allowed`, and exits with 0, though the line is at 5.041 kg by then. The ticket has no such wording, and a script that looks for the date would find that one.
3. **Should the target's line show how unsure it is?** It says `5 kg on 2027-02-28`, but from these two surveys, 5 kg is inside the forecast's interval from 02-15 on, and the interval on 03-01 still goes down to 4.541 kg. README.md's "4 days" is for seven surveys.
4. **Should one fish be able to move the mean by 3%?** One false sighting of 99.9 cm, just too short to be a giant, raises it from 4.240 to 4.362 kg. The only signs are a wider interval and one more fish outside the range.
5. **Should a hand-weighed fish that's far off the curve be queried?** 6.32 for 3.62 kg gives 4.289 kg. A samples file that's cut short, so that it ends `71.4,3.` and not `71.4,3.82`, gives 4.222 kg.
6. **Should two recordings with no sightings count as copies?** Two files with only a header, from two murky days, stop the whole forecast with exit 2 and "its fish would count twice". One alone is just withheld.

### What was tried, and was right
- **Targets.** 1,095 of them, each on or a gram over some day's mean, against running `--on` for every day in turn. The pens had withheld and old surveys, and crossed a new year or a leap day. The rest of the report never changed. Also 32 spellings of KG, and the 24 given cases.
- **Lengths and the correction.** A separate simulator with ten setups, in stills and video: stacked, swapped, upside-down, toed-in and wide-angle cameras, thin and tight views, and diving fish. Also bursts, hovering fish, dropped frames, and stills mixed with video. Every length was right to the millimeter. Apart from the bug, means of 40,000 fish were within 1%, or else came with the warning.
- **Files.** Byte-order marks, CR LF, shuffled and joined files, files cut short, repeated columns, odd track and folder names, links, pipes, a full disk, and `lengths` piped into `estimate`. A list that's reached through a link looks for its recordings beside the link.
- **Extremes.** 12,000 runs with wild calibrations, samples, temperatures, stocks and dates gave no panic, and no NaN in a report. 13,000 recordings took 2.4 s, and a million frames of one track 2.3 s.

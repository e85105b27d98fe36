# Reviews

## 2027-01-07, at c74b647
One small bug. No wrong pair, zone, count or verdict was found, and no panic or overwritten file.

### What was tried
All of it was through the built program.
- 8,000 pairs of small polygons, many of them touching or sharing corners, against an exact model of overlap. 1,000 studies full of ties, offsets, HI and LO, with either log converted, against a model of the pairs, zones, verdict rows and exit code. None differed.
- Odd times, numbers, CSV, JSON, names and options, and values at the limits. A converted chart with all four strips was looked at in a browser.
- Inputs and outputs through links, pipes and redirections, the program piped into itself, and outputs that can't be written.
- A million pairs, all at one time or all competing for partners: under 5 s. 100,000 groups: 1 s. Zones of 14,400 squares: 21 s, which is as README.md says.

### Bugs
**1. A no-break space beside a column's name hides the column (small).**
- Input: the example, with `"by": "lot\u00a0"` in its criteria.
- Right answer: the same rows as with `"by": "lot"`. NOTES.md says that `by` may have spaces around it, and no-break spaces count as spaces around a zone, a criterion, the zones' unit and a log's cells.
- What it did: exit 1, with `line 1: the header has no column named lot`, though the header has one. A header with a no-break space after `lot` or `solution` is refused in the same way, and the user can't see why.

### For the owner to decide
Each of these follows the rules as written, but could mislead a lab. None gives a warning. The zones are the example's, and the criterion is 95% in zone A unless it says otherwise.
1. **A Pass can leave out most of the readings.** One good pair, and nine `LO` readings of a 400 mg/dL solution that the meter's log calls `B` and the reference's calls `b`, give Pass and exit 0. The nine are unpaired, so they're in no row of `--verdict`. The chart counts them as low, and only the reference's column shows a partner missing. A wrong clock would do the same. `min_pairs` is the only defense. Should unpaired readings give a warning, or hold back a Pass?
2. **Ditto marks in a column of notes swallow readings.** If two rows each have a lone `"` as their last cell, CSV takes all that's between the marks for one cell. With the rows `b,…,100,"` and `c,…,20,"`, and a reference of 400 for c, that gross error is in no count and no list, and the verdict is Pass. A spreadsheet wouldn't write this, but a log typed by hand could. Should a cell that runs over several lines be refused, or give a warning?
3. **Rows that are pasted twice count twice.** One pair, repeated exactly in both logs, meets `"min_pairs": 2` and passes. NOTES.md takes repeats for replicates.
4. **A log that's cut short inside its last value is accepted.** `100` cut to `10`, with no newline after it, is plotted as 10, in zone C instead of A.

Two other gaps were tried, and behave as the owner has already settled. A meter read 3 minutes after each 5-minute reference pairs with the wrong one. And a meter's 40 against a reference's `HI` doesn't hold back a Pass if every criterion has a bound.

## 2027-01-07, at 6261ee7
A second look at the same code, where the first didn't go. Two small bugs. No wrong pair, zone, count, bias figure or verdict was found, and no panic or overwritten file.

### What was tried
All of it was through the built program.
- 2,500 charts with values from a billionth to a billion, of both signs, in every mix of units. The figures under their 22,838 bias bands matched an exact model, and every SVG parsed as XML.
- Charts in a browser: a Clarke-style grid, negative readings, a long title, and long, multi-line, Hebrew, Cyrillic and Japanese names.
- The rarer forms of ISO 8601, the years 0000 and 9999, 25 spellings of `--window`, repeated options, and logs in other encodings.
- Outputs on a full disk, cut off partway, appended to, or on a closed stream, and paths with a trailing slash, a missing folder before `..` or a loop of links. Each was written whole or reported, and a save that failed partway left the earlier chart as it was.
- 100,000 pairs with 3,000 thin zones (11 s), with a curved border of 10,000 corners (6 s), and with 10,000 criteria (12 s).

### Bugs
**1. Japanese text in the count table shrinks until it can't be read (small).**
- Input: the example's zones, with this as zone A's `meaning`: `臨床的に正確であり治療の判断に影響を与えない範囲の誤差を示す領域です。基準値との差が十五パーセント以内のものを含みます。`
- Right answer: several lines at the usual 12 pixels, as a long meaning in English gets. Japanese is written without spaces, and the table is the key to the zones.
- What it did: one line, under 4 pixels high. The first sentence alone gets 5.92 pixels. A long lot name with no spaces shrinks in the same way in the verdict's table.

**2. A time with ten or more decimal places is refused (small).**
- Input: the row `a,2027-01-07 09:00:00.1234567891,100` in a log.
- Right answer: it's read as 09:00:00.123456. NOTES.md says that "finer digits are dropped", with no limit, and nine places are accepted.
- What it did: exit 1, with `"2027-01-07 09:00:00.1234567891" isn't a date and time`.

The first review's bug is still open. It has a relative: `> 600` is read as high, but with a no-break space it "isn't a number, HI or LO".

### For the owner to decide
None of these breaks a written rule, and none gives a warning. The zones are the example's, and the criterion is 95% in zone A.
1. **Forgetting both unit options can turn a Fail into a Pass.** With both logs in mmol/L, a meter's 12 against a reference's 3, and 2.5 against 15, are both in zone D, and exit with 4. Without the options both are "within 15 mg/dL", so they're in A, and it exits with 0. The only sign is that the dots huddle in a corner. Should it warn if every reading is implausibly small for the zones?
2. **An option that's given twice drops the first file.** `--meter day1.csv --reference ref1.csv --meter day2.csv --reference ref2.csv` judges only day 2. With 20 against 400 on day 1, it gives Pass and exit 0, and "All readings" leaves that day out. Should a repeated input be a wrong option?
3. **A meter's `LO` against a reference's `HI` can't be seen on the chart.** It's the worst disagreement possible, but it has no mark. A study with one LO/HI pair and one HI/LO pair gives the same SVG, byte for byte, as one whose two pairs agree as HI/HI and LO/LO. Only `--pairs` tells them apart. Should opposite readings have a count of their own?
4. **Two slips in the JSON files pass a bad meter.** Zones listed from E to A make every zone "A or a less serious one", so 20 against 400 passes. And `"percent": 0.95`, meant as 95%, passes 1 good pair in 100. Should a criterion that names the last zone, or asks for under 1%, give a warning?
5. **A row can read `95.0%,fail` against 95%.** 189 of 199 is 94.97%, so the result is right, but the rounded share seems to contradict it. Should a share never round up to its criterion's percentage, as it never does to 100%?

# Reviews

## 2027-01-07, at c74b647
One small bug. No wrong pair, zone, count or verdict was found, and no panic or overwritten file.

### What was tried
All of it was through the built program.
- 8,000 pairs of small polygons, many of them touching or sharing corners, against an exact model of overlap. 1,000 studies full of ties, offsets, HI and LO, with either log converted, against a model of the pairs, zones, verdict rows and exit code. None differed.
- Odd times, numbers, CSV, JSON, names and options, and values at the limits. A converted chart with all four strips was looked at in a browser.
- Inputs and outputs through links, pipes and redirections, the program piped into itself, and outputs that can't be written.
- A million pairs, all at one time or all competing for partners: under 5 s. 100,000 groups: 1 s. Zones of 14,400 squares: 21 s, which is as README.md says.

### Bugs
**1. A no-break space beside a column's name hides the column (small).**
- Input: the example, with `"by": "lot\u00a0"` in its criteria.
- Right answer: the same rows as with `"by": "lot"`. NOTES.md says that `by` may have spaces around it, and no-break spaces count as spaces around a zone, a criterion, the zones' unit and a log's cells.
- What it did: exit 1, with `line 1: the header has no column named lot`, though the header has one. A header with a no-break space after `lot` or `solution` is refused in the same way, and the user can't see why.

### For the owner to decide
Each of these follows the rules as written, but could mislead a lab. None gives a warning. The zones are the example's, and the criterion is 95% in zone A unless it says otherwise.
1. **A Pass can leave out most of the readings.** One good pair, and nine `LO` readings of a 400 mg/dL solution that the meter's log calls `B` and the reference's calls `b`, give Pass and exit 0. The nine are unpaired, so they're in no row of `--verdict`. The chart counts them as low, and only the reference's column shows a partner missing. A wrong clock would do the same. `min_pairs` is the only defense. Should unpaired readings give a warning, or hold back a Pass?
2. **Ditto marks in a column of notes swallow readings.** If two rows each have a lone `"` as their last cell, CSV takes all that's between the marks for one cell. With the rows `b,…,100,"` and `c,…,20,"`, and a reference of 400 for c, that gross error is in no count and no list, and the verdict is Pass. A spreadsheet wouldn't write this, but a log typed by hand could. Should a cell that runs over several lines be refused, or give a warning?
3. **Rows that are pasted twice count twice.** One pair, repeated exactly in both logs, meets `"min_pairs": 2` and passes. NOTES.md takes repeats for replicates.
4. **A log that's cut short inside its last value is accepted.** `100` cut to `10`, with no newline after it, is plotted as 10, in zone C instead of A.

Two other gaps were tried, and behave as the owner has already settled. A meter read 3 minutes after each 5-minute reference pairs with the wrong one. And a meter's 40 against a reference's `HI` doesn't hold back a Pass if every criterion has a bound.

# Notes

## Open questions about the spec
None.

## Rules that must always hold
1. No reading is used in more than one pair.
2. A pair's two readings are of the same solution, and no further apart in time than the window.
3. Two readings that could pair are never both left unpaired.
4. Units, criteria and groups never change which readings pair, and criteria and groups never change a pair's zone.
5. A pair's zone is decided from its exact values, and a point on a border takes the more serious zone.
6. Converting a log rounds nothing, and naming the zones' own unit for a log changes no output.
7. A reading that's only high or low is counted as that, whether or not it has a partner, and is never given a value.
8. No reading goes missing. Every line below a log's header, other than a blank row, is one reading and is counted once, or else the command refuses and writes nothing.
9. Every plotted pair is in just one bias band. Unless the bias panel keeps the scatter's range, the bands depend only on the plotted pairs' reference values.
10. No chart, list or verdict is made from zones that overlap, or from one file given as both logs.
11. A row of the verdict passes only if its percentage would be met, unrounded, however its high or low pairs turned out, and fails only if it couldn't be.
12. The verdict is Pass only if every row passes.
13. For each criterion, the groups' counts add up to those for all pairs.
14. No verdict leaves out a reading that has no partner without saying how many there are.

## Other rules that a user would notice

### Names
- Any Unicode space, including a tab or a no-break space, is ignored around a cell, around the name of a column, a zone or a criterion, and after the sign in `> 600` or `< 20`. An option's unit can't have spaces around it.
- Case matters in the names of solutions, groups, zones and criteria. Columns' names, `by`, HI and LO may be in any case.
- The names of zones and criteria, and the zones' unit, are shown as written. Names that only read alike are accepted, such as two that differ by a doubled space inside, or a zone named "Outside every zone".
- Without `--meter-unit` or `--reference-unit`, the zones' unit may be anything, and is only a label.

### The logs
- One bad row, such as an error code or a blank in place of a value, stops the command. A row that's all blank is skipped, even above the header. Any other needs as many cells as the header.
- A quoted cell with a lone CR in it counts as running over more than one line. Other separators, such as U+2028, don't end a line.
- The columns solution, time and value, and the one that `by` names, may each be given only once. Other columns may repeat a name.
- A date with no time of day is refused. Times are read to the microsecond, so a seventh, eighth or ninth decimal place is dropped.
- Times without offsets are compared as written, with no allowance for a change of the clocks.
- Negative values are accepted, since an instrument can report one for a blank solution.
- The number in `>600` or `<20` isn't a value, so the limits on numbers don't apply to it.
- A high or low reading uses up its partner, which can't then pair with another reading.

### The criteria
- A `null`, a number in quotes or a blank `by` is a mistake. `min_pairs` is judged by its value, so 20.0 is a whole number.
- `by` may name `time` or `value` too.

### The chart
- Zones may leave gaps. A pair that's in none is counted in a row of its own, and is one of the plotted pairs that the shares are taken from.
- A share that would round to 0% or 100% without being so shows as <0.1% or >99.9%.
- Both axes of the scatter have the same range, which reaches every zone and every mark.
- A zone's name is left off a polygon that it doesn't fit in. The count table is the key to the colors.
- The bias bands lie between the ticks of the bias panel's reference axis, and a pair on a tick is in the band above, except at the top.
- The bias axis reaches every pair's bias, and at least a tenth of a band's width to each side of zero.
- A band's percentage is its mean bias over its mean reference value, and its SD is the sample standard deviation.
- Text in the tables wraps at spaces. A word that's too wide runs over several lines, with no hyphen added, and no character split from its accent. A line may then begin with punctuation. The heading and the axes' labels shrink to fit instead.

### Messages and outputs
- One file as both logs is refused first, even if it's a pipe or a terminal. Mistakes in the zones come next, then those in the criteria, and then those in the logs.
- A corner that's too large to convert is reported only if the zones have no other mistake.
- A message about a mistake gives numbers in their own file's unit.
- An output may not be an input, or another output. That includes standard output, if the chart is printed. A terminal or /dev/null may be shared.
- The list of pairs is saved first, then the verdict's rows, and then the chart. One that can't be written stops the command, and those before it stay.
- In either CSV output, a name that a spreadsheet would run as a formula has a ' put before it.
- The warning of readings that weren't judged is given even if an output then can't be written. Its counts have no commas, and its words stay plural for a count of 1.
- Logs that make no pairs still give a chart, with a warning on standard error.

# Notes

## Open questions about the spec
None.

## Rules that must always hold
1. No reading is used in more than one pair.
2. A pair's two readings are of the same solution, and no further apart in time than the window.
3. A pair's zone is decided from its exact values, and a point on a border takes the more serious zone. Converting a log rounds nothing.
4. A reading that's only high or low is counted separately, and never given a value.
5. No chart is drawn over zones that overlap.
6. No reading goes missing: each is counted once, whether it's in a zone, in none, high or low, or unpaired.
7. Two readings that could pair are never both left unpaired.
8. Every plotted pair is in just one bias band. Unless the bias panel keeps the scatter's range, the bands depend only on the plotted pairs' reference values.
9. No chart, list or verdict is made from one file given as both logs.
10. A row of the verdict passes only if its percentage would be met, unrounded, however its high or low pairs turned out, and fails only if it couldn't be.
11. The verdict is Pass only if every row passes.
12. For each criterion, the groups' counts add up to those for all pairs.
13. Criteria and groups never change which readings pair, or any pair's zone.
14. Units never change which readings pair.
15. Unit options that name the zones' own unit change no output.
16. Every line below a log's header, other than a blank row, is counted as one reading, or the command refuses and writes nothing.
17. No verdict leaves out a reading that has no partner without saying how many there are.

## Other rules that a user would notice
- The window is 5 minutes, unless `--window` changes it.
- The readings that are closest in time pair first, even if that makes fewer pairs than the most possible, or shifts them.
- A high or low reading uses up its partner, which can't then pair with another reading.
- An overlap is an error, even between two polygons of one zone.
- Zones may leave gaps. A pair that's in none is counted in a row of its own, and is part of the total that the shares are taken from.
- Solutions' names have to match exactly, including their case, once spaces around them are dropped. Column names, HI and LO may be in any case.
- Any Unicode space, including a no-break one, is dropped from around a cell, a column's name or `by`, and from after the sign in `> 600` or `< 20`. So two columns whose names differ only by such a space have the same name.
- One bad row, such as an error code or a blank in place of a value, stops the command. A row that's all blank is skipped, even above the header. Any other needs as many cells as the header.
- A quoted cell with a lone CR in it counts as running over more than one line. Other separators, such as U+2028, don't end a line.
- The columns solution, time and value, and the one that `by` names, may each be given only once. Other columns may repeat a name.
- A date with no time of day is refused. Times are read to the microsecond, so a seventh, eighth or ninth decimal place is dropped.
- Two zones, or two criteria, can't have the same name once the spaces around each are dropped, including tabs and no-break spaces. Case matters, and a name that's accepted is shown as written. Other names that read alike are accepted, such as two that differ by a doubled space inside, or a zone named "Outside every zone".
- Times without offsets are compared as written, with no allowance for a change of the clocks.
- Each row that repeats another needs its own partner.
- Negative values are accepted, since an instrument can report one for a blank solution.
- Without `--meter-unit` or `--reference-unit`, the zones' unit may be anything, and is only a label. The axes always show it as written.
- An option's unit can't have spaces around it, though the zones' can.
- A converted value's bias band, and the criteria that cover it, go by its exact value too.
- Once either log is converted, the limit of a billion in either unit holds for both logs, and for readings with no partner. The number in `>600` or `<20` isn't a value, so it has no limit.
- A message about a mistake gives numbers in their own file's unit.
- A high or low reading is counted as that, whether or not it has a partner.
- Shares are of the plotted pairs. One that would round to 0% or 100% without being so shows as <0.1% or >99.9%.
- Both axes of the scatter have the same range, which reaches every zone and every mark.
- The bias panel's reference axis reaches just zero and the plotted pairs' reference values, rounded outward to ticks. If no pair is plotted, or all of those values are zero, it keeps the scatter's range.
- The panel's bias axis reaches every pair's bias, and at least a tenth of a band's width to each side of zero.
- Bias is the meter's value minus the reference. Its bands lie between the ticks of that panel's reference axis, and a pair on a tick is in the band above, except at the top.
- A band's percentage is its mean bias over its mean reference value, and its SD is the sample standard deviation.
- A zone's name is left off a polygon that it doesn't fit in. The count table is the key to the colors.
- Text in the chart's tables keeps its size, and wraps at spaces. A word that's too wide runs over several lines, with no hyphen added, and no character split from its accent. A line may then begin with punctuation. The heading and the axes' labels shrink to fit instead.
- Logs that make no pairs still give a chart, with a warning on standard error.
- In the criteria, a `null`, a number in quotes or a blank `by` is a mistake. `min_pairs` is judged by its value, so 20.0 is a whole number.
- `by` may be in any case and have spaces around it, and may name `time` or `value` too. The reference's log needn't have that column.
- The warning of readings that weren't judged comes before any output is written, so it's given even if one then can't be. Its counts have no commas, and its words stay plural for a count of 1.
- The criteria are read after the zones and before the logs, and mistakes are reported in that order.
- One file as both logs is refused before any mistake inside the inputs, however the file is reached. That includes a pipe or a terminal.
- An input that's refused leaves any earlier outputs as they were.
- The list of pairs is saved first, then the verdict's rows, and then the chart. One that can't be written stops the command, and those before it stay.
- In that list, a name that a spreadsheet would run as a formula has a ' put before it.
- An output may not be an input, or another output. That includes standard output, if the chart is printed. A terminal or /dev/null may be shared.

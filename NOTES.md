# Notes

## Open questions about the spec
- **Should other zone names that read alike be refused too?** Only the spaces around a name are dropped. So the count table can still have two rows that read the same, if names differ by a doubled space inside or by a zero-width character, or if a zone is named "Outside every zone".

## Rules that must always hold
1. No reading is used in more than one pair.
2. A pair's two readings are of the same solution, and no further apart in time than the window.
3. A pair's zone is decided from its exact values, and a point on a border takes the more serious zone.
4. A reading that's only high or low is counted separately, and never given a value.
5. No chart is drawn over zones that overlap.
6. No reading goes missing: each is counted once, whether it's in a zone, in none, high or low, or unpaired.
7. Two readings that could pair are never both left unpaired.
8. Every plotted pair is in just one bias band. Unless the bias panel keeps the scatter's range, the bands depend only on the plotted pairs' reference values.
9. No chart or list is made from one file given as both logs.

## Other rules that a user would notice
- The window is 5 minutes, unless `--window` changes it.
- The readings that are closest in time pair first, even if that makes fewer pairs than the most possible, or shifts them.
- A high or low reading uses up its partner, which can't then pair with another reading.
- An overlap is an error, even between two polygons of one zone.
- Zones may leave gaps. A pair that's in none is counted in a row of its own, and is part of the total that the shares are taken from.
- Solutions' names have to match exactly, including their case, once spaces around them are dropped. Column names, HI and LO may be in any case.
- One bad row, such as an error code or a blank in place of a value, stops the command. A row that's all blank is skipped, even above the header. Any other needs as many cells as the header.
- The columns solution, time and value may each be given only once. Other columns may repeat a name.
- A date with no time of day is refused. Times are read to the microsecond, and finer digits are dropped.
- Two zones can't have the same name once the spaces around each are dropped, including tabs and no-break spaces. Case matters, and a name that's accepted is shown as written.
- Times without offsets are compared as written, with no allowance for a change of the clocks.
- Rows that repeat are replicates, and each needs its own partner.
- Negative values are accepted, since an instrument can report one for a blank solution.
- Units are never converted or checked. The zones' unit only labels the axes.
- A high or low reading is counted as that, whether or not it has a partner.
- Shares are of the plotted pairs. One that would round to 0% or 100% without being so shows as <0.1% or >99.9%.
- Both axes of the scatter have the same range, which reaches every zone and every mark.
- The bias panel's reference axis reaches just zero and the plotted pairs' reference values, rounded outward to ticks. If no pair is plotted, or all of those values are zero, it keeps the scatter's range.
- The panel's bias axis reaches every pair's bias, and at least a tenth of a band's width to each side of zero.
- Bias is the meter's value minus the reference. Its bands lie between the ticks of that panel's reference axis, and a pair on a tick is in the band above, except at the top.
- A band's percentage is its mean bias over its mean reference value, and its SD is the sample standard deviation.
- A zone's name is left off a polygon that it doesn't fit in. The count table is the key to the colors.
- Logs that make no pairs still give a chart, with a warning on standard error.
- One file as both logs is refused before any mistake inside the inputs, however the file is reached. That includes a pipe or a terminal.
- An input that's refused leaves any earlier outputs as they were.
- The list of pairs is saved before the chart, and stays if the chart then can't be written.
- In that list, a name that a spreadsheet would run as a formula has a ' put before it.
- An output may not be an input, or the other output. That includes standard output, if the chart is printed. A terminal or /dev/null may be shared.

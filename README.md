# zonechart

Pairs a test meter's bench readings with reference values, and draws them over the error zones that your lab defines. The SVG has the zoned scatter, a count table, and a panel of bias across the measuring range. Given acceptance criteria, it also says whether the meter passes them.

    stet build -o tmp/zonechart
    tmp/zonechart --meter example/meter.csv --reference example/reference.csv \
      --zones example/zones.json --out tmp/chart.svg --pairs tmp/pairs.csv

The example's readings and zones are made up, and aren't a published error grid.

| Option | |
|-|-|
| `--meter FILE`, `--reference FILE`, `--zones FILE` | The inputs, which are all required |
| `--meter-unit UNIT`, `--reference-unit UNIT` | The unit of that log's numbers: `mg/dL` or `mmol/L`, in any case. The default is the zones' unit |
| `--criteria FILE` | The acceptance criteria to judge the meter against |
| `--window TIME` | The most time between the two readings of a pair, such as `90s`. The default is `5m` |
| `--title TEXT` | The chart's heading |
| `-o`, `--out FILE` | Saves the SVG, which is otherwise printed |
| `--pairs FILE` | Saves a CSV list of every pair and unpaired reading, with their lines in the logs |
| `--verdict FILE` | Saves the rows of the verdict as CSV. It needs `--criteria` |

Each option may be given only once, and `-o` counts as `--out`. The two logs have to be separate files, though their contents may be the same.

It exits with 1 for a mistake in an input, 2 for a wrong option, a file that can't be read or one file given as both logs, and 3 if an output can't be written. Otherwise it exits with 0, unless there are criteria and the verdict is Fail (4) or Undecided (5). Every output is written whatever the verdict.

## The logs
Each is CSV in UTF-8, with these three columns in any order. Other columns are ignored, unless the criteria name one.

    solution,time,value
    G085,2027-01-05 09:30:10,91.5
    G575,2027-01-05 16:15:15,HI

- Each reading has one line. A cell may be quoted, but one that runs over more than one line is a mistake, even in the header or an ignored column. So a ditto mark has to be written `""""`, as a spreadsheet saves it.
- A time is an ISO 8601 date and time. Either every time in both logs has an offset, such as `Z` or `+01:00`, or none has.
- A value is a number in the log's unit, or `HI`, `HIGH`, `LO`, `LOW`, `>600` or `<20`.
- Of one solution's readings, the two that are closest in time pair first, then the closest two that are left, and so on. A tie goes to the earlier time, and then to the earlier line.
- The logs can't show which readings were meant to pair. So a meter reading that's nearer in time to the next reference reading than to its own can pair with the wrong one. If the reference is read at 9:00, 9:05 and 9:10, and the meter 3 minutes after each, then 9:03 pairs with 9:05, 9:08 with 9:10, and two readings are left over.
- A pair with a high or low reading gets no zone and no bias. If its other reading is a number, that's marked in a strip outside the axes.

## The zones
List them from the least serious to the most. A corner is `[reference, meter]`, and `meaning` is optional.

    {"unit": "mg/dL", "zones": [
      {"name": "A", "meaning": "Within 20%", "polygons": [[[0, 0], [600, 480], [600, 720]]]},
      {"name": "B", "polygons": [[[0, 0], [600, 0], [600, 480]], [[0, 0], [600, 720], [0, 720]]]}
    ]}

Polygons may be concave, and may share edges and corners, but may not overlap or touch themselves. The check is exact, so if a corner that's meant to lie on a slanted edge had to be rounded, give that corner to both polygons.

Numbers in all of the inputs can have up to 9 decimal places, and go up to a billion. Any other is refused, and never rounded.

## Units
A log is in the zones' unit, unless `--meter-unit` or `--reference-unit` says otherwise. Each may be used without the other. So with zones and an analyzer in mg/dL, a meter sold in mmol/L needs just `--meter-unit mmol/L`. To report that study in mmol/L too, use zones in that unit, and `--reference-unit mg/dL`.

- With either option, the zones' unit has to be `mg/dL` or `mmol/L`, ignoring case and the spaces around it.
- A log whose unit differs from the zones' is converted to theirs. 1 mmol/L is 18 mg/dL, and nothing is rounded, so a pair that's on a border stays on it.
- The chart, its bias figures and the criteria's `from` and `below` are in the zones' unit. A line under the heading says which logs were converted, from what unit, and by what factor.
- `--pairs` gives each value in its own log's unit.
- When a log is converted, every reading, corner and bound has to be within a billion in both units, which is about 55 million mmol/L.

## The criteria
The example's meter log has a column for the strip lot, and example/criteria.json judges each lot. Its criteria are made up too.

    {"by": "lot", "criteria": [
      {"name": "Low range", "zone": "A", "percent": 80, "from": 0, "below": 100, "min_pairs": 10},
      {"name": "High range", "zone": "A", "percent": 85, "from": 100, "min_pairs": 20},
      {"name": "No large errors", "zone": "C", "percent": 99}
    ]}

- A criterion asks that at least `percent` percent of the pairs be in `zone` or a less serious one. It needs those two, and a `name` of its own. The rest is optional.
- `from` and `below` limit it to the pairs whose reference value is at least `from` and less than `below`. A pair whose reference is high or low is covered only by criteria with neither.
- A pair that no criterion covers doesn't hold back a Pass. A criterion with no bounds covers every pair.
- `min_pairs` is the fewest plotted pairs that a row can be judged on. The default is 1.
- `by` names a column of the meter's log, which may be `solution`, and can't have a blank cell. Each criterion gets a row for all pairs, and then one for each group in that column, in order of first appearance, even if it has no pair.

This exits with 4, and puts the verdict beside the chart's heading and these rows below the bias panel:

    tmp/zonechart --meter example/meter.csv --reference example/reference.csv \
      --zones example/zones.json --criteria example/criteria.json \
      --out tmp/chart.svg --verdict /dev/stdout

    criterion,group,plotted,within,high_or_low,share,result
    Low range,,32,26,0,81.3%,pass
    Low range,L1,11,10,0,90.9%,pass
    Low range,L2,11,9,0,81.8%,pass
    Low range,L3,10,7,0,70.0%,fail
    High range,,90,84,3,93.3%,pass
    High range,L1,31,29,0,93.5%,pass
    High range,L2,28,27,2,96.4%,pass
    High range,L3,31,28,1,90.3%,pass
    No large errors,,122,121,3,99.2%,undecided
    No large errors,L1,42,42,0,100.0%,pass
    No large errors,L2,39,39,2,100.0%,undecided
    No large errors,L3,41,40,1,97.6%,fail

`share` is `within` over `plotted`, but a result takes in the pairs with a high or low reading too. It's the first of these that applies, with nothing rounded:

| Result | |
|-|-|
| `too few` | Fewer than `min_pairs` pairs are plotted |
| `pass` | The percentage is met even if no high or low pair is within |
| `fail` | It's missed even if they all are |
| `undecided` | It depends on them, as L2's "No large errors" does on a HI and on the LO at 233.9 |

The verdict is Fail if any row fails, Pass if every row passes, and otherwise Undecided.

A reading with no partner is in no row, even if it's high or low, and doesn't hold back a Pass. If there are any, a warning on standard error, and under the chart's verdict, counts them for both logs:

    9 of 10 meter readings and 9 of 10 reference readings have no partner, and weren't judged

## Limits
- A time may have nine decimal places at most.
- Repeated rows count as replicates, and a log that's cut short inside its last value isn't noticed.
- A forgotten unit option isn't noticed, nor are zones listed in reverse, and `"percent": 0.95` means 0.95%. Each can pass a bad meter.
- Only the list of pairs shows LO against HI.
- A rounded share can read 95.0% and still fail 95%.

## What's proved, and what's tested
The proofs start once the logs' rows and the JSON files have been read, and stop before anything becomes SVG or CSV. They hold for every input, in any run that finishes. Only tests show that a valid input is accepted, and that the results are drawn and listed correctly.

**Inputs**
- The results come from just the readings and zones that were read, and the window that was given. The meter's log and the reference's are never swapped.

**Pairing**
- No reading is in more than one pair, and a pair's readings are of one solution and within the window.
- Two readings that could pair are never both left unpaired. They're only kept apart by a closer pair, or by one that wins the tie.

**Zones**
- The zones are those of the file, in its order. Each polygon has the border and the inside of the corners written there, and doesn't cross or touch itself. The check of a polygon's shape refuses only one that does, or that has fewer than three corners.
- No two zones have the same name once the spaces around each are dropped.
- A pair of numbers gets the most serious zone that its exact values are inside or on the border of, and gets no zone only if there's none. That arithmetic can't overflow. "Inside" means that a ray from the point crosses the outline an odd number of times.
- Every two polygons have passed the overlap check, which runs each time that zones are read. Two that pass have no edges that cross, and neither has a corner inside the other. Finding any other overlap, such as that of two equal squares, is only tested.

**Units**
- To convert a log, the readings, corners and bounds are multiplied by whole numbers that bring them all to one unit, at 18 mg/dL to 1 mmol/L. Nothing is rounded, and the rules here for zones, counts and the verdict are about those exact values. That a number too large to convert is refused first is only tested.
- Multiplying a polygon and a point by the same factor never moves the point in or out of it.
- The pairs are chosen from the readings as they were read, whatever the units.
- Without the unit options, or when they name the zones' own unit, no number is changed. That the outputs are then the same byte for byte is only tested.

**Counts**
- A pair has a point only if both of its readings are numbers, and the point is those two numbers.
- Each reading is counted once, as plotted, high, low, paired with a high or low, or unpaired. Each plotted pair is counted once, in its zone or outside them all. The rows of the count table hold those counts, and they add up to its totals.
- The rows chosen for `--pairs` have each reading exactly once, and the same pairs and zones as the chart.
- The axis chosen for the bias bands reaches zero and every plotted pair's reference value, and depends on those values alone. If they're all zero, or there are none, it's the scatter's. That it stops at the next tick, and that the panel is drawn on it, is only tested.
- Each plotted pair is in just one bias band, the one for its reference value. The mean that a band's line is drawn from is that of meter minus reference, to 9 decimal places.

**The verdict**
- The criteria are those of the file, in its order, and there's at least one. They're applied to the chart's own pairs and zones, which follow the rules above whatever the criteria and groups are.
- Each criterion has a row for all pairs, first, and then one for each group that was read. A row's three counts are those of the pairs that it covers, and the groups' counts add up to those for all pairs. That the groups are in order of first appearance, with no other rows among them, is only tested.
- A row is `too few` if it has fewer than `min_pairs` plotted pairs. Any other passes if its percentage would be met, unrounded, however its high or low pairs turned out. It fails if that couldn't be met, and is otherwise undecided.
- The verdict is Pass if every row passes, Fail if any fails, and otherwise Undecided. The exit code that's chosen for it is 0, 4 or 5, as above.
- With criteria, if any reading has no partner, no output is written until a line has been sent to standard error. The counts that are worked out for that warning are of just the readings that are in no pair. That the line says so, and that the chart does too, is only tested.

**Outputs**
- No chart, list or verdict is written until all of the inputs have been accepted, and the check that no output is an input has passed.
- Nor is any written until the system has said that the two logs aren't the same file.
- A run only reaches its end if it has tried to write every output that was asked for, and no write reported a failure. That a failed write is noticed, and gives exit 3, is only tested.

These are only tested:
- Reading the files and the options, including the names of units, and refusing an option that's given twice or a mix of times with and without offsets.
- That each line below a log's header is one reading or a blank row, or else the log is refused. That's tried on generated logs with open and closed quotes.
- That the unit options and `by` are applied when the files are read, and don't change the readings themselves. The rules above start from the units and groups that come out of that step.
- The check that no output is an input or another output. test/outputs.py and test/run.sh try it with links and redirections.
- That one file as both logs is found however it's reached, and is reported first. The same scripts try those ways.
- The rest of the overlap check, including which way an outline runs. It's compared with a model that works another way, on shapes from the smallest scale to the largest.
- The drawing, the wording of the table's rows, the shares, and the printed figures for bias. test/chart.py reads random charts by their own axes and key, and compares the marks, colors and figures with exact fractions. Half of them have converted logs, to check that the ticks and figures are in the zones' unit.
- That text in the chart's tables wraps at its usual size, with nothing lost. Its width is an estimate, since the viewer chooses the typeface.
- Writing the rows of `--pairs` as CSV, which is read back for generated logs.
- Writing the verdict as CSV and on the chart. test/verdict.py compares both, the warning and the exit code with a plain model, on random studies and on one with 100,000 readings in 5,000 lots. It then judges each again with a log, or both, in the other unit.
- Large inputs. test/large.py checks the built program's zones and counts for 100,000 pairs against exact fractions, with and without conversion.

The longer lemmas are in src/proofs/, and `stet prove --list-claims` lists what's claimed.

A million pairs take a few seconds and about 500 MB, over zones like the example's. Each pair takes longer as the zones get more corners. The time to check the zones grows with the square of their corners, and is about 2 seconds for 20,000. A few criteria and lots add little to that, but each row of the verdict adds about 1 KB to the chart, and a million rows take about 10 seconds and 3 GB.

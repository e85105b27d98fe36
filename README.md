# zonechart

zonechart shows how far a glucose meter's readings stray from a reference instrument's. It's for engineers who test a meter on prepared solutions. You give it both instruments' logs and the error zones that your lab defines. It pairs the readings by solution and time, and draws an SVG chart with the pairs over the zones, a table of counts, and a panel of bias across the measuring range. If you also give it acceptance criteria, it says whether the meter passes them.

## Running it
These commands, run from the project's top folder, build the program and chart the study in example/:

    stet build -o tmp/zonechart
    tmp/zonechart --meter example/meter.csv --reference example/reference.csv \
      --zones example/zones.json --out tmp/chart.svg --pairs tmp/pairs.csv

The second command prints nothing. Open tmp/chart.svg in a browser to see the example's 122 plotted pairs, and use tmp/pairs.csv to trace each one to its lines in the logs. The example's readings and zones are made up, and aren't a published error grid.

| Option | Meaning |
|-|-|
| `--meter FILE`, `--reference FILE`, `--zones FILE` | The inputs, which are all required |
| `--meter-unit UNIT`, `--reference-unit UNIT` | The unit of that log's numbers: `mg/dL` or `mmol/L`, in any case. The default is the zones' unit |
| `--criteria FILE` | The acceptance criteria to judge the meter against |
| `--window TIME` | The most time between the two readings of a pair, such as `90s`. The default is `5m` |
| `--title TEXT` | The chart's heading |
| `-o`, `--out FILE` | Saves the SVG, which is otherwise printed |
| `--pairs FILE` | Saves a CSV list of every pair and unpaired reading, with their lines in the logs |
| `--verdict FILE` | Saves the rows of the verdict as CSV. It needs `--criteria` |

Each option may be given only once, and `-o` counts as `--out`. The two logs have to be separate files, though their contents may be the same.

It exits with 1 for a mistake in an input, 2 for a wrong option, a file that can't be read or one file given as both logs, and 3 if an output can't be written. Otherwise it exits with 0, unless there are criteria and the verdict is Fail (4) or Undecided (5). Every output is written whatever the verdict.

## The logs
Each log is a CSV file in UTF-8, with these three columns in any order. Other columns are ignored, unless the criteria name one.

    solution,time,value
    G085,2027-01-05 09:30:10,91.5
    G575,2027-01-05 16:15:15,HI

- Each reading has one line. A cell may be quoted, but one that runs over more than one line is a mistake, even in the header or an ignored column. So a ditto mark has to be written `""""`, as a spreadsheet saves it.
- A time is an ISO 8601 date and time. Either every time in both logs has an offset, such as `Z` or `+01:00`, or none has.
- A value is a number in the log's unit, or `HI`, `HIGH`, `LO`, `LOW`, `>600` or `<20`.
- Of one solution's readings, the two that are closest in time pair first, then the closest two that are left, and so on. A tie goes to the earlier time, and then to the earlier line.
- The logs can't show which readings were meant to pair. So a meter reading that's nearer in time to the next reference reading than to its own can pair with the wrong one. If the reference is read at 9:00, 9:05 and 9:10, and the meter 3 minutes after each, then 9:03 pairs with 9:05, 9:08 with 9:10, and two readings are left over.
- A pair with a high or low reading gets no zone and no bias. If its other reading is a number, that's marked in a strip outside the axes.

## The zones
The zones are polygons in a JSON file, which lists them from the least serious to the most. A corner is `[reference, meter]`, and `meaning` is optional.

    {"unit": "mg/dL", "zones": [
      {"name": "A", "meaning": "Within 20%", "polygons": [[[0, 0], [600, 480], [600, 720]]]},
      {"name": "B", "polygons": [[[0, 0], [600, 0], [600, 480]], [[0, 0], [600, 720], [0, 720]]]}
    ]}

Polygons may be concave, and may share edges and corners, but may not overlap or touch themselves. The check is exact, so if a corner that's meant to lie on a slanted edge had to be rounded, give that corner to both polygons.

Numbers in all of the inputs can have up to 9 decimal places, and go up to a billion. Any other is refused, and never rounded.

## Units
A log is in the zones' unit, unless `--meter-unit` or `--reference-unit` says otherwise. Each may be used without the other. So with zones and an analyzer in mg/dL, a meter sold in mmol/L needs just `--meter-unit mmol/L`. To report that study in mmol/L too, use zones in that unit, and `--reference-unit mg/dL`.

- With either option, the zones' unit has to be `mg/dL` or `mmol/L`, ignoring case and the spaces around it.
- A log whose unit differs from the zones' is converted to theirs. 1 mmol/L is 18 mg/dL, and nothing is rounded, so a pair that's on a border stays on it.
- The chart, its bias figures and the criteria's `from` and `below` are in the zones' unit. A line under the heading says which logs were converted, from what unit, and by what factor.
- `--pairs` gives each value in its own log's unit.
- When a log is converted, every reading, corner and bound has to be within a billion in both units, which is about 55 million mmol/L.

## The criteria
The acceptance criteria are in a JSON file too. The example's meter log has a column for the strip lot, and example/criteria.json judges each lot. Its criteria are made up.

    {"by": "lot", "criteria": [
      {"name": "Low range", "zone": "A", "percent": 80, "from": 0, "below": 100, "min_pairs": 10},
      {"name": "High range", "zone": "A", "percent": 85, "from": 100, "min_pairs": 20},
      {"name": "No large errors", "zone": "C", "percent": 99}
    ]}

- A criterion asks that at least `percent` percent of the pairs be in `zone` or a less serious one. It needs those two, and a `name` of its own. The rest is optional.
- `from` and `below` limit it to the pairs whose reference value is at least `from` and less than `below`. A pair whose reference is high or low is covered only by criteria with neither.
- A pair that no criterion covers doesn't hold back a Pass. A criterion with no bounds covers every pair.
- `min_pairs` is the fewest plotted pairs that a row can be judged on. The default is 1.
- `by` names a column of the meter's log, which may be `solution`, and can't have a blank cell. The readings with one name in that column are a group. Each criterion gets a row for all pairs, and then one for each group, in order of first appearance, even if it has no pair.

This command judges the example, prints the rows below it, and exits with 4, for Fail. The chart gets the verdict beside its heading, and the same rows under the bias panel.

    tmp/zonechart --meter example/meter.csv --reference example/reference.csv \
      --zones example/zones.json --criteria example/criteria.json \
      --out tmp/chart.svg --verdict /dev/stdout

    criterion,group,plotted,within,high_or_low,share,result
    Low range,,32,26,0,81.3%,pass
    Low range,L1,11,10,0,90.9%,pass
    Low range,L2,11,9,0,81.8%,pass
    Low range,L3,10,7,0,70.0%,fail
    High range,,90,84,3,93.3%,pass
    High range,L1,31,29,0,93.5%,pass
    High range,L2,28,27,2,96.4%,pass
    High range,L3,31,28,1,90.3%,pass
    No large errors,,122,121,3,99.2%,undecided
    No large errors,L1,42,42,0,100.0%,pass
    No large errors,L2,39,39,2,100.0%,undecided
    No large errors,L3,41,40,1,97.6%,fail

`share` is `within` over `plotted`, but a result takes in the pairs with a high or low reading too. It's the first of these that applies, with nothing rounded:

| Result | When it applies |
|-|-|
| `too few` | Fewer than `min_pairs` pairs are plotted |
| `pass` | The percentage is met even if no high or low pair is within |
| `fail` | It's missed even if they all are |
| `undecided` | It depends on them, as L2's "No large errors" does on a HI and on the LO at 233.9 |

The verdict is Fail if any row fails, Pass if every row passes, and otherwise Undecided.

A reading with no partner is in no row, even if it's high or low, and doesn't hold back a Pass. If there are any, a warning on standard error, and under the chart's verdict, counts them for both logs. The command above gives this one:

    zonechart: warning: 1 of 126 meter readings and 2 of 127 reference readings have no partner, and weren't judged

## Limits
- A time may have nine decimal places at most.
- Repeated rows count as replicates, and a log that's cut short inside its last value isn't noticed.
- A forgotten unit option isn't noticed, nor are zones listed in reverse, and `"percent": 0.95` means 0.95%. Each can pass a bad meter.
- Only the list of pairs shows LO against HI.
- A rounded share can read 95.0% and still fail 95%.

## Speed and memory
A million pairs take a few seconds and about 500 MB, over zones like the example's. Each pair takes longer as the zones get more corners. The time to check the zones grows with the square of their corners, and is about 2 seconds for 20,000. A few criteria and lots add little to that, but each row of the verdict adds about 1 KB to the chart, and a million rows take about 10 seconds and 3 GB.

## What's proved
`stet prove` proves the rules below for every input, in any run that finishes. The proofs start once the logs' rows and the JSON files have been read, and stop before anything becomes SVG or CSV. `stet prove --list-claims` lists the exact claims, and the longer lemmas are in src/proofs/.

**Inputs**
- The results come from just the readings and zones that were read, and the window that was given. The meter's log and the reference's are never swapped.

**Pairing**
- No reading is in more than one pair, and a pair's readings are of one solution and within the window.
- Two readings that could pair are never both left unpaired. They're only kept apart by a closer pair, or by one that wins the tie.

**Zones**
- The zones are those of the file, in its order. Each polygon has the border and the inside of the corners written there, and doesn't cross or touch itself. The check of a polygon's shape refuses only one that does, or that has fewer than three corners.
- No two zones have the same name once the spaces around each are dropped.
- A pair of numbers gets the most serious zone that its exact values are inside or on the border of, and gets no zone only if there's none. That arithmetic can't overflow. "Inside" means that a ray from the point crosses the outline an odd number of times.
- Every two polygons have passed the overlap check, which runs each time that zones are read. Two that pass have no edges that cross, and neither has a corner inside the other.

**Units**
- To convert a log, the readings, corners and bounds are multiplied by whole numbers that bring them all to one unit, at 18 mg/dL to 1 mmol/L. Nothing is rounded, and the rules here for zones, counts and the verdict are about those exact values.
- Multiplying a polygon and a point by the same factor never moves the point in or out of it.
- The pairs are chosen from the readings as they were read, whatever the units.
- Without the unit options, or when they name the zones' own unit, no number is changed.

**Counts**
- A pair has a point only if both of its readings are numbers, and the point is those two numbers.
- Each reading is counted once, as plotted, high, low, paired with a high or low, or unpaired. Each plotted pair is counted once, in its zone or outside them all. The rows of the count table hold those counts, and they add up to its totals.
- The rows chosen for `--pairs` have each reading exactly once, and the same pairs and zones as the chart.
- The axis chosen for the bias bands reaches zero and every plotted pair's reference value, and depends on those values alone. If they're all zero, or there are none, it's the scatter's.
- Each plotted pair is in just one bias band, the one for its reference value. The mean that a band's line is drawn from is that of meter minus reference, to 9 decimal places.

**The verdict**
- The criteria are those of the file, in its order, and there's at least one. They're applied to the chart's own pairs and zones, which follow the rules above whatever the criteria and groups are.
- Each criterion has a row for all pairs, first, and then one for each group that was read. A row's three counts are those of the pairs that it covers, and the groups' counts add up to those for all pairs.
- A row is `too few` if it has fewer than `min_pairs` plotted pairs. Any other passes if its percentage would be met, unrounded, however its high or low pairs turned out. It fails if that couldn't be met, and is otherwise undecided.
- The verdict is Pass if every row passes, Fail if any fails, and otherwise Undecided. The exit code that's chosen for it is 0, 4 or 5, as above.
- With criteria, if any reading has no partner, no output is written until a line has been sent to standard error. The counts that are worked out for that warning are of just the readings that are in no pair.

**Outputs**
- No chart, list or verdict is written until all of the inputs have been accepted, and the check that no output is an input has passed.
- No output is written until the system has said that the two logs aren't the same file.
- A run only reaches its end if it has tried to write every output that was asked for, and no write reported a failure.

## What's only tested
`stet test --scripts` runs the tests. Each module's are beside it in src/, those of the whole command are in src/command/, and the scripts in test/ try the built program. Nothing below is proved.

**Inputs**
- Valid files and options are accepted and read correctly, including the names of units.
- An option that's given twice is refused. So is a mix of times with and without offsets, and so is a number that's too large to convert.
- Each line below a log's header is one reading or a blank row, or else the log is refused. That's tried on generated logs with open and closed quotes.
- The unit options and `by` are applied when the files are read, and don't change the readings themselves. The proofs start from the units and groups that come out of that step.

**Zones**
- An overlap is found even if no edges cross and no corner is inside, as with two equal squares, whichever way the outlines run. The check is compared with a model that works another way, on shapes from the smallest scale to the largest.

**The chart**
- The drawing, the wording of the count table, the shares and the printed figures for bias are right. test/chart.py reads random charts by their own axes and key, and compares the marks, colors and figures with exact fractions. Half of them have converted logs, to check that the ticks and figures are in the zones' unit.
- The axis for the bias bands stops at the next tick, and the panel is drawn on it.
- Text in the tables wraps at its usual size, with nothing lost. Its width is an estimate, since the viewer chooses the typeface.

**The verdict**
- The groups are in order of first appearance, with no other rows among them.
- The verdict is written correctly as CSV and on the chart, and the warning gives its counts on standard error and on the chart. test/verdict.py compares those and the exit code with a plain model, on random studies and on one with 100,000 readings in 5,000 lots. It then judges each again with a log, or both, in the other unit.

**Outputs**
- The rows of `--pairs` are written correctly as CSV, which is read back for generated logs.
- Unit options that name the zones' own unit leave the outputs the same, byte for byte.
- An output that's an input or another output is found, however it's reached. So is one file given as both logs, which is reported first. test/outputs.py and test/run.sh try links and redirections.
- A failed write is noticed, and gives exit code 3.
- Large inputs give the right zones and counts. test/large.py checks 100,000 pairs against exact fractions, with and without conversion.

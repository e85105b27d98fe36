# Notes

## Open questions about the spec
- **How close in time is a pair?** The spec gives no limit. The default is 5 minutes, and `--window` changes it.
- **Which readings pair when several could?** The closest in time go first. That can make fewer pairs than the most possible, but it never splits two readings that were taken together in order to gain one.
- **Does a high or low reading use up a reference reading?** Here it does. Otherwise its reference value could go to a meter reading that it wasn't taken for.
- **Is an overlap an error or a warning?** An error, even between two polygons of one zone, since it's nearly always a mistyped corner.
- **Must the zones cover the whole chart?** No. A pair that's in none is counted in a row of its own, and is part of the total that the shares are taken from.

## Rules that must always hold
1. No reading is used in more than one pair.
2. A pair's two readings are of the same solution, and no further apart in time than the window.
3. A pair's zone is decided from its exact values, and a point on a border takes the more serious zone.
4. A reading that's only high or low is counted separately, and never given a value.
5. No chart is drawn over zones that overlap.
6. No reading goes missing: each is counted once, whether it's in a zone, in none, high or low, or unpaired.

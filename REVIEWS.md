# Reviews

## 2027-01-09, at 0267a9f
**No bug was found.**

### What was tried, on the built program
- About 12,000 generated surveys, with and without `--thin`, against a separate checker in exact arithmetic. They had holes that touch, pegs, junctions, and monuments a millimeter from a side, at sizes from 3 mm to 150,000 km and near the ends of the range. The checks were of areas, shifts, crossings, monuments, which pegs go, counts, that a reported overlap is real, and the trip through GeoJSON.
- About 78,000 generated GeoJSON files. The 33,000 that were accepted all matched a model of README.md's three joining steps, and all packed. Another 5,000 clearly good ones were all accepted, with the right neighbors.
- Names in several scripts, formulas, colons and #. Byte order marks, line endings, spellings of numbers, halves of a millimeter, and each option's limits.
- `--out` as a link, a hard link, a pipe, a folder, the survey, and a file that appears during the run. Two runs at once, a full disk for the statement, files cut short or doubled, and each command piped into the next.
- A road with 62,500 holes, a ring of 300,000 corners, a fan of 5,000 parcels and 100,000 strips, also with no tolerance and with a shift of 1 km. None took 10 s. A million pegged plots took about a minute, beside other runs. Time does grow faster than size for strips in one north-south column, but 83 s took 400,000 of them, which is 2,000 km.

### For the owner to decide
README.md or NOTES.md names each of these gaps, so none is counted as a bug. Each could hurt a user, and each run exits with 0. The worst are first.

1. **Should a survey that's cut short be refused?** Cut the last ` d` from `parcel Garden: a b c d`, a 40 m by 30 m plot, and the statement gives 600 m² for its 1,200, as both the original and the decoded area. README.md says to check the count of parcels, but that's still right. The only sign is "left out 1 unused corner".
2. **Should `import` refuse a file that says it isn't in meters?** A lot of 100 by 100 feet, in a file whose `crs` is `urn:ogc:def:crs:EPSG::2263`, is stated as 10,000 m². It's 929 m².
3. **Should joining and rounding share one allowance?** Import the rectangles (960, 1000) to (1000, 1019.644) and (1000.01, 1000) to (1010.052, 1019.644), and pack them. The second was drawn with 197.265 m² and has 197.659 on the phone. That's 0.2% more where 0.1% is allowed, and the statement shows only half of it.
4. **Should `import --tolerance` carry over to `pack`?** Import example/plots.geojson with `--tolerance 0.01%`, and pack it with no option. West changes by 2.017 m², which is 0.07%.
5. **Should the export warn that it has no allowances?** Pack example/hamlet.txt, export it, import it with `--snap 0` and pack it again. Bo's orchard, which had `allow 0.5m2`, loses another 0.803 m². The new statement calls the rounded areas original.
6. **Should `pack` warn of a corner that all but touches a side?** A corner at (50, 16.666) is half a millimeter from a neighbor's side from (0, 0) to (100, 33.333). The two parcels get a gap, and aren't neighbors.
7. **Should `import` state what rounding to millimeters changes?** A square from 1000.0004 to 1099.9996 each way has 9,999.84 m². With `allow` at `0m2`, it becomes 10,000 m², and the summary says "joining changed 0 areas".
8. **Should `--out` be refused when it's standard output?** `--out m >> m` loses the statement. `--out /dev/stdout | cat > m` gives one file with both, which `unpack` calls damaged.
9. **Should one owner's parcels share an allowance?** SPEC.md speaks of holdings, but a survey can't name one, so nothing limits the sum of their changes beyond each parcel's own allowance.

NOTES.md's two open questions on `--thin` stand too. A monument on a straight side stays, and so does a corner where three plots meet, though the ticket says each straight corner goes.

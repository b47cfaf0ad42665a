# Reviews

## 2027-01-09, at 0267a9f
**No bug was found.**

### What was tried, on the built program
- About 12,000 generated surveys, with and without `--thin`, against a separate checker in exact arithmetic. They had holes that touch, pegs, junctions, and monuments a millimeter from a side, at sizes from 3 mm to 150,000 km and near the ends of the range. The checks were of areas, shifts, crossings, monuments, which pegs go, counts, that a reported overlap is real, and the trip through GeoJSON.
- About 78,000 generated GeoJSON files. The 33,000 that were accepted all matched a model of README.md's three joining steps, and all packed. Another 5,000 clearly good ones were all accepted, with the right neighbors.
- Names in several scripts, formulas, colons and #. Byte order marks, line endings, spellings of numbers, halves of a millimeter, and each option's limits.
- `--out` as a link, a hard link, a pipe, a folder, the survey, and a file that appears during the run. Two runs at once, a full disk for the statement, files cut short or doubled, and each command piped into the next.
- A road with 62,500 holes, a ring of 300,000 corners, a fan of 5,000 parcels and 100,000 strips, also with no tolerance and with a shift of 1 km. None took 10 s. A million pegged plots took about a minute, beside other runs. Time does grow faster than size for strips in one north-south column, but 83 s took 400,000 of them, which is 2,000 km.

### For the owner to decide
README.md or NOTES.md names each of these gaps, so none is counted as a bug. Each could hurt a user, and each run exits with 0. The worst are first.

1. **Should a survey that's cut short be refused?** Cut the last ` d` from `parcel Garden: a b c d`, a 40 m by 30 m plot, and the statement gives 600 m² for its 1,200, as both the original and the decoded area. README.md says to check the count of parcels, but that's still right. The only sign is "left out 1 unused corner".
2. **Should `import` refuse a file that says it isn't in meters?** A lot of 100 by 100 feet, in a file whose `crs` is `urn:ogc:def:crs:EPSG::2263`, is stated as 10,000 m². It's 929 m².
3. **Should joining and rounding share one allowance?** Import the rectangles (960, 1000) to (1000, 1019.644) and (1000.01, 1000) to (1010.052, 1019.644), and pack them. The second was drawn with 197.265 m² and has 197.659 on the phone. That's 0.2% more where 0.1% is allowed, and the statement shows only half of it.
4. **Should `import --tolerance` carry over to `pack`?** Import example/plots.geojson with `--tolerance 0.01%`, and pack it with no option. West changes by 2.017 m², which is 0.07%.
5. **Should the export warn that it has no allowances?** Pack example/hamlet.txt, export it, import it with `--snap 0` and pack it again. Bo's orchard, which had `allow 0.5m2`, loses another 0.803 m². The new statement calls the rounded areas original.
6. **Should `pack` warn of a corner that all but touches a side?** A corner at (50, 16.666) is half a millimeter from a neighbor's side from (0, 0) to (100, 33.333). The two parcels get a gap, and aren't neighbors.
7. **Should `import` state what rounding to millimeters changes?** A square from 1000.0004 to 1099.9996 each way has 9,999.84 m². With `allow` at `0m2`, it becomes 10,000 m², and the summary says "joining changed 0 areas".
8. **Should `--out` be refused when it's standard output?** `--out m >> m` loses the statement. `--out /dev/stdout | cat > m` gives one file with both, which `unpack` calls damaged.
9. **Should one owner's parcels share an allowance?** SPEC.md speaks of holdings, but a survey can't name one, so nothing limits the sum of their changes beyond each parcel's own allowance.

NOTES.md's two open questions on `--thin` stand too. A monument on a straight side stays, and so does a corner where three plots meet, though the ticket says each straight corner goes.

## 2027-01-09, again, at f03a242
**One bug was found, and it's about time.** No wrong map or statement was found, beyond the gaps below.

### Bug: `import` takes minutes to refuse a large file in degrees that has monuments
**Input.** 62,500 plots of about 200 m, with a monument at each corner, in longitude and latitude (29 MB). GeoJSON is in degrees by default, so that's an easy slip. Save what this Python prints as district.geojson, and run `import district.geojson --snap 0.5`.

    import json, random
    r = random.Random(1).uniform
    p = {(i, j): [36.8 + .0018 * (i + r(-.2, .2)), -1.3 + .0018 * (j + r(-.2, .2))]
         for i in range(251) for j in range(251)}
    f = lambda name, kind, at: {"type": "Feature", "properties": {"name": name},
                                "geometry": {"type": kind, "coordinates": at}}
    plots = [f(f"Plot {i}-{j}", "Polygon", [[p[i, j], p[i+1, j], p[i+1, j+1], p[i, j+1], p[i, j]]])
             for i in range(250) for j in range(250)]
    monuments = [f(None, "Point", at) for at in p.values()]
    print(json.dumps({"type": "FeatureCollection", "features": plots + monuments}))

**The right answer** is "it seems to be in degrees", with exit code 1, in about a second. README.md gives 0.4 s for 60,000 plots, and allows a snap of up to 1. With the same snap, it takes under a second to import this district in meters, or to refuse it in degrees without its monuments.

**The program** gave that message after 213 s of silence. It took 42 s with `--snap 0.1`, and 2 s with the default snap. A like file of 10,000 plots took 6 to 8 s with `--snap 0.5`.

### What else was tried, on the built program
- Rules 8 and 16, on 1,500 generated surveys. Each map and statement was byte for byte that of a build from before `--thin` (e3e98d3), and that build read every thinned map. A separate viewer in Python read all 3,000 maps as `unpack` does. No thinned map was the larger one.
- The largest GeoJSON file allowed, with 4,673,270 plots. It was imported in 79 s and 6.6 GB, and packed in 186 s. One more byte is refused.
- 10,000 nested parcels, a spiral, a boundary with a corner every 5 cm, diagonal strips, a fan of 50,000, mixed allowances, and 200,000 unlisted monuments. Each was packed four ways, exported and imported again. The slowest run took 10 s.
- About 1,700 curved boundaries that each neighbor traced separately. Each was joined along its whole length, or refused. Only those with a position every 2 cm were refused, and the messages that I read were about a narrow parcel's area.
- Names with joiners, direction marks and unusual spaces, through `unpack` and back. Exponents that overflow, closed standard streams, a limit on file size, a replaced map's permissions, and odd paths at `--out`.

### For the owner to decide
These follow rules that README.md or NOTES.md gives, so none is counted as a bug. Each run exits with 0, and the worst are first. The nine questions above still stand.

10. **Should `--out` replace a text file that happens to begin with `PCL1`?** A register whose first line is `PCL1001,Amina,3030` is taken for a damaged map, and is lost.
11. **Should `import` warn of Web Mercator?** It's in meters and flat, as README.md asks, but doesn't keep areas. The square from (1113195, 8399738) to (1113395, 8399938), at 60° north, is stated as 40,000 m². On the ground it's about 10,000.
12. **Should a name that holds a parcel's whole line be refused?** Join a file that ends in `parcel West: a b c d`, with no line ending, to one that starts with `parcel East: b e f c`. West is gone, and East is named `West: a b c dparcel East`. Likewise, `parcel West: a b c d // was: a b c` is read as the old triangle, with 600 m² for 1,200.
13. **Should a MultiPolygon's parts share its `allow`?** This is question 9, where the file does name the holding. One with `"allow":"0.5m2"` and four parts lost 1.244 m². The parts were (1000.3, 1000.3) to (1050.1, 1050.7), repeated every 102.4 m to the east.
14. **Should `import` warn of a property `ALLOW`?** Files that come from shapefiles often have their properties in capitals. `--name NAME` finds the names, but `"ALLOW":"0m2"` is ignored, and the plot from (1000.3, 1000.3) to (1100.1, 1100.7) lost 0.776 m².
15. **Should one position in meters let a file in degrees through?** Add a monument at (255000, 9856000) to a farm from (36.80, -1.30) to (36.82, -1.28). The farm's 490 hectares are stated as 0.0004 m².

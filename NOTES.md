# Notes

## Rules that must always hold
1. My parcel's area on the phone differs from its surveyed area by no more than its allowed error, measured with exact integers. Joining is held to its allowed error too, and never changes my area without saying so. Neither step changes a MultiPolygon's parts, taken together, by more than its `allow`.
2. A corner that I share is in one place, for me and for my neighbors, and I keep the same neighbors. Parcels that are close but share no corner aren't neighbors, and a gap always stays between them.
3. Boundaries never cross, and no land is in two parcels.
4. A monument never moves, in joining or in rounding. It's on the same parcel's land, or the same boundary, on the map as in the survey.
5. No other corner moves farther than the team allowed, which is `--snap` in joining and `--max-shift` in rounding.
6. Every sound survey gets a map, however tight its allowances. That includes every survey that `import` prints.
7. A damaged map is refused, and never crashes its reader.
8. A map that's already on a phone stays readable, and a viewer that's already there can read new maps.
9. `pack` never replaces a file that isn't a map.
10. The statement gives the areas of the map that the phone really decodes.
11. A map that has moved any corner is smaller than the exact map of the same corners, thinned or not.
12. Thinning alone never changes a parcel's shape or area.
13. Without `--meters`, a file that names a projection other than UTM never gets a survey. A `crs` on a feature or a geometry counts as the collection's does, even in a UTM collection.

## Other rules
These are the rules that neither SPEC.md nor README.md gives.

### Surveys
- A coordinate that isn't a whole number of millimeters is refused, and never rounded. One beyond a million kilometers is refused, by `import` too, which keeps the arithmetic exact. Trailing zeros and exponents are accepted, as in 1.2300 and 4.1e6.
- Two corners in one place are refused, and not merged. So is a corner that lies exactly on another parcel's side, until that parcel lists it too. Both rules apply to a monument that no parcel lists, but not to other unused corners.
- A hole may touch its outline or another hole at a corner, but not along a side. Give two enclaves that adjoin as one hole.
- A ring may repeat its first corner at its end, but no other.
- Parcels' names are unique, and may have spaces and #, but no control characters. A name that's refused for the corners after its colon is said to have a comment if there are three or more and then a #. Otherwise it only gets its own message if its line has no other fault.

### Maps and statements
- The same survey and options always give the same map.
- The map keeps parcels' names and which corners are monuments, but not corners' names or allowances. Outlines are stored counterclockwise, and holes clockwise.
- Corners that no parcel lists are left out of the map. The summary counts the corners that are in the map, then the unused ones, and last those that were thinned out, each corner once.
- A side that passes near a monument is held back at both ends, however long it is. Each end moves less than half of the gap, so not at all if that's 2 mm or less.
- `--thin` only applies once the survey has passed its checks, so a faulty survey gets the same message as without it. A ring that loses its first corner starts at the next one that stays, in the order that `unpack` prints.
- In the statement, a name that a spreadsheet would run as a formula gets a ' before it.
- `--out` is checked before the survey's lines are, and again just before the map is saved. `/dev/stdout` and `/dev/fd/3` are links, so they're refused when they lead to an ordinary file that isn't a map.
- `--max-shift` and `--snap` are in whole millimeters.

### Importing
- Whether a file is in degrees is judged by its rounded coordinates, monuments included. If some features can't be read, they're listed, and the file is judged by the positions that could be read.
- A UTM zone's name has to be spelled exactly, as text. A `crs` that's given twice is refused, unless there's `--meters`.
- A file that's refused for degrees or for its `crs` isn't joined, so `--snap` changes neither the messages nor the time. Its names are judged as if each distinct position were a corner. The message about its units comes after those about features, and is for the first `crs` that isn't a zone.
- A Polygon with no rings, a MultiPolygon with no parts and a file with no parcels are faults. So is a member that's given twice, if it's one that `import` reads.
- A monument needs no name. Its `allow` is ignored, and its name is only used in messages.
- Names and `allow` are trimmed of all Unicode's spaces. `allow` has to be text with its unit, so a bare number is a fault.
- It's parcels' names that can't repeat, so a Polygon `A (1)` clashes with a MultiPolygon `A` that has two parts, and a Polygon `A` doesn't.
- A GeoJSON ring needn't be closed. Its closing position is dropped before joining, so it can't become a different corner from the first.
- A corner doesn't join a side that two rings share if either of them lists it. Corners that are equally far along a side go in the order made, the way that the first ring with that side runs.
- A ring has collapsed if it's left with fewer than three corners, passes one twice or encloses no area. A parcel whose holes leave it no area is listed with those.

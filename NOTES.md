# Notes

## Open questions about the spec
- **Does a `crs` on a feature or a geometry count?** It does, as the collection's does, even in a UTM collection. The ticket only describes the collection's, but some programs write it on each geometry, and ignoring that would break rule 17.

## Rules that must always hold
1. My parcel's area on the phone differs from its surveyed area by no more than its allowed error, measured with exact integers.
2. A corner that I share is in one place, for me and for my neighbors, and I keep the same neighbors.
3. Boundaries never cross, and no land is in two parcels.
4. A fixed monument never moves, and no other corner moves farther than the team allowed.
5. The statement gives the areas of the map that the phone really decodes.
6. Every sound survey gets a map, however tight its allowances.
7. A damaged map is refused, and never crashes its reader.
8. A map that's already on a phone stays readable, and a viewer that's already there can read new maps.
9. `pack` never replaces a file that isn't a map.
10. Every monument is on the same parcel's land, or the same boundary, on the map as in the survey.
11. A map that has moved any corner is smaller than the exact one. With `--thin`, that's the thinned exact one.
12. `pack` accepts every survey that `import` prints.
13. Joining never moves a monument, nor any other position farther than the snap.
14. Joining never changes a parcel's area by more than its allowed error, or without saying so.
15. Thinning alone never changes a parcel's shape or area.
16. Without `--thin`, every map and statement is byte for byte as it was before that option.
17. Without `--meters`, a file that names a projection other than UTM never gets a survey.
18. Neither joining nor rounding changes a MultiPolygon's parts, taken together, by more than its `allow`.

## Other rules
- In a survey, a coordinate that isn't a whole number of millimeters is refused, and never rounded. One beyond a million kilometers is refused by `import` too, which keeps the arithmetic exact. Trailing zeros and exponents are accepted, as in 1.2300 and 4.1e6.
- `pack` refuses a corner that lies exactly on another parcel's side, until that parcel lists it too. It refuses two corners in one place, and doesn't merge them.
- Parcels that are close but share no corner aren't neighbors, and a gap always stays between them.
- A hole may touch its outline or another hole at a corner, but not along a side. Give two enclaves that adjoin as one hole.
- A ring may repeat its first corner at its end, but no other.
- Corners that no parcel uses are left out of the map, even monuments. The summary on standard error counts them. The rules on sides and on two corners in one place still apply to such a monument, but not to other unused corners.
- A side that passes near a monument is held back at both ends, however long it is. Each end moves less than half of the gap, so not at all if that's 2 mm or less.
- The map keeps parcels' names and which corners are monuments, but not corners' names or allowances. Outlines are stored counterclockwise, and holes clockwise.
- Parcels' names are unique, and may have spaces, colons and #. One with a colon, three or more corners and then a # is refused as having a comment after it. One with a colon and then two corners only gets its own message if its line has no other fault. In the statement, a name that a spreadsheet would run as a formula gets a ' before it.
- `--thin` judges the surveyed positions, exactly, and only once the survey has passed its checks. So a faulty survey gets the same message as without it.
- `--thin` keeps a monument on a straight side even with `--max-shift 0`. If any ring turns at a corner, every ring still lists it.
- A ring that loses its first corner to `--thin` starts at the next one that stays, in the order that `unpack` prints.
- The summary counts the corners that are in the map. Those that were thinned out are counted last, once each, and not as unused.
- The same survey and options always give the same map.
- The map is saved before the statement is printed.
- `--out` is checked before the survey's lines are, and again just before the map is saved. `/dev/stdout` and `/dev/fd/3` are links, so they're refused when they lead to an ordinary file that isn't a map.
- `--snap` is in whole millimeters, as `--max-shift` is.
- `import` judges whether a file is in degrees by its rounded coordinates, monuments included. If some features can't be read, it lists them, and judges by the positions that it could read.
- A file that's refused for degrees or for its `crs` isn't joined, so `--snap` changes neither the messages nor the time. Its names are judged as if each distinct position were a corner.
- A zone's name has to be spelled exactly, as text. A `crs` that's given twice is refused, unless there's `--meters`. The message about the `crs` comes after those about features, and is for the first one that isn't a zone.
- A GeoJSON ring needn't be closed. Its closing position is dropped before joining, so it can't become a different corner from the first.
- A corner doesn't join a side that two rings share if either of them lists it.
- Corners that are equally far along a side go in the order made, the way that the first ring with that side runs.
- A Polygon with no rings, a MultiPolygon with no parts and a file with no parcels are faults. So is a member that's given twice, if it's one that `import` reads.
- A monument needs no name. Its `allow` is ignored, and its name is only used in messages.
- Names and `allow` are trimmed of all Unicode's spaces. `allow` has to be text with its unit, so a bare number is a fault.
- It's parcels' names that can't repeat, so a Polygon `A (1)` clashes with a MultiPolygon `A` that has two parts, and a Polygon `A` doesn't. A name such as `A: 1 9` is impossible only if the survey has those corners.
- A ring has collapsed if it's left with fewer than three corners, passes one twice or encloses no area. A parcel whose holes leave it no area is listed with those. Only the first crossing or overlap is reported.

// Tests of `pack`, which run the real main on a simulated machine.
import server/scenarios { CommandResult, read_file, read_file_bytes, run_command, write_file }
import ./audit { Limits }
import ./geometry { Meters, Point }
import ./main { heading, old_map, plot, refusal, two_fields, with_tool }
import ./model
import ./packing
import ./statement
import ./survey
import ./tolerance { Tolerance }
import ./village_helpers

const hamlet: [u8] = embed "../example/hamlet.txt"

const six_corners =
  "corner a 0 0\ncorner b 40 0\ncorner c 40 30\ncorner d 0 30\ncorner e 80 0\ncorner f 80 30\n"

test "the example in README.md runs as it's shown" with scenarios {
  with_tool(() => {
    write_file("s.txt", hamlet)
    expect run_command("pack s.txt --out s.map") == CommandResult {
      stdout: heading + """
        Amina's field,3030.7272990,3030.4501760,-0.2771230,3.0307270
        Bo's orchard,2576.1219095,2576.0071680,-0.1147415,0.5000000
        Well,18.6090455,18.5794560,-0.0295895,0.1860900

        """,
      stderr: "packed 3 parcels with 9 corners into 95 bytes\n",
    }

    expect run_command("unpack s.map").stdout == """
      corner 1 500000.000 4100000.000 fixed
      corner 2 500062.464 4100001.344
      corner 3 500060.928 4100048.256
      corner 4 499998.720 4100050.944
      corner 5 500020.224 4100020.224
      corner 6 500023.040 4100026.624
      corner 7 500026.368 4100020.992
      corner 8 500118.528 4100004.864
      corner 9 500121.472 4100046.336
      parcel Amina's field: 1 2 3 4
      hole 5 6 7
      parcel Bo's orchard: 2 8 9 3
      parcel Well: 5 7 6

      """
  })
}

test "with no shift allowed, the map is the survey" with scenarios {
  with_tool(() => {
    expect run_command("pack in -o map --max-shift 0") == CommandResult {
      stdout: """
        parcel,original_m2,decoded_m2,change_m2,allowed_m2
        west,2002.5716185,2002.5716185,0.0000000,2.0025715
        east,1547.7232350,1547.7232350,0.0000000,0.5000000

        """,
      stderr: "packed 2 parcels with 6 corners into 56 bytes, and left out 1 unused corner\n",
    }

    expect run_command("unpack map") == CommandResult {
      stdout: """
        corner 1 0.000 0.000 fixed
        corner 2 40.123 0.311
        corner 3 39.871 50.207
        corner 4 -0.402 49.733
        corner 5 70.555 1.049
        corner 6 71.218 51.376
        parcel west: 1 2 3 4
        parcel east: 2 5 6 3

        """,
    }
  })
}

test "--tolerance is the allowance of each parcel that has none of its own" with scenarios {
  (option, west) = each(
    ("", "2.0025715"),
    ("--tolerance 0.05%", "1.0012855"),
    ("--tolerance 0.01m2", "0.0100000"),
    ("--tolerance 0%", "0.0000000"),
  )
  with_tool(() => {
    lines = run_command("pack in -o map {option}").stdout.lines()
    expect lines.map(line => "{line.cut_last(',').1 else ""}") == ["allowed_m2", west, "0.5000000"]
  })
}

test "the statement escapes names, and mixes allowances in m2 and percent" with scenarios {
  with_tool(() => {
    write_file("s", "{six_corners}parcel =West: a b c d\nparcel Ito, east: b e f c\nallow 0.05%\n")
    expect run_command("pack s -o map --tolerance 2.5m2 --max-shift 0").stdout == heading + """
      "'=West",1200.0000000,1200.0000000,0.0000000,2.5000000
      "Ito, east",1200.0000000,1200.0000000,0.0000000,0.6000000

      """
  })
}

test "corners move nearly as far as --max-shift allows, and no farther" with scenarios {
  (option, limit) =
    each(("", 500), ("--max-shift 0.02", 20), ("--max-shift 0.3", 300), ("--max-shift 2", 2000))
  plan = village_helpers.fields(12, 50_000, 1).plan
  with_tool(() => {
    write_file("in", survey.format(plan))
    expect run_command("pack in -o map --tolerance 1% {option}").exit_code == 0
    var farthest_squared = 0
    for i, moved in survey.parse(run_command("unpack map").stdout).plan.corners {
      (dx, dy) = (moved.at.x - plan.corners[i].at.x, moved.at.y - plan.corners[i].at.y)
      farthest_squared = max(farthest_squared, dx * dx + dy * dy)
    }

    expect (limit * 9 / 10).pow(2) < farthest_squared <= limit.pow(2)
  })
}

test "the map and the statement are those for the options that were given" (
  tolerance: Tolerance,
  max_shift: u16,
) with scenarios {
  with_tool(() => {
    run = run_command(
      "pack in -o map --tolerance {tolerance} --max-shift {Meters.units(max_shift)}"
    )
    surveyed = survey.parse(two_fields)
    map = packing.pack(surveyed, Limits { tolerance, max_shift })
    expect read_file_bytes("map") == map.bytes
    expect run.stdout == statement.format(surveyed.plan.parcels, map.accounts)
  })
}

test "a square that rounding doesn't make smaller is saved exactly" with scenarios {
  with_tool(() => {
    write_file("in", plot)
    expect run_command("pack in -o map") == CommandResult {
      stdout: "{heading}Plot 1,576.0000000,576.0000000,0.0000000,0.5760000\n",
      stderr: "packed 1 parcel with 4 corners into 26 bytes\n",
    }

    expect run_command("unpack map").stdout == """
      corner 1 0.000 0.000
      corner 2 24.000 0.000
      corner 3 24.000 24.000
      corner 4 0.000 24.000
      parcel Plot 1: 1 2 3 4

      """

    // Here the two maps are the same size.
    write_file("in", plot.replace("24", "12"))
    expect run_command("pack in -o map").stdout
      == "{heading}Plot 1,144.0000000,144.0000000,0.0000000,0.1440000\n"
  })
}

test "a bad survey is refused, and the old map stays" with scenarios {
  with_tool(() => {
    write_file("typo", two_fields + "parcel x: a b z")
    expect run_command("pack typo -o map")
      == refusal(1, ["typo:11: no earlier line gives corner z"])
    write_file("twice", two_fields + "parcel x: a b c")
    expect run_command("pack twice -o map")
      == refusal(1, ["twice: parcels west and x overlap near corner a"])
    write_file("binary", [255])
    expect run_command("pack binary -o map") == refusal(1, ["binary: it isn't UTF-8 text"])
    expect read_file("map") == old_map
  })
}

test "a name can't swallow a parcel's corners" with scenarios {
  line = each(
    "parcel West: a b c d // was: a b c",
    "parcel West: a b c dparcel East: b e f c",
    "parcel West: a b cparcel East: b e f c",
  )
  with_tool(() => {
    write_file("s", "{six_corners}{line}\n")
    expect run_command("pack s -o map") == refusal(1, [
      "s:7: this parcel's name has a colon and then two corners, so the line may have a comment "
        + "or a second parcel on it",
    ])
    expect read_file("map") == old_map
  })
}

test "a comment after a parcel is reported before its line's other faults" with scenarios {
  with_tool(() => {
    write_file("s", "{six_corners}parcel West: a b c d # was: a b z\n")
    expect run_command("pack s -o map") == refusal(1, ["s:7: a comment needs a line of its own"])
  })
}

test "other names can have colons" with scenarios {
  with_tool(() => {
    write_file("s", "{six_corners}parcel Berga 1:23: a b c d\nparcel Block: b side: b e f c\n")
    areas = "1200.0000000,1200.0000000,0.0000000,1.2000000\n"
    expect run_command("pack s -o map --max-shift 0").stdout
      == "{heading}Berga 1:23,{areas}Block: b side,{areas}"
  })
}

test "a monument that's on a boundary has to be listed there" with scenarios {
  with_tool(() => {
    write_file("at_corner", two_fields + "corner stone 39.871 50.207 fixed")
    expect run_command("pack at_corner -o map")
      == refusal(1, ["at_corner: corners c and stone are in the same place"])
    write_file("on_side", two_fields + "corner stone 55.339 0.68 fixed")
    expect run_command("pack on_side -o map")
      == refusal(1, ["on_side: corner stone lies on side b-e of parcel east, so list it there too"])
    write_file("twice", two_fields + "corner stone 9 9 fixed\ncorner post 9 9 fixed")
    expect run_command("pack twice -o map")
      == refusal(1, ["twice: corners stone and post are in the same place"])
    expect read_file("map") == old_map
  })
}

test "of several monuments that no parcel lists, the one at fault is named" with scenarios {
  with_tool(() => {
    monuments = "corner post 10 10 fixed\ncorner stone 20 0 fixed\n"
    write_file("s", "{six_corners}{monuments}parcel West: a b c d\n")
    expect run_command("pack s -o map")
      == refusal(1, ["s: corner stone lies on side a-b of parcel West, so list it there too"])
  })
}

test "a monument that no parcel lists stays on its own land" with scenarios {
  with_tool(() => {
    write_file(
      "in",
      """
        corner a 0.3 0.3
        corner b 100.3 37.3
        corner c 100.3 120.3
        corner d 0.3 120.3
        corner e 100.3 -50.3
        corner f 0.3 -50.3
        corner stone 33.633 12.683 fixed
        parcel North: a b c d
        parcel South: a f e b
        """,
    )
    expect run_command("pack in -o map").stderr.ends_with("and left out 1 unused corner\n")
    map = survey.parse(run_command("unpack map").stdout).plan
    stone = Point { x: 33_633, y: 12_683 }
    expect model.parcels_at(map, stone) == ["North"] and not model.is_on_boundary(map, stone)

    // The corners of the other sides are still on coarse grids.
    expect map.corners.size == 6
    expect map.corners[2..].all(corner => corner.at.x % 64 == 0 and corner.at.y % 64 == 0)
  })
}

test "monuments that all but touch every side leave a field as it was" with scenarios {
  with_tool(() => {
    write_file(
      "in",
      """
        corner a 0.301 0.317
        corner b 100.333 12.308
        corner c 40.309 70.346
        corner ab1 14.950 2.073 fixed
        corner ab2 49.537 6.219 fixed
        corner ab3 84.441 10.403 fixed
        corner bc1 92.626 19.760 fixed
        corner bc2 70.593 41.064 fixed
        corner bc3 50.041 60.936 fixed
        corner ca1 34.308 59.842 fixed
        corner ca2 19.638 34.164 fixed
        corner ca3 7.636 13.156 fixed
        parcel Field: a b c
        """,
    )
    run = run_command("pack in -o map")
    expect run.exit_code == 0
    expect run.stdout == "{heading}Field,3262.7025000,3262.7025000,0.0000000,3.2627025\n"
  })
}

// These tests run the real main on a simulated machine.
import file_details
import server/scenarios {
  CommandResult, check_all_or_nothing, check_concurrent, main_host, read_file, read_file_bytes,
  run_command, write_file,
}
import ./geometry { Point }
import ./model
import ./village_helpers

const two_fields = """
  corner a 0 0 fixed
  corner b 40.123 0.311
  corner c 39.871 50.207
  corner d -0.402 49.733
  corner e 70.555 1.049
  corner f 71.218 51.376
  corner spare 5 5
  parcel west: a b c d
  parcel east: b e f c
  allow 0.5m2

  """

const plot = "corner a 0 0\ncorner b 24 0\ncorner c 24 24\ncorner d 0 24\nparcel Plot 1: a b c d\n"
const garden = "corner p 0 0\ncorner q 30 0\ncorner r 0 20\nparcel Garden: p q r\n"
const old_map = "PCL1 and then damaged"
pub const heading = "parcel,original_m2,decoded_m2,change_m2,allowed_m2\n"

pub fn with_tool(scene: fn()) {
  scenarios.run(main, autostart: false, files: [("in", two_fields), ("map", old_map)], scene)
}

// A run that prints nothing but these messages.
pub fn refusal(exit_code: Int, messages: [Text]) -> CommandResult {
  CommandResult {
    exit_code,
    stderr: messages.map(message => "parcel-rounder: {message}\n").join(""),
  }
}

fn not_a_map(name: Str) -> CommandResult {
  refusal(2, ["{name}: it isn't a map, and --out only replaces a map"])
}

test "with no shift allowed, the map is the survey" with scenarios {
  with_tool(() => {
    expect run_command("pack in -o map --max-shift 0") == CommandResult {
      stdout: """
        parcel,original_m2,decoded_m2,change_m2,allowed_m2
        west,2002.5716185,2002.5716185,0.0000000,2.0025715
        east,1547.7232350,1547.7232350,0.0000000,0.5000000

        """,
      stderr: "packed 2 parcels with 6 corners into 56 bytes, and left out 1 unused corner\n",
    }

    expect run_command("unpack map") == CommandResult {
      stdout: """
        corner 1 0.000 0.000 fixed
        corner 2 40.123 0.311
        corner 3 39.871 50.207
        corner 4 -0.402 49.733
        corner 5 70.555 1.049
        corner 6 71.218 51.376
        parcel west: 1 2 3 4
        parcel east: 2 5 6 3

        """,
    }
  })
}

test "--tolerance is the allowance of each parcel that has none of its own" with scenarios {
  (option, west) = each(
    ("", "2.0025715"),
    ("--tolerance 0.05%", "1.0012855"),
    ("--tolerance 0.01m2", "0.0100000"),
    ("--tolerance 0%", "0.0000000"),
  )
  with_tool(() => {
    lines = run_command("pack in -o map {option}").stdout.lines()
    expect lines.map(line => "{line.cut_last(',').1 else ""}") == ["allowed_m2", west, "0.5000000"]
  })
}

test "corners move nearly as far as --max-shift allows, and no farther" with scenarios {
  (option, limit) =
    each(("", 500), ("--max-shift 0.02", 20), ("--max-shift 0.3", 300), ("--max-shift 2", 2000))
  plan = village_helpers.fields(12, 50_000, 1).plan
  with_tool(() => {
    write_file("in", survey.format(plan))
    expect run_command("pack in -o map --tolerance 1% {option}").exit_code == 0
    var farthest_squared = 0
    for i, moved in survey.parse(run_command("unpack map").stdout).plan.corners {
      (dx, dy) = (moved.at.x - plan.corners[i].at.x, moved.at.y - plan.corners[i].at.y)
      farthest_squared = max(farthest_squared, dx * dx + dy * dy)
    }

    expect (limit * 9 / 10).pow(2) < farthest_squared <= limit.pow(2)
  })
}

test "the map and the statement are those for the options that were given" (
  tolerance: Tolerance,
  max_shift: u16,
) with scenarios {
  with_tool(() => {
    run = run_command(
      "pack in -o map --tolerance {tolerance} --max-shift {Meters.units(max_shift)}"
    )
    surveyed = survey.parse(two_fields)
    map = packing.pack(surveyed, Limits { tolerance, max_shift })
    expect read_file_bytes("map") == map.bytes
    expect run.stdout == packing.statement(surveyed.plan.parcels, map.accounts)
  })
}

test "a square that rounding doesn't make smaller is saved exactly" with scenarios {
  with_tool(() => {
    write_file("in", plot)
    expect run_command("pack in -o map") == CommandResult {
      stdout: "{heading}Plot 1,576.0000000,576.0000000,0.0000000,0.5760000\n",
      stderr: "packed 1 parcel with 4 corners into 26 bytes\n",
    }

    expect run_command("unpack map").stdout == """
      corner 1 0.000 0.000
      corner 2 24.000 0.000
      corner 3 24.000 24.000
      corner 4 0.000 24.000
      parcel Plot 1: 1 2 3 4

      """

    // Here the two maps are the same size.
    write_file("in", plot.replace("24", "12"))
    expect run_command("pack in -o map").stdout
      == "{heading}Plot 1,144.0000000,144.0000000,0.0000000,0.1440000\n"
  })
}

test "a bad survey is refused, and the old map stays" with scenarios {
  with_tool(() => {
    write_file("typo", two_fields + "parcel x: a b z")
    expect run_command("pack typo -o map")
      == refusal(1, ["typo:11: no earlier line gives corner z"])
    write_file("twice", two_fields + "parcel x: a b c")
    expect run_command("pack twice -o map")
      == refusal(1, ["twice: parcels west and x overlap near corner a"])
    write_file("binary", [255])
    expect run_command("pack binary -o map") == refusal(1, ["binary: it isn't UTF-8 text"])
    expect read_file("map") == old_map
  })
}

const six_corners =
  "corner a 0 0\ncorner b 40 0\ncorner c 40 30\ncorner d 0 30\ncorner e 80 0\ncorner f 80 30\n"

test "a name can't swallow a parcel's corners" with scenarios {
  line = each(
    "parcel West: a b c d // was: a b c",
    "parcel West: a b c dparcel East: b e f c",
    "parcel West: a b cparcel East: b e f c",
  )
  with_tool(() => {
    write_file("s", "{six_corners}{line}\n")
    expect run_command("pack s -o map") == refusal(1, [
      "s:7: this parcel's name has a colon and then two corners, so the line may have a comment "
        + "or a second parcel on it",
    ])
    expect read_file("map") == old_map
  })
}

test "other names can have colons" with scenarios {
  with_tool(() => {
    write_file("s", "{six_corners}parcel Berga 1:23: a b c d\nparcel Block: b side: b e f c\n")
    areas = "1200.0000000,1200.0000000,0.0000000,1.2000000\n"
    expect run_command("pack s -o map --max-shift 0").stdout
      == "{heading}Berga 1:23,{areas}Block: b side,{areas}"
  })
}

test "a monument that's on a boundary has to be listed there" with scenarios {
  with_tool(() => {
    write_file("at_corner", two_fields + "corner stone 39.871 50.207 fixed")
    expect run_command("pack at_corner -o map")
      == refusal(1, ["at_corner: corners c and stone are in the same place"])
    write_file("on_side", two_fields + "corner stone 55.339 0.68 fixed")
    expect run_command("pack on_side -o map")
      == refusal(1, ["on_side: corner stone lies on side b-e of parcel east, so list it there too"])
    write_file("twice", two_fields + "corner stone 9 9 fixed\ncorner post 9 9 fixed")
    expect run_command("pack twice -o map")
      == refusal(1, ["twice: corners stone and post are in the same place"])
    expect read_file("map") == old_map
  })
}

test "a monument that no parcel lists stays on its own land" with scenarios {
  with_tool(() => {
    write_file(
      "in",
      """
        corner a 0.3 0.3
        corner b 100.3 37.3
        corner c 100.3 120.3
        corner d 0.3 120.3
        corner e 100.3 -50.3
        corner f 0.3 -50.3
        corner stone 33.633 12.683 fixed
        parcel North: a b c d
        parcel South: a f e b
        """,
    )
    expect run_command("pack in -o map").stderr.ends_with("and left out 1 unused corner\n")
    map = survey.parse(run_command("unpack map").stdout).plan
    stone = Point { x: 33_633, y: 12_683 }
    expect model.parcels_at(map, stone) == ["North"] and not model.is_on_boundary(map, stone)

    // The corners of the other sides are still on coarse grids.
    expect map.corners.size == 6
    expect map.corners[2..].all(corner => corner.at.x % 64 == 0 and corner.at.y % 64 == 0)
  })
}

test "monuments that all but touch every side leave a field as it was" with scenarios {
  with_tool(() => {
    write_file(
      "in",
      """
        corner a 0.301 0.317
        corner b 100.333 12.308
        corner c 40.309 70.346
        corner ab1 14.950 2.073 fixed
        corner ab2 49.537 6.219 fixed
        corner ab3 84.441 10.403 fixed
        corner bc1 92.626 19.760 fixed
        corner bc2 70.593 41.064 fixed
        corner bc3 50.041 60.936 fixed
        corner ca1 34.308 59.842 fixed
        corner ca2 19.638 34.164 fixed
        corner ca3 7.636 13.156 fixed
        parcel Field: a b c
        """,
    )
    run = run_command("pack in -o map")
    expect run.exit_code == 0
    expect run.stdout == "{heading}Field,3262.7025000,3262.7025000,0.0000000,3.2627025\n"
  })
}

const pegged_garden = """
  corner m 10 0
  corner n 25.001 0
  corner b 40 0
  corner s 30 7.5
  corner c 0 30
  corner t 0 12
  corner a 0 0
  corner spare 90 90
  parcel Garden: m n b s c t a

  """

test "--thin leaves out the pegs, and counts them apart from unused corners" with scenarios {
  stdout = "{heading}Garden,600.0000000,600.0000000,0.0000000,0.6000000\n"
  with_tool(() => {
    write_file("s.txt", pegged_garden)
    expect run_command("pack s.txt --out s.map --max-shift 0") == CommandResult {
      stdout,
      stderr: "packed 1 parcel with 7 corners into 47 bytes, and left out 1 unused corner\n",
    }

    expect run_command("pack s.txt --out s.map --thin --max-shift 0") == CommandResult {
      stdout,
      stderr: "packed 1 parcel with 3 corners into 29 bytes, and left out 1 unused corner, "
        + "and thinned out 4 corners\n",
    }

    expect run_command("unpack s.map").stdout == """
      corner 1 40.000 0.000
      corner 2 0.000 30.000
      corner 3 0.000 0.000
      parcel Garden: 1 2 3

      """
  })
}

test "--thin takes a peg from both neighbors, and from a hole and its enclave" with scenarios {
  with_tool(() => {
    write_file(
      "s.txt",
      """
        corner a 0 0
        corner k 20 -0.001
        corner b 40 0
        corner m 40 10
        corner c 40 30
        corner d 0 30
        corner e 60 0
        corner f 60 30
        corner p 10 10
        corner q 20 10
        corner h 15 15
        corner r 10 20
        parcel West: a k b m c d
        hole p r h q
        parcel East: m b e f c
        parcel Well: h q p r
        """,
    )
    expect run_command("pack s.txt --out s.map --thin --max-shift 0") == CommandResult {
      stdout: heading + """
        West,1150.0200000,1150.0200000,0.0000000,1.1500200
        East,600.0000000,600.0000000,0.0000000,0.6000000
        Well,50.0000000,50.0000000,0.0000000,0.0500000

        """,
      stderr: "packed 3 parcels with 10 corners into 67 bytes, and thinned out 2 corners\n",
    }

    expect run_command("unpack s.map").stdout == """
      corner 1 0.000 0.000
      corner 2 20.000 -0.001
      corner 3 40.000 0.000
      corner 4 40.000 30.000
      corner 5 0.000 30.000
      corner 6 10.000 10.000
      corner 7 10.000 20.000
      corner 8 20.000 10.000
      corner 9 60.000 0.000
      corner 10 60.000 30.000
      parcel West: 1 2 3 4 5
      hole 6 7 8
      parcel East: 3 9 10 4
      parcel Well: 7 6 8

      """
  })
}

test "with --thin, a rounded map has to beat the thinned exact one" with scenarios {
  with_tool(() => {
    write_file("s.txt", "corner p 7.301 0\n" + plot.replace("a b", "a p b"))
    expect run_command("pack s.txt --out s.map --thin") == CommandResult {
      stdout: "{heading}Plot 1,576.0000000,576.0000000,0.0000000,0.5760000\n",
      stderr: "packed 1 parcel with 4 corners into 26 bytes, and thinned out 1 corner\n",
    }

    expect run_command("unpack s.map").stdout == """
      corner 1 0.000 0.000
      corner 2 24.000 0.000
      corner 3 24.000 24.000
      corner 4 0.000 24.000
      parcel Plot 1: 1 2 3 4

      """
  })
}

test "--thin changes nothing if there are no pegs" with scenarios {
  with_tool(() => {
    expect run_command("pack in -o thin --thin") == run_command("pack in -o map")
    expect read_file_bytes("thin") == read_file_bytes("map")
  })
}

test "--thin hides no fault, and changes no message" with scenarios {
  (text, message) = each(
    (
      "corner a 0 0\ncorner peg1 10 0\ncorner peg2 10 0\ncorner b 40 0\ncorner c 0 30\n"
        + "parcel Garden: a peg1 peg2 b c\n",
      "corners peg1 and peg2 are in the same place",
    ),
    (pegged_garden + "corner stone 10 0 fixed", "corners m and stone are in the same place"),
    (
      pegged_garden + "corner z 0 -9\nparcel Yard: a z b",
      "corner m lies on side b-a of parcel Yard, so list it there too",
    ),
    (
      pegged_garden + "corner stone 20 0 fixed",
      "corner stone lies on side m-n of parcel Garden, so list it there too",
    ),
  )
  with_tool(() => {
    write_file("in", text)
    expect run_command("pack in -o map {each("", "--thin")}") == refusal(1, ["in: {message}"])
    expect read_file("map") == old_map
  })
}

test "other failures have their own messages and exit codes" with scenarios {
  with_tool(() => {
    expect run_command("unpack in") == refusal(1, ["in: it isn't a packed map"])
    expect run_command("pack x -o map") == refusal(2, [`"x": no such file or folder`])
    expect run_command("pack in -o ./in") == refusal(2, ["--out would overwrite the survey"])
    expect read_file("in") == two_fields
    expect run_command("pack in -o x/map") == refusal(3, [`"x/map": no such file or folder`])
    for options in ["", "-o map --tolerance 1", "-o map --max-shift -1"] {
      expect run_command("pack in {options}").exit_code == 2
    }
  })
}

test "--out spares another survey and an empty file, and replaces a damaged map" with scenarios {
  with_tool(() => {
    write_file("east.txt", plot)
    write_file("west.txt", garden)
    write_file("empty", "")
    expect run_command("pack east.txt --out west.txt") == not_a_map("west.txt")
    expect run_command("pack east.txt --out empty") == not_a_map("empty")
    expect read_file("west.txt") == garden and read_file("empty") == ""

    for out in ["west.map", "map"] {
      run = run_command("pack west.txt --out {out} --max-shift 0")
      expect run.exit_code == 0
      expect run.stdout == "{heading}Garden,300.0000000,300.0000000,0.0000000,0.3000000\n"
    }

    expect read_file_bytes("map") == read_file_bytes("west.map")
  })
}

// A file that's out of reach can't even be looked up, as when its folder is someone else's.
type Access = readable | write_only | out_of_reach

fn set_access(path: Path, access: Access) {
  main_host().edit_disk(disk => {
    disk.denied.clear()
    with Fs, Disk, FileInfo, FileControl = edit disk {
      file_details.chmod(path, if access == :write_only { 0x80 } else { 0x180 })
    }

    if access == :out_of_reach { disk.denied.push(path.display()) }
  })
}

test "a file at --out is replaced just if it can be read and begins with PCL1" (
  rest: List<u8>,
  access: Access,
) with scenarios {
  contents = concat([each("", "P", "PCL", "PCL1", "PCL2", "pcl1", " PCL1"), rest])
  with_tool(() => {
    write_file("out", contents)
    set_access("out", access)
    run = run_command("pack in -o out")
    set_access("out", :readable)
    if access == :readable and contents.starts_with("PCL1") {
      expect run.exit_code == 0 and run_command("unpack out").exit_code == 0
    } else {
      expect read_file_bytes("out") == contents
      problem = if access == :readable { "out: it isn't a map" } else { `"out": access is denied` }
      expect run == refusal(2, ["{problem}, and --out only replaces a map"])
    }
  })
}

test "unpack --geojson prints the parcels and then the monuments" with scenarios {
  with_tool(() => {
    write_file(
      "s.txt",
      """
        corner a 0 0 fixed
        corner b 40 0
        corner c 40 30
        corner d 0 30
        corner p 10 10
        corner q 20 10
        corner r 10 20.5
        parcel Zoë's "top" field: a b c d
        hole p q r
        parcel Well: p q r
        """,
    )
    expect run_command("pack s.txt --out s.map --max-shift 0").stdout == heading + """
      "Zoë's ""top"" field",1147.5000000,1147.5000000,0.0000000,1.1475000
      Well,52.5000000,52.5000000,0.0000000,0.0525000

      """

    lines = [
      `{"type":"FeatureCollection","features":[`,
      `{"type":"Feature","properties":{"name":"Zoë's \"top\" field"},"geometry":{"type":"Polygon","coordinates":[[[0.000,0.000],[40.000,0.000],[40.000,30.000],[0.000,30.000],[0.000,0.000]],[[10.000,10.000],[10.000,20.500],[20.000,10.000],[10.000,10.000]]]}},`,
      `{"type":"Feature","properties":{"name":"Well"},"geometry":{"type":"Polygon","coordinates":[[[10.000,10.000],[20.000,10.000],[10.000,20.500],[10.000,10.000]]]}},`,
      `{"type":"Feature","properties":{},"geometry":{"type":"Point","coordinates":[0.000,0.000]}}`,
      `]}`,
    ]
    expect run_command("unpack s.map --geojson")
      == CommandResult { stdout: lines.join("\n") + "\n" }
    expect run_command("unpack s.txt --geojson") == refusal(1, ["s.txt: it isn't a packed map"])
  })
}

test "whatever fails, the map is the old one or the new one" with scenarios {
  with_tool(() => check_all_or_nothing("pack in -o map"))
}

table Concurrent | arguments: Str {
  round          | "pack in -o map"
  exact          | "pack in -o map --max-shift 0"
  unpack         | "unpack map"
}

test "two commands at once act as if one ran after the other" (
  first: Concurrent,
  second: Concurrent,
) with scenarios {
  with_tool(() => check_concurrent(first.arguments, second.arguments))
}

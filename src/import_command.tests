// Tests of `import`, which run the real main on a simulated machine.
import server/scenarios { CommandResult, run_command, write_file }
import ./feature_helpers { collection, monument, named_crs, polygon, shape, with_crs }
import ./main { heading, refusal, with_tool }

const north_ring = "[[1000,1000],[1100,1020],[1100,1060],[1000,1060],[1000,1000]]"
const west_ring = "[[1000,950],[1050,950],[1050,1010.003],[1000,1000],[1000,950]]"
const east_ring = "[[1050,950],[1100,950],[1100,1020],[1050,1010.003],[1050,950]]"

const in_degrees = "it seems to be in degrees, so project it to meters, or add --meters if it isn't"

const use_utm = "so project it to UTM, or add --meters if it's on another grid in true meters. "
  + "Web Mercator and feet give wrong areas"

// Imports the features from a file called v.
fn run_import(features: [Text], options: Str = "", crs: Text? = none) -> CommandResult {
  file = collection(features)
  write_file("v", if crs is some(given) { with_crs(given, file) } else { file })
  run_command("import v {options}")
}

fn import_refusal(reasons: [Text]) -> CommandResult {
  refusal(1, reasons.map(reason => "v: {reason}"))
}

test "import reads parts, holes, names and allowances" with scenarios {
  parts = "[[[[-0.0005,0,12.5],[40.0004999,0,12.5],[40,30.0005,13],[0,3e1,13],[-0.0005,0,12.5]],"
    + "[[10,10],[20,10],[10,20],[10,10]]],[[[50,0],[50,10],[60,0],[50,0]]]]"
  features = [
    shape(`"lot":17,"name":"ignored","allow":"0.50m2"`, "MultiPolygon", parts),
    shape(`"lot":" Well ","allow":null`, "MultiPolygon", "[[[[10,20],[10,10],[20,10],[10,20]]]]"),
  ]
  with_tool(() => {
    expect run_import(features, "--name lot --meters") == CommandResult {
      stdout: """
        corner 1 -0.001 0.000
        corner 2 40.000 0.000
        corner 3 40.000 30.001
        corner 4 0.000 30.000
        corner 5 10.000 10.000
        corner 6 20.000 10.000
        corner 7 10.000 20.000
        corner 8 50.000 0.000
        corner 9 50.000 10.000
        corner 10 60.000 0.000
        parcel 17 (1): 1 2 3 4
        hole 5 6 7
        allow 0.250000m2
        parcel 17 (2): 8 9 10
        allow 0.250000m2
        parcel Well: 7 5 6

        """,
      stderr: "imported 3 parcels with 10 corners, and joining changed 0 areas\n",
    }
  })
}

test "import lists a corner and a monument on both neighbors' sides" with scenarios {
  features = [
    polygon("North", north_ring),
    polygon("West", west_ring),
    polygon("East", east_ring),
    monument("[1025,1005]"),
  ]
  with_tool(() => {
    expect run_import(features) == CommandResult {
      stdout: """
        corner 1 1025.000 1005.000 fixed
        corner 2 1000.000 1000.000
        corner 3 1100.000 1020.000
        corner 4 1100.000 1060.000
        corner 5 1000.000 1060.000
        corner 6 1000.000 950.000
        corner 7 1050.000 950.000
        corner 8 1050.000 1010.003
        corner 9 1100.000 950.000
        # joining changed the area by -0.1125000 m2
        parcel North: 2 1 8 3 4 5
        # joining changed the area by -0.0375000 m2
        parcel West: 6 7 8 1 2
        parcel East: 7 9 3 8

        """,
      stderr: "imported 3 parcels with 9 corners, and joining changed 2 areas\n",
    }
  })
}

test "import joins positions as far apart as --snap, and no farther" with scenarios {
  features = [
    polygon("A", "[[1000,1000],[1020,1000],[1020,1020],[1000,1020],[1000,1000]]"),
    polygon(
      "B",
      "[[1020.010,1000],[1040,1000],[1040,1000.002],[1040,1020],[1020.011,1020],[1020.010,1000]]",
    ),
    monument("[1000,999.996]"),
  ]
  with_tool(() => {
    expect run_import(features).stdout == """
      corner 1 1000.000 999.996 fixed
      corner 2 1020.000 1000.000
      corner 3 1020.000 1020.000
      corner 4 1000.000 1020.000
      corner 5 1040.000 1000.000
      corner 6 1040.000 1020.000
      corner 7 1020.011 1020.000
      # joining changed the area by 0.0400000 m2
      parcel A: 1 2 3 4
      # joining changed the area by 0.1000000 m2
      parcel B: 2 5 6 7

      """
    expect run_import(features, "--snap 0.011").stdout.ends_with("parcel B: 2 5 6 3\n")
    expect run_import(features, "--snap 1").stdout.ends_with("parcel B: 2 5 6 3\n")
    expect run_import(features, "--snap 0").stderr
      == "imported 2 parcels with 10 corners, and joining changed 0 areas\n"
  })
}

test "import refuses degrees" with scenarios {
  farm = polygon("Farm", "[[36.81,-1.29],[36.95,-1.29],[36.95,-1.15],[36.81,-1.29]]")
  with_tool(() => {
    expect run_import([farm]) == import_refusal([in_degrees])
    expect run_import([farm, monument("[-180,90]"), monument("[180,-90]")])
      == import_refusal([in_degrees])
    expect run_import([farm, "null"])
      == import_refusal(["feature 2: it has no geometry", in_degrees])
    expect run_import([monument("[36,-1]")]) == import_refusal(["it has no parcels", in_degrees])
    expect run_import([farm.replace("Farm", "A: 1 4")]) == import_refusal([in_degrees])
    expect run_import([farm.replace("Farm", "A: 1 2 3 #")], "--snap 1") == import_refusal([
      "feature 1 (A: 1 2 3 #): in a survey, this name would be taken for a parcel with a comment "
        + "after it",
      in_degrees,
    ])

    expect run_import([farm], "--meters").exit_code == 0
    for beyond in ["[-180.001,0]", "[180.001,0]", "[0,-90.001]", "[0,90.001]"] {
      expect run_import([farm, monument(beyond)]).exit_code == 0
    }
  })
}

test "import refuses Web Mercator and feet" with scenarios {
  name = each("urn:ogc:def:crs:EPSG::3857", "EPSG:2263")
  square = polygon(
    "Square",
    "[[1113195,8399738],[1113395,8399738],[1113395,8399938],[1113195,8399938],[1113195,8399738]]",
  )
  not_utm = "its crs \"{name}\" isn't a UTM zone, {use_utm}"
  with_tool(() => {
    expect run_import([square], crs: named_crs(name)) == import_refusal([not_utm])
    expect run_import([square, "null"], crs: named_crs(name))
      == import_refusal(["feature 2: it has no geometry", not_utm])
    expect run_import([square], "--meters", crs: named_crs(name)) == run_import([square])
    expect run_import([square], crs: `{"type":"link"}`)
      == import_refusal(["its crs doesn't name exactly one projection, {use_utm}"])
  })
}

test "a geometry's crs counts, even in a UTM collection" with scenarios {
  garden = polygon(
    "Garden",
    "[[255000,9856000],[255040,9856000],[255000,9856030],[255000,9856000]]",
  ).replace("]]]", `]]],"crs":` + named_crs("EPSG:3857"))
  with_tool(() => {
    expect run_import([garden], crs: named_crs("EPSG:32737"))
      == import_refusal(["its crs \"EPSG:3857\" isn't a UTM zone, {use_utm}"])
  })
}

test "in a file that's refused for its units, each distinct position is a corner" with scenarios {
  farm = polygon("Farm: 1 4", "[[36.8,-1.3],[36.82,-1.3],[36.82,-1.28],[36.8,-1.28],[36.8,-1.3]]")
  with_tool(() => {
    expect run_import([farm], "--snap 1") == import_refusal([
      "feature 1 (Farm: 1 4): in a survey, the two numbers after this name's colon would be taken "
        + "for corners",
      in_degrees,
    ])
  })
}

test "a file in degrees is told so, whatever its crs" with scenarios {
  name = each("urn:ogc:def:crs:OGC:1.3:CRS84", "EPSG:32737")
  farm = polygon("Farm", "[[36.8,-1.3],[36.82,-1.3],[36.82,-1.28],[36.8,-1.28],[36.8,-1.3]]")
  with_tool(() => {
    expect run_import([farm], "--snap 0.5", crs: named_crs(name)) == import_refusal([in_degrees])
  })
}

test "import lists every feature that can't be read" with scenarios {
  features = [
    shape(`"owner":"unknown"`, "Polygon", "[{north_ring}]"),
    polygon("West", west_ring),
    shape(`"name":"Footpath"`, "LineString", "[[1000,900],[1100,900]]"),
    polygon(" West", east_ring),
    polygon("Lot (2)", "[[1,2],[3]]"),
    shape(`"name":"Lot"`, "MultiPolygon", "[[{east_ring}],[{west_ring}]]"),
    shape(`"name":"a\nb"`, "MultiPolygon", "[[{east_ring}],[{west_ring}]]"),
    polygon("Block: 1 2 3 #4", east_ring),
    shape(`"name":"West"`, "Point", "[1,2]"),
  ]
  with_tool(() => {
    expect run_import(features[..3]) == import_refusal([
      "feature 1: it needs text or a number as its property name",
      "feature 3 (Footpath): it's a LineString, and not a Polygon, MultiPolygon or Point",
    ])

    expect run_import(features[1..]) == import_refusal([
      "feature 2 (Footpath): it's a LineString, and not a Polygon, MultiPolygon or Point",
      "feature 3 (West): feature 1 already has the name West",
      "feature 4 (Lot (2)): a position needs two numbers",
      "feature 5 (Lot): feature 4 already has the name Lot (2)",
      `feature 6 (a\x0ab): a name can't have control characters`,
      "feature 7 (Block: 1 2 3 #4): in a survey, this name would be taken for a parcel with a "
        + "comment after it",
    ])
  })
}

test "import accepts a name that only looks like a list of corners" with scenarios {
  name = each("Block: 1 5 2 #4", "Block: 1 02 3 #4", "Block: 0 1 2 #4", "Block: 1 #4", "Berga 1:23")
  with_tool(() => {
    write_file("s", run_import([polygon(name, north_ring)]).stdout)
    expect run_command("pack s -o map").stdout.starts_with("{heading}{name},")
  })
}

test "import refuses a name that pack would refuse in its survey" with scenarios {
  name = each("Block: 1 2 5 #4", "Block: 1 2 03 #4", "Block: 1 2 #4", "A: 1 2 3", "Berga 1:4 4")
  with_tool(() => {
    expect run_import([polygon(name, north_ring)]) == import_refusal([
      "feature 1 ({name}): in a survey, the two numbers after this name's colon would be taken "
        + "for corners",
    ])
  })
}

test "import reports a name's control characters before its comment" with scenarios {
  with_tool(() => {
    expect run_import([polygon(`A: 1 2 3 #\u0007`, north_ring)])
      == import_refusal([`feature 1 (A: 1 2 3 #\x07): a name can't have control characters`])
  })
}

test "import says where two parcels cross" with scenarios {
  features = [
    polygon("A", "[[1000,1000],[1020,1000],[1020,1020],[1000,1020],[1000,1000]]"),
    polygon("B", "[[1010,1005],[1040,1008],[1040,1011],[1010,1005]]"),
  ]
  with_tool(() => {
    expect run_import(features)
      == import_refusal(["parcel A crosses parcel B near (1020.000, 1006.000)"])
  })
}

test "import refuses to change an area by more than its allow, or else --tolerance" with scenarios {
  (allow, options, allowed) = each(
    (`"0.149999m2"`, "", some("0.1499990")),
    (`"0.149999m2"`, "--tolerance 1m2", some("0.1499990")),
    ("null", "--tolerance 0.002999%", some("0.1499500")),
    (`"0.15m2"`, "--tolerance 0%", none),
    ("null", "--tolerance 0.003%", none),
  )
  north = shape(`"name":"North","allow":` + allow, "Polygon", "[{north_ring}]")
  with_tool(() => {
    run = run_import([north, polygon("West", west_ring), polygon("East", east_ring)], options)
    if allowed is some(area) {
      expect run == import_refusal([
        "parcel North: joining would change its area by -0.1500000 m2, and only {area} m2 is allowed",
      ])
    } else {
      expect run.exit_code == 0
    }
  })
}

test "a holding in four parts loses no more than its allow" with scenarios {
  parts = [(1000.3, 1050.1), (1102.7, 1152.5), (1205.1, 1254.9), (1307.5, 1357.3)].map(((w, e)) => {
    "[[[{w},1000.3],[{e},1000.3],[{e},1050.7],[{w},1050.7]]]"
  })

  holding = shape(`"name":"A","allow":"0.5m2"`, "MultiPolygon", "[{parts.join(",")}]")
  with_tool(() => {
    imported = run_import([holding]).stdout
    write_file("s", imported)
    rows = run_command("pack s -o map").stdout.lines()[1..]
    changes = rows.map(row => row.split(',').get(3)?.to_float() else panic("it's a number"))
    expect changes.size == 4 and changes.sum().abs() <= 0.5
    expect imported.count("\nallow 0.125000m2\n") == 4
  })
}

test "parts divide an allow in m2, and keep any other as it's written" with scenarios {
  (allow, part_count, portion) = each(
    ("0.5m2", 3, "0.166666m2"),
    ("4m2", 2, "2.000000m2"),
    ("0.000001m2", 2, "0.000000m2"),
    ("9223372036854.775807m2", 2, "4611686018427.387903m2"),
    ("0.05%", 2, "0.05%"),
    ("0.50m2", 1, "0.50m2"),
  )
  parts = [1000, 1020, 1040][..part_count].map(x => "[[[{x},1000],[{x + 10},1000],[{x},1010]]]")
  amina = shape("\"name\":\"Amina\",\"allow\":\"{allow}\"", "MultiPolygon", "[{parts.join(",")}]")
  with_tool(() => {
    imported = run_import([amina], "--meters", crs: named_crs("urn:ogc:def:crs:EPSG::21037")).stdout
    expect imported.count("\nallow {portion}\n") == part_count
    write_file("s", imported)
    expect run_command("pack s -o map").exit_code == 0
  })
}

test "joining is held to a part's portion of an allow, but to all of --tolerance" with scenarios {
  parts = "[[{north_ring}],[[[2000,2000],[2010,2000],[2000,2010]]]]"
  north = each(`"0.299999m2"`, `"0.3m2"`, "null")
  features = [
    shape(`"name":"North","allow":` + north, "MultiPolygon", parts),
    polygon("West", west_ring),
    polygon("East", east_ring),
  ]
  with_tool(() => {
    run = run_import(features, "--tolerance 0.15m2")
    if north == `"0.299999m2"` {
      expect run == import_refusal([
        "parcel North (1): joining would change its area by -0.1500000 m2, "
          + "and only 0.1499990 m2 is allowed",
      ])
    } else {
      expect run.exit_code == 0
    }
  })
}

test "a plot whose ALLOW is 0m2 keeps its area" with scenarios {
  rings = "[[[1000.3,1000.3],[1100.1,1000.3],[1100.1,1100.7],[1000.3,1100.7],[1000.3,1000.3]]]"
  feature = shape(`"NAME":"Garden","ALLOW":"0m2"`, "Polygon", rings)
  with_tool(() => {
    imported = run_import([feature], "--name NAME", crs: named_crs("urn:ogc:def:crs:EPSG::32737"))
    write_file("s", imported.stdout)
    expect run_command("pack s -o map").stdout
      == "{heading}Garden,10019.9200000,10019.9200000,0.0000000,0.0000000\n"
    expect imported.stdout.ends_with("parcel Garden: 1 2 3 4\nallow 0m2\n")
    expect run_import([feature])
      == import_refusal(["feature 1: it needs text or a number as its property name"])
  })
}

test "import refuses a parcel that has allow in two spellings" with scenarios {
  feature = shape(`"name":"Garden","allow":null,"Allow":"1m2"`, "Polygon", "[{north_ring}]")
  with_tool(() => {
    expect run_import([feature]) == import_refusal(["feature 1 (Garden): it gives allow twice"])
  })
}

test "by default, joining may change an area by 0.1%" with scenarios {
  (width, exit_code) = each(("5", 0), ("4.999", 1))
  square = polygon("A", "[[0,0],[{width},0],[{width},500],[0,500]]")
  with_tool(() => {
    expect run_import([square, monument("[-0.01,0]")]).exit_code == exit_code
  })
}

test "import's other failures have their own messages and exit codes" with scenarios {
  with_tool(() => {
    expect run_import([monument("[500,500]")]) == import_refusal(["it has no parcels"])
    write_file("v", "[]")
    expect run_command("import v") == import_refusal(["it isn't a GeoJSON FeatureCollection"])
    expect run_command("import x") == refusal(2, [`"x": no such file or folder`])
    for options in ["--snap 1.001", "--snap -0.001", "--snap 0.0005", "--tolerance 1", "--name"] {
      expect run_import([polygon("North", north_ring)], options).exit_code == 2
    }
  })
}

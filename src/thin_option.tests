// Tests of `pack --thin`, which run the real main on a simulated machine.
import server/scenarios { CommandResult, read_file, read_file_bytes, run_command, write_file }
import ./main { heading, old_map, plot, refusal, with_tool }

const pegged_garden = """
  corner m 10 0
  corner n 25.001 0
  corner b 40 0
  corner s 30 7.5
  corner c 0 30
  corner t 0 12
  corner a 0 0
  corner spare 90 90
  parcel Garden: m n b s c t a

  """

test "--thin leaves out the pegs, and counts them apart from unused corners" with scenarios {
  stdout = "{heading}Garden,600.0000000,600.0000000,0.0000000,0.6000000\n"
  with_tool(() => {
    write_file("s.txt", pegged_garden)
    expect run_command("pack s.txt --out s.map --max-shift 0") == CommandResult {
      stdout,
      stderr: "packed 1 parcel with 7 corners into 47 bytes, and left out 1 unused corner\n",
    }

    expect run_command("pack s.txt --out s.map --thin --max-shift 0") == CommandResult {
      stdout,
      stderr: "packed 1 parcel with 3 corners into 29 bytes, and left out 1 unused corner, "
        + "and thinned out 4 corners\n",
    }

    expect run_command("unpack s.map").stdout == """
      corner 1 40.000 0.000
      corner 2 0.000 30.000
      corner 3 0.000 0.000
      parcel Garden: 1 2 3

      """
  })
}

test "--thin takes a peg from both neighbors, and from a hole and its enclave" with scenarios {
  with_tool(() => {
    write_file(
      "s.txt",
      """
        corner a 0 0
        corner k 20 -0.001
        corner b 40 0
        corner m 40 10
        corner c 40 30
        corner d 0 30
        corner e 60 0
        corner f 60 30
        corner p 10 10
        corner q 20 10
        corner h 15 15
        corner r 10 20
        parcel West: a k b m c d
        hole p r h q
        parcel East: m b e f c
        parcel Well: h q p r
        """,
    )
    expect run_command("pack s.txt --out s.map --thin --max-shift 0") == CommandResult {
      stdout: heading + """
        West,1150.0200000,1150.0200000,0.0000000,1.1500200
        East,600.0000000,600.0000000,0.0000000,0.6000000
        Well,50.0000000,50.0000000,0.0000000,0.0500000

        """,
      stderr: "packed 3 parcels with 10 corners into 67 bytes, and thinned out 2 corners\n",
    }

    expect run_command("unpack s.map").stdout == """
      corner 1 0.000 0.000
      corner 2 20.000 -0.001
      corner 3 40.000 0.000
      corner 4 40.000 30.000
      corner 5 0.000 30.000
      corner 6 10.000 10.000
      corner 7 10.000 20.000
      corner 8 20.000 10.000
      corner 9 60.000 0.000
      corner 10 60.000 30.000
      parcel West: 1 2 3 4 5
      hole 6 7 8
      parcel East: 3 9 10 4
      parcel Well: 7 6 8

      """
  })
}

test "with --thin, a rounded map has to beat the thinned exact one" with scenarios {
  with_tool(() => {
    write_file("s.txt", "corner p 7.301 0\n" + plot.replace("a b", "a p b"))
    expect run_command("pack s.txt --out s.map --thin") == CommandResult {
      stdout: "{heading}Plot 1,576.0000000,576.0000000,0.0000000,0.5760000\n",
      stderr: "packed 1 parcel with 4 corners into 26 bytes, and thinned out 1 corner\n",
    }

    expect run_command("unpack s.map").stdout == """
      corner 1 0.000 0.000
      corner 2 24.000 0.000
      corner 3 24.000 24.000
      corner 4 0.000 24.000
      parcel Plot 1: 1 2 3 4

      """
  })
}

test "--thin changes nothing if there are no pegs" with scenarios {
  with_tool(() => {
    expect run_command("pack in -o thin --thin") == run_command("pack in -o map")
    expect read_file_bytes("thin") == read_file_bytes("map")
  })
}

test "--thin hides no fault, and changes no message" with scenarios {
  (text, message) = each(
    (
      "corner a 0 0\ncorner peg1 10 0\ncorner peg2 10 0\ncorner b 40 0\ncorner c 0 30\n"
        + "parcel Garden: a peg1 peg2 b c\n",
      "corners peg1 and peg2 are in the same place",
    ),
    (pegged_garden + "corner stone 10 0 fixed", "corners m and stone are in the same place"),
    (
      pegged_garden + "corner z 0 -9\nparcel Yard: a z b",
      "corner m lies on side b-a of parcel Yard, so list it there too",
    ),
    (
      pegged_garden + "corner stone 20 0 fixed",
      "corner stone lies on side m-n of parcel Garden, so list it there too",
    ),
  )
  with_tool(() => {
    write_file("in", text)
    expect run_command("pack in -o map {each("", "--thin")}") == refusal(1, ["in: {message}"])
    expect read_file("map") == old_map
  })
}

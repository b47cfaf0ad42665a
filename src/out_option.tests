// Tests of what `pack` may replace at --out, which run the real main on a simulated machine.
import file_details
import server/scenarios {
  CommandResult, check_all_or_nothing, main_host, read_file, read_file_bytes, run_command,
  write_file,
}
import ./main { heading, plot, refusal, with_tool }

const garden = "corner p 0 0\ncorner q 30 0\ncorner r 0 20\nparcel Garden: p q r\n"

fn not_a_map(name: Str) -> CommandResult {
  refusal(2, ["{name}: it isn't a map, and --out only replaces a map"])
}

// A file that's out of reach can't even be looked up, as when its folder is someone else's.
type Access = readable | write_only | out_of_reach

fn set_access(path: Path, access: Access) {
  main_host().edit_disk(disk => {
    disk.denied.clear()
    with Fs, Disk, FileInfo, FileControl = edit disk {
      file_details.chmod(path, if access == :write_only { 0x80 } else { 0x180 })
    }

    if access == :out_of_reach { disk.denied.push(path.display()) }
  })
}

test "--out spares another survey and an empty file, and replaces a damaged map" with scenarios {
  with_tool(() => {
    write_file("east.txt", plot)
    write_file("west.txt", garden)
    write_file("empty", "")
    expect run_command("pack east.txt --out west.txt") == not_a_map("west.txt")
    expect run_command("pack east.txt --out empty") == not_a_map("empty")
    expect read_file("west.txt") == garden and read_file("empty") == ""

    for out in ["west.map", "map"] {
      run = run_command("pack west.txt --out {out} --max-shift 0")
      expect run.exit_code == 0
      expect run.stdout == "{heading}Garden,300.0000000,300.0000000,0.0000000,0.3000000\n"
    }

    expect read_file_bytes("map") == read_file_bytes("west.map")
  })
}

test "a file at --out is replaced just if it can be read and begins with PCL1" (
  rest: List<u8>,
  access: Access,
) with scenarios {
  contents = concat([each("", "P", "PCL", "PCL1", "PCL2", "pcl1", " PCL1"), rest])
  with_tool(() => {
    write_file("out", contents)
    set_access("out", access)
    run = run_command("pack in -o out")
    set_access("out", :readable)
    if access == :readable and contents.starts_with("PCL1") {
      expect run.exit_code == 0 and run_command("unpack out").exit_code == 0
    } else {
      expect read_file_bytes("out") == contents
      problem = if access == :readable { "out: it isn't a map" } else { `"out": access is denied` }
      expect run == refusal(2, ["{problem}, and --out only replaces a map"])
    }
  })
}

test "whatever fails, the map is the old one or the new one" with scenarios {
  with_tool(() => check_all_or_nothing("pack in -o map"))
}

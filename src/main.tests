// What the tests of the commands share, and the tests that span several commands. They all run the
// real main on a simulated machine. The rest are in the files named *_command.tests and
// *_option.tests.
import server/scenarios { CommandResult, check_concurrent, read_file, run_command }

pub const two_fields = """
  corner a 0 0 fixed
  corner b 40.123 0.311
  corner c 39.871 50.207
  corner d -0.402 49.733
  corner e 70.555 1.049
  corner f 71.218 51.376
  corner spare 5 5
  parcel west: a b c d
  parcel east: b e f c
  allow 0.5m2

  """

pub const plot =
  "corner a 0 0\ncorner b 24 0\ncorner c 24 24\ncorner d 0 24\nparcel Plot 1: a b c d\n"

pub const old_map = "PCL1 and then damaged"
pub const heading = "parcel,original_m2,decoded_m2,change_m2,allowed_m2\n"

// The machine starts with a survey called in, and a damaged map called map.
pub fn with_tool(scene: fn()) {
  scenarios.run(main, autostart: false, files: [("in", two_fields), ("map", old_map)], scene)
}

// A run that prints nothing but these messages.
pub fn refusal(exit_code: Int, messages: [Text]) -> CommandResult {
  CommandResult {
    exit_code,
    stderr: messages.map(message => "parcel-rounder: {message}\n").join(""),
  }
}

test "other failures have their own messages and exit codes" with scenarios {
  with_tool(() => {
    expect run_command("unpack in") == refusal(1, ["in: it isn't a packed map"])
    expect run_command("pack x -o map") == refusal(2, [`"x": no such file or folder`])
    expect run_command("pack in -o ./in") == refusal(2, ["--out would overwrite the survey"])
    expect read_file("in") == two_fields
    expect run_command("pack in -o x/map") == refusal(3, [`"x/map": no such file or folder`])
    for options in ["", "-o map --tolerance 1", "-o map --max-shift -1"] {
      expect run_command("pack in {options}").exit_code == 2
    }
  })
}

table Concurrent | arguments: Str {
  round          | "pack in -o map"
  exact          | "pack in -o map --max-shift 0"
  unpack         | "unpack map"
}

test "two commands at once act as if one ran after the other" (
  first: Concurrent,
  second: Concurrent,
) with scenarios {
  with_tool(() => check_concurrent(first.arguments, second.arguments))
}

// The command line, and all of the program's input and output.
import cli
import io
import system
import ./audit { Limits, matches_corner_for_corner, matches_parcel_for_parcel, states_areas }
import ./geojson
import ./geometry { Meters }
import ./import_messages
import ./importing
import ./packed
import ./packing
import ./plan { Corner }
import ./soundness { is_on_boundary, is_on_same_land }
import ./statement
import ./summary
import ./survey
import ./thinning { thin }
import ./tolerance { Tolerance }
import ./wording { sheet_of }

// Only `pack` saves anything, and it gets the file and the options that the command line gave.
claim before pack(file, options) {
  any cli.read<Options>(_, _, _, _, _) returned given { given.command == :pack(file, options) }
}

// `import` gets them too.
claim before import_geojson(file, options) {
  any cli.read<Options>(_, _, _, _, _) returned given {
    given.command == :import_geojson(file, options)
  }
}

claim never uses io.save except [pack]
claim never uses files except [files.read, io.save]

// Rounds a survey's corners to a compact map that keeps each parcel's area.
data Options { command: Command }

type Command =
  // join a GeoJSON file's parcels, and print a survey
  | import_geojson(file: cli.File, ImportOptions)
  | pack(survey: cli.File, PackOptions)   // write a packed map, and print the statement of areas
  | unpack(map: cli.File, UnpackOptions)  // print a packed map in the survey's format

data ImportOptions {
  name: Text = "name",  // the property that has each parcel's name
  // take the coordinates for true meters, even if they look like degrees or aren't UTM
  meters: Bool,
  snap: SnapMeters = 0.01,  // how many meters apart two boundaries may be, and be joined
  tolerance: Tolerance = :percent(0.1),  // how much joining may change an area, as in 0.1% or 2.5m2
}

data PackOptions {
  out: cli.File,                         // where to write the packed map
  tolerance: Tolerance = :percent(0.1),  // each parcel's allowed error, as in 0.1% or 2.5m2
  max_shift: Shift = 0.5,                // how many meters a corner may move
  thin: Bool,                            // leave out the pegs along straight sides
}

data UnpackOptions {
  geojson: Bool,  // print GeoJSON instead, for a mapping program
}

type SnapMeters = Meters where 0 <= it <= 1
type Shift = Meters where 0 <= it <= 1_000_000_000

Options is cli.Cli { command as "COMMAND" }
Command is cli.Cli { import_geojson as "import" }

ImportOptions is cli.Cli {
  name as "--name PROPERTY", snap as "--snap METERS", tolerance as "--tolerance ERROR"
}

PackOptions is cli.Cli {
  out as "-o --out MAP", tolerance as "--tolerance ERROR", max_shift as "--max-shift METERS"
}

// What the options ask for. Only claims use this, so a slip in `pack` can't change it too.
spec fn PackOptions.asked_limits(self) -> Limits {
  Limits { tolerance: @tolerance, max_shift: @max_shift.units }
}

// What the map is drawn from.
spec fn PackOptions.asked_survey(self, surveyed: survey.Survey) -> survey.Survey {
  if @thin { thin(surveyed) } else { surveyed }
}

// The ways that a run can fail. Each one holds what to tell the user.
type Failure = bad_input(List<Text>) | cannot_start(Text) | write_failed(Text)

fn bad_file(file: cli.File, problems: [Text]) -> Failure {
  :bad_input(problems.map(problem => "{file.text()}: {problem}"))
}

fn import_geojson(file: cli.File, options: ImportOptions) {
  // All that's printed is the survey for this file and these options, once it has passed its
  // checks.
  claim before print(text) {
    any importing.to_survey(drawing, asked) returned checked {
      text == checked.text
        and asked.snap == options.snap.units
        and asked.tolerance == options.tolerance
        and asked.trusts_units == options.meters
        and any geojson.read(source, property) returned found {
          found == drawing and property == options.name and any io.read(from, _) returned contents {
            from == file.path() and contents == source
          }
        }
    }
  }

  claim if print never called { io.printed() == "" }
  claim if succeeds {
    any importing.to_survey(_, _) returned checked { io.printed() == checked.text }
  }

  bytes = read(file)
  drawing = geojson.read(bytes, options.name) catch problem {
    fail bad_file(file, [problem.reason])
  }

  rules = importing.Rules {
    snap: options.snap.units,
    tolerance: options.tolerance,
    trusts_units: options.meters,
  }

  imported = importing.to_survey(drawing, rules) catch refusal {
    fail bad_file(file, refusal.reasons.map(reason => import_messages.describe(reason)))
  }

  print(imported.text)
  io.print_error(summary.of_import(imported))
}

fn pack(file: cli.File, options: PackOptions) {
  // What's saved at --out is a map that keeps its promises, for this file and these options.
  claim before io.save(path, saved, _) {
    path == options.out.path() and any io.read(from, _) returned contents {
      from == file.path() and any survey.parse(text) returned surveyed {
        text.bytes == contents
          and matches_corner_for_corner(
            options.asked_survey(surveyed),
            options.asked_limits(),
            packed.decode(saved),
          )
          and matches_parcel_for_parcel(surveyed, options.asked_limits(), packed.decode(saved))
      }
    }
  }

  // Wherever a surveyed boundary touches a monument, the map has that monument as a corner.
  claim before io.save(_, saved, _) {
    any survey.parse(text) returned surveyed {
      packed.decode(saved) returns decoded and every corner: Corner {
        if corner.is_fixed
            and sheet_of(text.lines()).gives(corner)
            and is_on_boundary(surveyed.plan, corner.at) {
          decoded.corners.has(corner)
        }
      }
    }
  }

  // Every other monument is on the same land in the map as in the survey.
  claim before io.save(_, saved, _) {
    any survey.parse(text) returned surveyed {
      packed.decode(saved) returns decoded and every corner: Corner {
        if corner.is_fixed
            and sheet_of(text.lines()).gives(corner)
            and not is_on_boundary(surveyed.plan, corner.at) {
          is_on_same_land(surveyed.plan, decoded, corner.at)
        }
      }
    }
  }

  // A map that has moved any corner is smaller than the exact one.
  claim before io.save(_, saved, _) {
    any survey.parse(_) returned surveyed {
      exact = options.asked_survey(surveyed).plan
      packed.decode(saved) == exact or saved.size < packed.encode(exact).size
    }
  }

  // A map is never saved over its survey.
  claim before io.save(path, _, _) {
    any io.is_same_file(from, to) returned is_same {
      from == file.path() and to == path and not is_same
    }
  }

  // The last look at --out comes after the slow work, and found no ordinary file there, or one that
  // begins as a map does.
  claim before io.save(path, _, _) {
    after packing.pack(_, _) returned _ { may_replace(path) returned true }
  }

  claim before io.save(path, _, _) {
    last io.stat(looked_at) returned found
      and looked_at == path
      and (found?.kind != :file
        or (last io.File.read_exact(opened, at, _) returned start
          and opened.name == path.display()
          and at == 0
          and start == "PCL1".bytes))
  }

  // The statement is printed after the map is saved, and has the true figures for those very bytes.
  claim before statement.format(parcels, accounts) {
    any survey.parse(_) returned surveyed {
      parcels == surveyed.plan.parcels and any io.save(_, saved, _) returned _ {
        packed.decode(saved) returns decoded
          and states_areas(accounts, surveyed, options.asked_limits(), decoded)
      }
    }
  }

  claim if succeeds {
    any statement.format(_, _) returned text { io.printed() == text }
  }

  bytes = read(file)
  check_out(file, options.out)
  text = bytes.utf8() else fail bad_file(file, ["it isn't UTF-8 text"])
  surveyed = survey.parse(text) catch mistake {
    fail Failure.bad_input(["{file.text()}:{mistake.line}: {mistake.message}"])
  }

  limits = Limits { tolerance: options.tolerance, max_shift: options.max_shift.units }
  map = (if options.thin {
    packing.pack_thinned(surveyed, limits)
  } else {
    packing.pack(surveyed, limits)
  }) catch fault {
    fail bad_file(file, [fault.describe(surveyed.plan, surveyed.corner_names)])
  }

  // A large survey takes a while, and a file may have been put there since.
  check_out(file, options.out)

  // The map is saved first, so that there's never a statement for a map that doesn't exist.
  io.save(options.out.path(), map.bytes) catch e { fail Failure.write_failed("{e}") }
  print(statement.format(surveyed.plan.parcels, map.accounts))
  io.print_error(summary.of_pack(surveyed, map))
}

// Fails if saving at `out` would destroy a file that isn't a map.
fn check_out(survey_file: cli.File, out: cli.File) {
  overwrites_survey = io.is_same_file(survey_file.path(), out.path()) catch e {
    fail if e.reason is :denied { cannot_replace("{e}") } else { Failure.cannot_start("{e}") }
  }

  if overwrites_survey {
    fail Failure.cannot_start("--out would overwrite the survey")
  }

  is_replaceable = may_replace(out.path()) catch e { fail cannot_replace("{e}") }
  if not is_replaceable { fail cannot_replace("{out.text()}: it isn't a map") }
}

// Only an ordinary file is read, since reading a pipe or a terminal would wait.
fn may_replace(path: Path) -> Bool {
  io.stat(path)?.kind != :file
    or io.open(path).read_exact(0, packed.magic.size) == packed.magic.bytes
}

fn cannot_replace(problem: Str) -> Failure {
  :cannot_start("{problem}, and --out only replaces a map")
}

fn unpack(file: cli.File, options: UnpackOptions) {
  bytes = read(file)
  plan = packed.decode(bytes) catch damage { fail bad_file(file, [damage.message]) }

  print(if options.geojson { geojson.format(plan) } else { survey.format(plan) })
}

fn read(file: cli.File) -> List<u8> {
  io.read(file.path()) catch e { fail Failure.cannot_start("{e}") }
}

fn print(text: Str) {
  io.with_stdout(add => add(text)) catch e {
    fail Failure.write_failed("the output is incomplete: {e}")
  }
}

fn run(command: Command) {
  match command {
    :import_geojson(file, options) => import_geojson(file, options)
    :pack(file, options) => pack(file, options)
    :unpack(file, options) => unpack(file, options)
  }
}

// Prints the message on standard error, with any control characters escaped, and returns the code.
fn report_error(exit_code: u8, message: Str) -> u8 {
  io.report(exit_code, "parcel-rounder: {system.unquoted_line(message)}")
}

fn main() -> u8 {
  options = cli.read<Options>("parcel-rounder") catch e { return cli.report(e) }
  run(options.command) catch failure {
    return match failure {
      :bad_input(messages) => {
        for message in messages { _ = report_error(1, message) }
        1
      }
      :cannot_start(message) => report_error(2, message)
      :write_failed(message) => report_error(3, message)
    }
  }

  0
}

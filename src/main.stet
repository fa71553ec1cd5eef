// armcal ARM POSES --out FILE [--hold LIST] [--only LIST] [--check FILE]
import cli
import io
import system
import ./arm { Arm, Dimension }
import ./arm_file
import ./calibration {
  Calibration, CheckFile, TooFewPoses, TooFewToCheck, calibrate, changes_a_joint, keeps_held,
}
import ./doubt { doubts_a_change, leaves_small_miss }
import ./factory_error { is_within_limits }
import ./hold
import ./input { Invalid }
import ./line { OnOneLine }
import ./poses { SharedPose }
import ./report
import ./samples

// The only thing that's ever written is the correction file of a calibration that did better on its
// checking poses.
claim before io.save(_, contents, _) {
  last calibrate returned calibrated
    and calibrated.after.rms < calibrated.before.rms
    and calibrated.before.rms - calibrated.after.rms >= 0.0001
    and last report.correction_file(calibrated) returned text
    and contents == text.bytes
}

// No joint's dimension has changed by more than its limit, in it or in the full fit.
claim before io.save(_, _, _) {
  last calibrate returned calibrated
    and is_within_limits(
      calibrated.nominal, calibrated.held_fit.corrected.arm, calibrated.split.fitting,
    )
    and is_within_limits(
      calibrated.nominal, calibrated.full_fit.corrected.arm, calibrated.split.fitting,
    )
}

// Whatever is held, the full fit doesn't miss the checking poses by too much.
claim before io.save(_, _, _) {
  last calibrate returned calibrated
    and leaves_small_miss(calibrated.full_fit, calibrated.split.checking)
}

// Each dimension that's held has its nominal value in it.
claim before io.save(_, _, _) {
  last calibrate(nominal, _, held, _) returned calibrated
    and keeps_held(nominal, calibrated.held_fit.corrected.arm, held)
}

// It goes to --out, which has been found to be none of the inputs.
claim before io.save(path, _, _) {
  any cli.read<Options>(_, _, _, _, _) returned options {
    path == options.out.path()
      and io.is_same_file(options.arm.path(), path) returned false
      and io.is_same_file(options.poses.path(), path) returned false
      and every file in options.check { io.is_same_file(file.path(), path) returned false }
  }
}

claim never uses files except [files.read, io.save]

// What's calibrated is the arm and all the measurements that were read from the two files.
claim before calibrate(nominal, measured, _, _) {
  any cli.read<Options>(_, _, _, _, _) returned options {
    (any io.read_text(path, _) returned text {
      path == options.arm.path() and arm_file.parse(text) returns arm and identical(arm, nominal)
    })
      and any io.read_text(path, _) returned text {
        path == options.poses.path()
          and samples.parse(text, nominal.joints) returns rows
          and identical(rows, measured)
      }
  }
}

// It's checked on all the measurements that were read from --check, just when that's given. No file
// that --check names is left out.
claim before calibrate(nominal, _, _, check) {
  any cli.read<Options>(_, _, _, _, _) returned options {
    (check is none) == options.check.is_empty() and every file in options.check {
      check is some(given) and any io.read_text(path, _) returned text {
        path == file.path()
          and samples.parse(text, nominal.joints) returns rows
          and identical(rows, given.samples)
      }
    }
  }
}

// What's held is what the two options say.
claim before calibrate(nominal, _, held, _) {
  any cli.read<Options>(_, _, _, _, _) returned options {
    hold.dimensions(nominal, hold.items_of(options.hold), hold.items_of(options.only)) returns named
      and named == held
  }
}

// Every reading is in the range for which repeats are proved to be found.
claim before calibrate(nominal, measured, _, check) {
  (every sample in measured { samples.is_readable(nominal.joints, sample) })
    and if check is some(given) {
      every sample in given.samples { samples.is_readable(nominal.joints, sample) }
    }
}

// Estimates a robot arm's true dimensions from measured tool positions, in mm and degrees.
data Options {
  arm: cli.File,    // a line for each joint, such as: revolute j1 theta=0 d=290 a=0 alpha=-90
  poses: cli.File,  // CSV, with a column for each joint and the measured x, y and z
  out: cli.File,    // where to write the corrected arm, if it's more accurate

  // keep these at nominal, with commas between them: a dimension (j2.d, tool.z),
  // a joint's name, tool, theta, d, a, alpha, beta or offsets
  hold: List<Text>,

  // hold all that LIST doesn't name, as in --only offsets. The tool stays free,
  // unless LIST names some of its coordinates
  only: List<Text>,

  // check on the poses in FILE, and fit all of POSES. FILE is read as POSES is, and
  // needs three poses that aren't in POSES, measured with the device and tool unmoved.
  // It can only be given once, unlike --hold and --only
  check: AtMostOneFile,
}

// An optional would silently keep just the last of several. The help of any list ends with "(can be
// repeated)", so that of --check is worded to suit.
type AtMostOneFile = List<cli.File> where it.size <= 1, "can only be given once"

Options is cli.Cli {
  arm as "ARM",
  poses as "POSES",
  out as "-o --out FILE",
  hold as "--hold LIST",
  only as "--only LIST",
  check as "--check FILE"
}

table Exit      | code: u8 {
  written       | 0
  not_written   | 1
  bad_input     | 2
  output_failed | 3
}

data Stop { exit: Exit, message: Text }

fn bad_input(message: Str) -> Stop { Stop { exit: :bad_input, message } }

fn read_input<T: Owned>(path: Path, parse: fn(Str) -> T fails Invalid) -> T {
  text = io.read_text(path) catch e { fail bad_input(e.unquoted()) }
  parse(text) catch e {
    place = if e.line is some(number) { "{path}:{number}" } else { "{path}" }
    fail bad_input("{place}: {e.message}")
  }
}

fn refuse_overwriting(input: Path, out: Path) {
  is_same = io.is_same_file(input, out) catch e { fail bad_input(e.unquoted()) }
  if is_same { fail bad_input("--out would overwrite the input {input}") }
}

fn held_dimensions(nominal: Arm, options: Options) -> List<Dimension> {
  hold.dimensions(nominal, hold.items_of(options.hold), hold.items_of(options.only)) catch e {
    fail bad_input("the item \"{e.item}\" {e.problem.message}")
  }
}

fn read_check_file(nominal: Arm, options: Options) -> CheckFile? {
  file = try options.check.first()
  measured = read_input(file.path(), text => samples.parse(text, nominal.joints))
  CheckFile { name: file.text(), samples: measured }
}

fn name_of(check: CheckFile?) -> Text { check?.name else panic("only --check can fail this way") }

fn calibrate_files(options: Options) -> Calibration {
  nominal = read_input(options.arm.path(), arm_file.parse)
  held = held_dimensions(nominal, options)
  measured = read_input(options.poses.path(), text => samples.parse(text, nominal.joints))
  check = read_check_file(nominal, options)
  calibrate(nominal, measured, held, check) catch e {
    fail bad_input(match e {
      TooFewPoses(count) => "this arm needs {count.needed} different poses, but got {count.found}"
      TooFewToCheck(count) =>
        "{name_of(check)}: checking needs {count.needed} different poses, but got {count.found}"
      SharedPose(shared) => "{name_of(check)}:{shared.checking_line}: this pose is also on line "
        + "{shared.fitting_line} of {options.poses.path()}, and can't be both fitted and checked. "
        + "Remove it from one of the files"
      OnOneLine(:nominal_tool) => "the poses keep the nominal tool on one line, so the device's "
        + "frame can't be found. Spread them out, or give the tool's rough position in the arm file"
      OnOneLine(:real_tool) => "the measured positions are on one line or at one point, so the "
        + "device's frame can't be found. Spread them out"
    })
  }
}

fn print(text: Str) {
  io.write_stdout(text) catch e {
    fail Stop { exit: :output_failed, message: "the report is incomplete: {e.unquoted()}" }
  }
}

fn run(options: Options) -> Exit {
  // Unless the run stops with an error, an improvement is written if neither a change nor the
  // remaining miss is too large, and the exit code says which.
  claim if succeeds {
    last calibrate returned calibrated
      and if calibrated.before.rms - calibrated.after.rms >= 0.0001
          and changes_a_joint(calibrated.nominal, calibrated.held_fit.corrected.arm)
          and not doubts_a_change(calibrated.doubts)
          and leaves_small_miss(calibrated.full_fit, calibrated.split.checking) {
            result == :written and io.save returned _
          } else {
            result == :not_written and io.save never called
          }
  }

  out = options.out.path()
  refuse_overwriting(options.arm.path(), out)
  refuse_overwriting(options.poses.path(), out)
  if options.check.first() is some(file) { refuse_overwriting(file.path(), out) }

  calibrated = calibrate_files(options)
  print(report.for_terminal(calibrated))
  if calibrated.objection() is some(objection) {
    print("\n{objection}, so {out} was not written.\n")
    return :not_written
  }

  io.save(out, report.correction_file(calibrated)) catch e {
    fail Stop { exit: :output_failed, message: "can't write the corrections: {e.unquoted()}" }
  }

  print("\nAccuracy on the checking poses improved. Wrote {out}.\n")
  :written
}

fn main() -> u8 {
  options = cli.read<Options>("armcal") catch e { return cli.report(e) }
  exit = run(options) catch stop {
    return io.report(stop.exit.code, "armcal: {system.unquoted_line(stop.message)}")
  }

  exit.code
}

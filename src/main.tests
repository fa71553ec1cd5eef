// These tests run the real main on a simulated machine.
import tasks
import vectors { vec3 }
import server/scenarios {
  CommandResult, check_all_or_nothing, check_concurrent, read_file, run_command, write_file,
}
import ./bench
import ./poses
import ./samples { Sample }

fn csv_of(arm: Arm, rows: [Sample]) -> Text {
  var text = arm.joints.map(joint => "{joint.name},").join("") + "x,y,z\n"
  for row in rows {
    cells = row.readings + [row.measured.x, row.measured.y, row.measured.z]
    text.add(cells.map(cell => "{cell}").join(",") + "\n")
  }

  text
}

// Returns exact measurements of the planar arm, with its first link too long by this much. The
// poses are always the same.
fn stretched_by(stretch: F64, count: Size = 12) -> List<Sample> {
  bench.random_samples(bench.with_errors(bench.planar, [("j1.a", stretch)]), count, 0.0, 1)
}

fn poses_csv(stretch: F64, count: Size = 12) -> Text {
  csv_of(bench.planar, stretched_by(stretch, count))
}

// Returns three poses for --check, which aren't in `poses_csv`.
fn job_csv(stretch: F64) -> Text { csv_of(bench.planar, stretched_by(stretch, 15)[12..]) }

// Runs a scene on a machine that has the program and these files.
fn on_machine(scene: fn()) {
  stretched = poses_csv(1.5)
  as_drawn = poses_csv(0.0)
  scenarios.run(
    main,
    autostart: false,
    files: [
      ("arm", bench.planar_file),
      ("stretched", stretched),
      ("as_drawn", as_drawn),
      ("earlier", "old"),
    ],
    scene,
  )
}

fn refusal(message: Str) -> CommandResult {
  CommandResult { exit_code: 2, stderr: "armcal: {message}\n" }
}

test "an improvement is written, and the corrected arm leaves nothing to improve" with scenarios {
  on_machine(() => {
    result = run_command("arm stretched --out fixed")
    expect result.exit_code == 0 and result.stderr == ""
    expect result.stdout.starts_with("Fitted to 9 poses (9 measurements), and checked on 3 poses")
    expect result.stdout.ends_with("improved. Wrote fixed.\n")
    expect (read_file("fixed") else "").starts_with("""
      # Corrected dimensions, in mm and degrees
      revolute  j1  theta=0  d=0  a=301.5  alpha=0  beta=0
      revolute  j2  theta=0  d=0  a=200    alpha=0  beta=0
      """)
    expect run_command("fixed stretched -o again").exit_code == 1
  })
}

test "without an improvement, no file is made or replaced" with scenarios {
  on_machine(() => {
    for out in ["fixed", "earlier"] {
      result = run_command("arm as_drawn --out {out}")
      expect result.exit_code == 1 and result.stdout.contains("checking poses, after")
      expect result.stdout.ends_with("didn't improve, so {out} was not written.\n")
    }

    expect read_file("fixed") is none and read_file("earlier") == "old"
  })
}

// Each case is a folder with the inputs, the report if there's one, and out.txt if a file is to be
// written.
const cases: [(Str, Str)] = embed "../test/cases/"

fn case_file(case: Str, name: Str) -> Text? {
  (_, contents) = try cases.first_where(((path, _)) => path == "{case}/{name}")
  contents
}

fn write_inputs(case: Str) {
  write_file("arm.txt", case_file(case, "arm.txt") else panic("{case} has no arm"))
  for (path, text) in cases {
    if path.strip_prefix("{case}/") is some(name) and name.ends_with(".csv") {
      write_file(name, text)
    }
  }
}

fn check_case(case: Str, options: Str = "") {
  on_machine(() => {
    write_inputs(case)
    expected = case_file(case, "out.txt")
    expect run_command("arm.txt poses.csv --out out.txt {options}") == CommandResult {
      exit_code: if expected is none { 1 } else { 0 },
      stdout: case_file(case, "report.txt") else panic("{case} has no report"),
    }

    expect read_file("out.txt") == expected

    _ = run_command("arm.txt poses.csv --out earlier {options}")
    expect read_file("earlier") == (expected else "old")
  })
}

fn check_refused_case(case: Str, options: Str, message: Str) {
  on_machine(() => {
    write_inputs(case)
    expect run_command("arm.txt poses.csv --out out.txt {options}") == refusal(message)
    expect read_file("out.txt") is none
  })
}

test "a change that's too large isn't written, however much it improves" with scenarios {
  check_case(each("inches", "angle_over_limit", "angle_within_limit"))
}

test "a fit has to beat the nominal joints with the tool located" with scenarios {
  check_case(each("zero_tool_bad_row", "only_the_tool", "rough_tool", "gantry"))
}

test "a rough tool doesn't bend a perfect joint that moves little" with scenarios {
  check_case("perfect_joints")
}

test "a bad row among four checking poses is pointed out, in the report and the file"
    with scenarios {
  check_case("bad_checking_row")
}

test "what's held stays nominal and is listed, and the rest is fitted around it" with scenarios {
  (case, options) = each(
    ("hold_beta", "--hold beta"),
    ("only_offsets", "--only offsets"),
    ("measured_tool", "--only offsets --hold tool"),
    ("hold_parallel_offset", "--hold j2.d --hold j5,beta"),
  )

  check_case(case, options)
}

test "with a probe held near the last axis, the flange's tilt is corrected" with scenarios {
  check_case("held_probe", "--hold tool")
}

test "an angle is corrected if its lookalike is held, or it magnifies little" with scenarios {
  (case, options) = each(("held_lookalike", "--hold tool,j6.alpha"), ("mild_stand_in", ""))
  check_case(case, options)
}

test "holding hides neither a bad row nor a change that's too large" with scenarios {
  (case, options) =
    each(("held_bad_row", "--only offsets,a --hold j2.a"), ("held_over_limit", "--only a"))
  check_case(case, options)
}

test "with every joint held, nothing improves" with scenarios {
  check_case("hold_all_joints", "--only tool")
}

test "if nothing ends up held, the options change nothing" with scenarios {
  check_case(each("rough_tool", "inches"), "--only theta,d --only a,alpha,beta")
}

test "--check gives the checking poses, in any layout and even on one line" with scenarios {
  (case, options) = each(("job_poses", ""), ("job_seam", ""), ("job_offsets", "--only offsets"))
  check_case(case, "--check check.csv {options}")
}

test "repeats count as one pose in either file" with scenarios {
  check_case("job_repeats", "--check check.csv")
}

test "a bad row of --check's file is pointed out by the name that was typed" with scenarios {
  check_case("job_bad_row", "--check check.csv")
  on_machine(() => {
    write_inputs("job_bad_row")
    warning = "Warning: line 20 of ./check.csv misses far more than most."
    expect run_command("arm.txt poses.csv -o fixed --check ./check.csv").stdout.contains(warning)
    expect (read_file("fixed") else "").contains("\n# {warning}")
  })
}

test "a fit that's no better on the poses of --check isn't written" with scenarios {
  check_case("job_no_better", "--check check.csv")
}

test "a fit that still misses by too much isn't written, whatever is held" with scenarios {
  (case, options) = each(
    ("device_moved", "--check check.csv"),
    ("device_bumped", "--only offsets"),
    ("smaller_slip", ""),
  )
  check_case(case, options)
}

test "with --check, too few poses in either file or a damaged row stops the run" with scenarios {
  (case, message) = each(
    ("job_few_to_fit", "this arm needs 12 different poses, but got 11"),
    ("job_few_to_check", "check.csv: checking needs 3 different poses, but got 2"),
    ("job_damaged", `check.csv:4: z should be a number, but is "lost"`),
  )

  check_refused_case(case, "--check check.csv", message)
}

test "a file for --check that can't be used is named, with no report" with scenarios {
  (text, message) = each(
    ("", "check.csv: the file is empty"),
    ("j1,x,y,z\n", `check.csv: the header has no column "j2"`),
    (poses_csv(1.5, 0), "check.csv: checking needs 3 different poses, but got 0"),
  )

  on_machine(() => {
    command = "arm stretched -o fixed --check check.csv"
    expect run_command(command) == refusal("check.csv: no such file or folder")

    write_file("check.csv", text)
    expect run_command(command) == refusal(message)
    expect read_file("fixed") is none
  })
}

test "a pose that's in both files is refused, with its line in each" with scenarios {
  (file, line, fitted_line) = each(("job", 5, 13), ("stretched", 2, 2))
  on_machine(() => {
    write_file("job", job_csv(1.5) + poses_csv(0.0).lines()[12])
    expect run_command("arm stretched -o fixed --check {file}") == refusal(
      "{file}:{line}: this pose is also on line {fitted_line} of stretched, and can't be both "
        + "fitted and checked. Remove it from one of the files"
    )
    expect read_file("fixed") is none
  })
}

test "a pose is in both files even if it's a whole turn away in one" with scenarios {
  check_refused_case(
    "job_shared_pose",
    "--check check.csv",
    "check.csv:6: this pose is also on line 7 of poses.csv, and can't be both fitted and checked. "
      + "Remove it from one of the files",
  )
}

test "the file for --check is never overwritten" with scenarios {
  on_machine(() => {
    write_file("job", job_csv(1.5))
    expect run_command("arm stretched -o ./job --check job")
      == refusal("--out would overwrite the input job")
    expect read_file("job") == job_csv(1.5)
  })
}

test "--check is refused if it's given twice, and nothing is written" with scenarios {
  (second, out) = (each("b.csv", "a.csv", "lost.csv"), each("a.csv", "b.csv", "fixed"))
  on_machine(() => {
    write_inputs("two_checks")
    result = run_command("arm.txt poses.csv --check a.csv --check {second} --out {out}")
    expect result.exit_code == 2 and result.stdout == ""
    expect result.stderr.contains("--check: can only be given once")
    for name in ["a.csv", "b.csv", "fixed"] {
      expect read_file(name) == case_file("two_checks", name)
    }
  })
}

test "a change that's too large isn't written, though --check's poses improve" with scenarios {
  on_machine(() => {
    write_file("long", poses_csv(42.0))
    write_file("job", job_csv(42.0))
    result = run_command("arm long -o fixed --check job")
    expect result.exit_code == 1 and read_file("fixed") is none
    expect result.stdout.ends_with("too large to trust, so fixed was not written.\n")
  })
}

test "a change and a remaining miss that are too large each get their warning" with scenarios {
  check_case("job_over_limit", "--check check.csv")
}

test "if both a change and the remaining miss are too large, the change has the last line"
    with scenarios {
  on_machine(() => {
    write_file("long", poses_csv(42.0))
    write_file("job", job_csv(100.0))
    result = run_command("arm long -o fixed --check job")
    expect result.exit_code == 1
      and result.stdout.ends_with(
        "the device didn't move.\n\nA change is too large to trust, so fixed was not written.\n"
      )
  })
}

test "an item that can't be used is quoted, with no report" with scenarios {
  (options, message) = each(
    ("--hold beta,j7.d", `the item "j7.d" names nothing in this arm`),
    ("--only offsets --only tool", `the item "tool" names nothing in this arm`),
    ("--hold beta,", `the item "" is empty`),
    ("--only ''", `the item "" is empty`),
  )

  on_machine(() => {
    expect run_command("arm stretched -o fixed {options}") == refusal(message)

    write_file("arm", bench.planar_file.replace("j1", "a"))
    write_file("stretched", poses_csv(1.5).replace("j1", "a"))
    expect run_command("arm stretched -o fixed --only a")
      == refusal(`the item "a" has two meanings, since a joint has that name`)
    expect read_file("fixed") is none
  })
}

// The fit shrinks the arm a thousandfold, and is still creeping along after its last step.
test "positions in meters aren't written, and the report has the warnings" with scenarios {
  in_meters = bench.random_samples(bench.scara, 20, 0.0, 1)
    .map(sample => Sample { ..sample, measured: sample.measured / 1000.0 })

  on_machine(() => {
    write_file("scara", arm_file.format(bench.scara))
    write_file("meters", csv_of(bench.scara, in_meters))
    result = run_command("scara meters -o fixed")
    expect result.exit_code == 1 and read_file("fixed") is none
    expect result.stdout.contains("Warning: the fit ran out of steps before it settled.\n")
    expect result.stdout.contains("is too large for a factory error.\n")
  })

  // A fit that hasn't settled stops nothing by itself, so a file has to say so too.
  file = report.correction_file(calibrate(bench.scara, in_meters))
  expect file.contains("Warning: the fit ran out of steps before it settled.\n")
  expect arm_file.parse(file).joints.size == 4
}

test "a large change that's real is written once the arm file has its rough value" with scenarios {
  on_machine(() => {
    write_file("long", poses_csv(42.0))
    expect run_command("arm long -o fixed").exit_code == 1

    write_file("arm", bench.planar_file.replace("a=300", "a=340"))
    expect run_command("arm long -o fixed").exit_code == 0
    expect (read_file("fixed") else "").contains(" a=342 ")
  })
}

test "a change that's too large and no improvement ends as any that's no improvement"
    with scenarios {
  // The fitting poses are of a longer arm, and the checking poses of the arm as it was drawn.
  var rows = stretched_by(42.0)
  as_drawn = stretched_by(0.0)
  for pose in poses.split(bench.planar.joints, as_drawn).checking {
    at = pose.samples[0].line - 2
    rows[at] = as_drawn[at]
  }

  on_machine(() => {
    write_file("mixed", csv_of(bench.planar, rows))
    result = run_command("arm mixed -o fixed")
    expect result.exit_code == 1 and result.stdout.contains("j1.a is too large")
    expect result.stdout.ends_with("didn't improve, so fixed was not written.\n")
  })
}

test "an input is never overwritten" with scenarios {
  on_machine(() => {
    expect run_command("arm stretched -o ./arm") == refusal("--out would overwrite the input arm")
    expect run_command("arm stretched -o stretched")
      == refusal("--out would overwrite the input stretched")
    expect read_file("arm") == bench.planar_file and read_file("stretched") == poses_csv(1.5)

    write_inputs("job_shared_pose")
    expect run_command("arm.txt poses.csv --out ./poses.csv")
      == refusal("--out would overwrite the input poses.csv")
    expect read_file("poses.csv") == case_file("job_shared_pose", "poses.csv")
  })
}

const nominal_tool_on_line = "the poses keep the nominal tool on one line, so the device's frame "
  + "can't be found. Spread them out, or give the tool's rough position in the arm file"

test "input that can't be used is refused, with the reason" with scenarios {
  on_machine(() => {
    expect run_command("lost stretched -o fixed") == refusal("lost: no such file or folder")

    write_file("bad", "")
    expect run_command("bad stretched -o fixed") == refusal("bad: the arm has no joints")

    write_file("bad", "j1,j2,x,y,z\n1,2,3,four,5\n")
    expect run_command("arm bad -o fixed") == refusal(`bad:2: y should be a number, but is "four"`)

    write_file("bad", poses_csv(1.5, 7))
    expect run_command("arm bad -o fixed") == refusal("this arm needs 8 different poses, but got 7")

    write_file("bad", "prismatic j1 theta=0 d=0 a=0 alpha=0")
    expect run_command("bad stretched -o fixed") == refusal(nominal_tool_on_line)
    expect read_file("fixed") is none
  })
}

test "a pivot or a seam is refused, though the tool as given would leave the line" with scenarios {
  check_refused_case(
    each("pivot", "straight_seam"),
    each("", "--hold tool"),
    "the measured positions are on one line or at one point, so the device's frame can't be "
      + "found. Spread them out",
  )
}

test "a tool that the joints can't move as it's given is refused" with scenarios {
  check_refused_case("pan_tilt_zero_tool", "", nominal_tool_on_line)
}

test "a pan-tilt head whose tool is given as zeros is told what's missing" with scenarios {
  head =
    bench.arm_from("revolute j1 theta=0 d=200 a=0 alpha=90\nrevolute j2 theta=0 d=0 a=0 alpha=0")
  truth = bench.with_errors(bench.with_tool(head, vec3(150.0, 20.0, 30.0)), [("j1.a", 0.5)])
  on_machine(() => {
    write_file("sphere", csv_of(head, bench.random_samples(truth, 20, 0.0, 1)))
    write_file("head", arm_file.format(bench.with_zero_tool(head)))
    result = run_command("head sphere -o fixed")
    expect result.exit_code == 2 and result.stderr.contains("give the tool's rough position")

    write_file("head", arm_file.format(bench.with_tool(head, vec3(100.0, 0.0, 0.0))))
    expect run_command("head sphere -o fixed").exit_code == 0
    expect (read_file("fixed") else "").contains("0.0000 mm after")
  })
}

test "a file that can't be written is reported" with scenarios {
  on_machine(() => {
    result = run_command("arm stretched -o nowhere/fixed")
    expect result.exit_code == 3 and not result.stdout.contains("Wrote")
    expect result.stderr.starts_with("armcal: can't write the corrections: nowhere/fixed")

    write_inputs("nowhere_to_write")
    expect run_command("arm.txt poses.csv --out nowhere/out.txt") == CommandResult {
      exit_code: 3,
      stdout: case_file("nowhere_to_write", "report.txt") else panic("the case has a report"),
      stderr: "armcal: can't write the corrections: nowhere/out.txt: no such file or folder\n",
    }
  })
}

test "whatever fails, the file is the old one or the whole new one" with scenarios {
  on_machine(() => check_all_or_nothing("arm stretched -o earlier"))
}

test "two runs at once act as if one ran after the other" with scenarios {
  on_machine(() => {
    write_file("shrunk", poses_csv(-2.0))
    check_concurrent("arm stretched -o fixed", "arm shrunk -o fixed")
  })
}

// Changes one byte of one of the files, or cuts the file off there.
test "damaged input doesn't crash or hang the program" (is_arm: Bool, at: u16, new_byte: u8?) {
  var arm_bytes = copy bench.planar_file.bytes, poses_bytes = poses_csv(1.5).into_bytes()
  edit damaged = if is_arm { arm_bytes } else { poses_bytes }
  index = Int(at) % damaged.size
  if new_byte is some(byte) { damaged[index] = byte } else { damaged.truncate(index) }

  _ = tasks.isolated(limits: tasks.Limits { cpu: :total(5s) }, () => {
    nominal = arm_file.parse(arm_bytes.utf8_lossy()) catch _ { return 0 }
    measured = samples.parse(poses_bytes.utf8_lossy(), nominal.joints) catch _ { return 0 }
    calibrated = calibrate(nominal, measured) catch _ { return 0 }
    report.for_terminal(calibrated).size
  })
}

# Reviews

## 2027-01-08, at 716c9dd
Two bugs, of which the second is minor. `--check` kept its rules in every run.

### Bug 1: a rough tool gets a file written that bends a perfect joint
**Input.** The example arm, built exactly to its drawing, with the tool at (60, 25, 90.7) and given
roughly as (50, 30, 100). There are 80 rows with 0.02 mm of noise. Four joints move 10 degrees either
way, and j4 and j6 stay still.

```sh
sed -e 's/^SPANS = .*/SPANS = [10, 10, 10, 0, 10, 0]/' \
    -e 's/^TOOL.*/&; LINKS = [(0,290,0,-90), (-90,0,270,0), (0,0,70,-90), (0,302,0,90), (0,0,0,-90), (180,72,0,0)]/' \
    -e 's/, 3) for span in spans/ + mid, 3) for span, mid in zip(spans, [0, 20, 20, 0, 45, 0])/' \
    test/simulate.py | python3 - 80 0.02 > tmp/poses.csv
sed 's/^tool.*/tool x=50 y=30 z=100/' examples/arm.txt > tmp/arm.txt
tmp/main tmp/arm.txt tmp/poses.csv --out tmp/out.txt
```

**Right answer.** No real gain, and no file. README.md says that "a rough position will do", and that
"finding the tool alone is no improvement, and writes no file". Rule 9 in NOTES.md says the same. These
poses do locate the tool: with `--only tool`, the nominal joints miss the same checking poses by
0.0362 mm, which beats the file's 0.0365. ("Before" is defined by the tool's *revealed* coordinates,
and the program keeps to that wording, but not to the rule that it's there for.)

**What it did.** It exited 0 with no warning, and showed a gain from 1.4814 to 0.0365 mm. It left tool.x
at 50, as not revealed, and changed j5.theta by **+3.4926 degrees**. Over the joints' whole range that
file misses by about 15 mm RMS, on an arm whose joints were perfect. With the tool given as x=45, the same
sound arm is refused, as "too large for a factory error".

It takes poses in which some joints move only about 10 degrees either way, or less. In 12,000 drawn runs
with perfect joints and a rough or zero tool, 29 wrote such a file. Other poses on this arm had j4.d
changed by -14.1 mm. A three-axis arm and a five-axis gantry did it with every joint moving.

### Bug 2 (minor): a damaged byte in FILE is reported without its line
**Input.** `sed '4s/,/,\xb0/' examples/poses.csv > tmp/check.csv`, given as `--check tmp/check.csv`.

**Right answer.** Exit 2, naming `tmp/check.csv:4`, since the ticket says that the message names "any
damaged line".

**What it did.** It exited 2 with just `tmp/check.csv: it isn't UTF-8 text`. A Windows-1252 degree sign
in an ignored column of notes gets the same refusal.

### Gaps, for the owner to decide
Each was seen, and none breaks a stated rule. The worst come first. Unless it says otherwise, the arm is
the example's, with small drawn errors.
- **A remaining miss of any size passes without a warning.** With the device moved 100 mm before FILE
  was measured, one run went from 100.3692 to 100.0002 mm, said "improved", and wrote the file. So did
  95 of 200 such runs, 99 of 200 with FILE in inches, and 149 of 200 with the device bumped 5 mm halfway
  through POSES. With POSES in inches, a pan-tilt head got its file in 198 of 200.
- **A bad fitting row can hide among few poses.** With one row 5 mm off, the file was written with no
  warning in 108 of 200 runs that fitted 16 poses, 49 of 200 with 20, and none with 30.
- **Bad rows among few checking poses decide the outcome.** Two rows 5 mm off among three never got a
  warning, and the file was written in 125 of 200 runs. One among three always got it, and cost a good
  file in 51 of 200. One among the eight poses of a two-joint arm never got it.
- **A file can be worse on your job than the arm file that you gave,** since "before" moves even a
  well-measured tool to suit POSES. With `--only offsets` and a job within 5 degrees, 23 of 238 written
  files were. One showed 1.2464 to 1.1270 mm, where the arm file as given missed by 0.5595.
- **Adding good poses can make the result worse,** since what's revealed goes by the average pose. On an
  arm with 1.2 m links, adding 1,000 poses within 2 degrees to 60 spread ones lost a dimension, took the
  checking miss from 0.040 to 0.111 mm, and had a sound row blamed.
- **A held tool that's wrong bends a joint.** With tool.z 10 mm out, the file had j6.d changed by -9.6 mm.
- **A sound arm can be refused for too large a change.** That's known of a long tool given as zeros (3 of
  100 runs with a 1 m tool). But a pan-tilt head that panned only 5 degrees either way had j1.a changed
  by -146 mm with its tool given to about 10 mm, so a rough position isn't always the cure.
- **If `--check` is given twice, the first file is silently ignored,** though `--hold` and `--only` add
  up. It isn't protected either: `--check a.csv --check b.csv --out a.csv` overwrote a.csv.
- **A seam that's logged in steps under 0.1 is one pose.** 600 rows over 30 degrees were refused with
  "checking needs 3 different poses, but got 1". A pose in both files is refused too (see NOTES.md).
- **An input can be overwritten if `--out` becomes a link to it during the run.**

### What was tried
- About 40,000 runs against a separate simulator, on 16 kinds of arm with 1 to 7 joints. They had exact,
  rough and zero tools, narrow, still and coupled joints, devices pitched 90 degrees, holding and
  `--check`. Written files were read back and compared with the true arm. Chains of up to 60 joints fit.
- `--check` at each limit: 15 and 16 poses, two and three, repeats at 0.1 and 0.101, and whole turns.
  Wild positions in FILE changed neither the corrections nor the frame. 95,000 rows in two files took 24 s.
- FILE as POSES itself, a link, a pipe, a folder, empty, doubled and cut short, with other separators and
  line endings, and with odd names. Also an arm file cut short, a correction file as the arm, and `--out`
  as a link to an input.

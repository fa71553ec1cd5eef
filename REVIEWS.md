# Reviews
Bugs 1, 3 and 4 have since been fixed, as have the unlimited remaining miss and the second `--check`.
Bugs 2 and 5 still stand.

## 2027-01-08, at 716c9dd
Two bugs, of which the second is minor. `--check` kept its rules in every run.

### Bug 1: a rough tool gets a file written that bends a perfect joint
**Input.** The example arm, built exactly to its drawing, with the tool at (60, 25, 90.7) and given
roughly as (50, 30, 100). There are 80 rows with 0.02 mm of noise. Four joints move 10 degrees either
way, and j4 and j6 stay still.

```sh
sed -e 's/^SPANS = .*/SPANS = [10, 10, 10, 0, 10, 0]/' \
    -e 's/^TOOL.*/&; LINKS = [(0,290,0,-90), (-90,0,270,0), (0,0,70,-90), (0,302,0,90), (0,0,0,-90), (180,72,0,0)]/' \
    -e 's/, 3) for span in spans/ + mid, 3) for span, mid in zip(spans, [0, 20, 20, 0, 45, 0])/' \
    test/simulate.py | python3 - 80 0.02 > tmp/poses.csv
sed 's/^tool.*/tool x=50 y=30 z=100/' examples/arm.txt > tmp/arm.txt
tmp/main tmp/arm.txt tmp/poses.csv --out tmp/out.txt
```

**Right answer.** No real gain, and no file. README.md says that "a rough position will do", and that
"finding the tool alone is no improvement, and writes no file". Rule 9 in NOTES.md says the same. These
poses do locate the tool: with `--only tool`, the nominal joints miss the same checking poses by
0.0362 mm, which beats the file's 0.0365. ("Before" is defined by the tool's *revealed* coordinates,
and the program keeps to that wording, but not to the rule that it's there for.)

**What it did.** It exited 0 with no warning, and showed a gain from 1.4814 to 0.0365 mm. It left tool.x
at 50, as not revealed, and changed j5.theta by **+3.4926 degrees**. Over the joints' whole range that
file misses by about 15 mm RMS, on an arm whose joints were perfect. With the tool given as x=45, the same
sound arm is refused, as "too large for a factory error".

It takes poses in which some joints move only about 10 degrees either way, or less. In 12,000 drawn runs
with perfect joints and a rough or zero tool, 29 wrote such a file. Other poses on this arm had j4.d
changed by -14.1 mm. A three-axis arm and a five-axis gantry did it with every joint moving.

### Bug 2 (minor): a damaged byte in FILE is reported without its line
**Input.** `sed '4s/,/,\xb0/' examples/poses.csv > tmp/check.csv`, given as `--check tmp/check.csv`.

**Right answer.** Exit 2, naming `tmp/check.csv:4`, since the ticket says that the message names "any
damaged line".

**What it did.** It exited 2 with just `tmp/check.csv: it isn't UTF-8 text`. A Windows-1252 degree sign
in an ignored column of notes gets the same refusal.

### Gaps, for the owner to decide
Each was seen, and none breaks a stated rule. The worst come first. Unless it says otherwise, the arm is
the example's, with small drawn errors.
- **A remaining miss of any size passes without a warning.** With the device moved 100 mm before FILE
  was measured, one run went from 100.3692 to 100.0002 mm, said "improved", and wrote the file. So did
  95 of 200 such runs, 99 of 200 with FILE in inches, and 149 of 200 with the device bumped 5 mm halfway
  through POSES. With POSES in inches, a pan-tilt head got its file in 198 of 200.
- **A bad fitting row can hide among few poses.** With one row 5 mm off, the file was written with no
  warning in 108 of 200 runs that fitted 16 poses, 49 of 200 with 20, and none with 30.
- **Bad rows among few checking poses decide the outcome.** Two rows 5 mm off among three never got a
  warning, and the file was written in 125 of 200 runs. One among three always got it, and cost a good
  file in 51 of 200. One among the eight poses of a two-joint arm never got it.
- **A file can be worse on your job than the arm file that you gave,** since "before" moves even a
  well-measured tool to suit POSES. With `--only offsets` and a job within 5 degrees, 23 of 238 written
  files were. One showed 1.2464 to 1.1270 mm, where the arm file as given missed by 0.5595.
- **Adding good poses can make the result worse,** since what's revealed goes by the average pose. On an
  arm with 1.2 m links, adding 1,000 poses within 2 degrees to 60 spread ones lost a dimension, took the
  checking miss from 0.040 to 0.111 mm, and had a sound row blamed.
- **A held tool that's wrong bends a joint.** With tool.z 10 mm out, the file had j6.d changed by -9.6 mm.
- **A sound arm can be refused for too large a change.** That's known of a long tool given as zeros (3 of
  100 runs with a 1 m tool). But a pan-tilt head that panned only 5 degrees either way had j1.a changed
  by -146 mm with its tool given to about 10 mm, so a rough position isn't always the cure.
- **If `--check` is given twice, the first file is silently ignored,** though `--hold` and `--only` add
  up. It isn't protected either: `--check a.csv --check b.csv --out a.csv` overwrote a.csv.
- **A seam that's logged in steps under 0.1 is one pose.** 600 rows over 30 degrees were refused with
  "checking needs 3 different poses, but got 1". A pose in both files is refused too (see NOTES.md).
- **An input can be overwritten if `--out` becomes a link to it during the run.**

### What was tried
- About 40,000 runs against a separate simulator, on 16 kinds of arm with 1 to 7 joints. They had exact,
  rough and zero tools, narrow, still and coupled joints, devices pitched 90 degrees, holding and
  `--check`. Written files were read back and compared with the true arm. Chains of up to 60 joints fit.
- `--check` at each limit: 15 and 16 poses, two and three, repeats at 0.1 and 0.101, and whole turns.
  Wild positions in FILE changed neither the corrections nor the frame. 95,000 rows in two files took 24 s.
- FILE as POSES itself, a link, a pipe, a folder, empty, doubled and cut short, with other separators and
  line endings, and with odd names. Also an arm file cut short, a correction file as the arm, and `--out`
  as a link to an input.

## 2027-01-08, a second review, at 03ed445
Three more bugs, of which the last is minor. The code is the same as above, so bugs 1 and 2 still stand.

### Bug 3: positions that are all at one point can get a file, with a frame that's meters out
**Input.** The example arm pivots about its tool, so all 60 measured positions are the same point, give
or take 0.02 mm of noise. The tool is at (60, 25, 90.7), and is given roughly as (50, 30, 100).

```sh
{ sed '/^count/,$d' test/simulate.py; cat <<'END'; } | python3 > tmp/poses.csv
rng = random.Random(19)
print("j1,j2,j3,j4,j5,j6,x,y,z")
for row in range(60):
    q = [0, 20, 10] + [mid + rng.uniform(-30, 30) for mid in (0, 60, 0)]
    for j in [0, 1, 2] * 100:  # The first three joints bring the tool to (400, 0, 300).
        p, nudged = tool_position(q), tool_position(q[:j] + [q[j] + 0.001] + q[j + 1:])
        v = [(b - a) * 1000 for a, b in zip(p, nudged)]
        q[j] += sum(c * (g - a) for c, g, a in zip(v, (400, 0, 300), p)) / sum(c * c for c in v)
    q = [round(a, 3) for a in q]
    print(*q, *(round(a + rng.gauss(0, 0.02), 4) for a in seen_by_device(tool_position(q))), sep=",")
END
sed 's/^tool.*/tool x=50 y=30 z=100/' examples/arm.txt > tmp/arm.txt
tmp/main tmp/arm.txt tmp/poses.csv --out tmp/out.txt
```

**Right answer.** Exit 2, and no file. One point says nothing of how the device is turned, and NOTES.md
refuses poses on one line "since they leave the device's frame open". (Its words are about the *nominal*
tool, but the program also refused 47 of the seeds 0 to 49 with this rough one.) With examples/arm.txt,
these same poses are refused.

**What it did.** It exited 0, showed a gain from 0.3363 to 0.0348 mm, and wrote 19 corrections. It put the
device at (415, -1523, 292) with a roll of -165 degrees, where the truth is (1800, -600, 350) and 1 degree.
With that frame, the file misses by **about 1,070 mm** RMS over the joints' range. The only warning was
that the fit ran out of steps.

In drawn pivots on three six-axis arms, 23 of 360 runs with a rough or zero tool wrote a file. One changed
j1.a by 9 mm and j2.alpha by 3.7 degrees, where the real errors were about 0.5 mm and 0.1 degree. A
straight seam with a turning wrist does it too. On a five-axis gantry, 24 of 120 such seams got a file,
two of them with **no warning at all**, and both of those missed by over 6 m. That gantry also did it twice
with its tool given to about a millimeter.

### Bug 4: holding a correctly measured tool can get a sound arm refused
**Input.** The example arm and its well-spread poses, with the flange tilted by 0.2 degree (j6.alpha). The
tool is a probe that's nearly on the last axis, at (5, 0, 200). It's given exactly, and held.

```sh
sed -e 's/^TOOL.*/TOOL = (5, 0, 200)/' -e 's/(180, 72, 0, 0)/(180, 72, 0, 0.2)/' test/simulate.py |
    python3 - 80 0.02 > tmp/poses.csv
sed 's/^tool.*/tool x=5 y=0 z=200/' examples/arm.txt > tmp/arm.txt
tmp/main tmp/arm.txt tmp/poses.csv --out tmp/out.txt --hold tool
```

**Right answer.** Exit 0, and a file. No dimension is out by more than 0.3 degree or 1.2 mm, and the one
thing that's held is right, as README.md and rule 6 in NOTES.md ask. A correction that's well within the
limits fits just as well: `--hold tool,j6.theta` writes j6.alpha=0.1999, with the same 0.0374 mm miss.
(One dimension may take the whole error of its lookalikes, but this one makes it 40 times as large.)

**What it did.** It changed j6.theta, which is perfect, by **-7.9454 degrees**, called that "too large for a
factory error", told me to check my units, and exited 1. With a tilt of 0.1 degree it wrote the file, with
no warning, and with j6.theta changed by -3.9895 +/- 0.0327. The report does say that this includes any
error in j6.alpha.

A tool that's right on the axis does it too: (0, 0, 200), with j6.a also 3 mm out, had j6.theta changed by
-13.1 degrees. Of 250 drawn six-axis arms with an exact, held tool within 10 mm of the axis, 16 were
refused. With nothing held, so were 4 of 5,000 random chains, all without a tool line.

### Bug 5 (minor): on a small stage, a still slide's jitter reveals dimensions
**Input.** An XYZ stage that's 1 degree out of square. Two slides move 10 mm either way. The third stays
still, but its reading jitters by 0.05 either way.

```sh
printf 'prismatic j%s theta=%s d=0 a=0 alpha=%s\n' 1 0 -90 2 -90 -90 3 0 0 > tmp/arm.txt
python3 > tmp/poses.csv <<'END'
import random
rng, jitter = random.Random(1), 0.05
print("j1,j2,j3,x,y,z")
for row in range(5000):
    u, v, w = (round(rng.uniform(-span, span), 3) for span in (10, 10, jitter))
    point = (0, 0.999848 * v, u + 0.017452 * v)
    print(u, v, w, *(round(each + rng.gauss(0, 0.005), 4) for each in point), sep=",")
END
tmp/main tmp/arm.txt tmp/poses.csv --out tmp/out.txt
```

**Right answer.** j2.theta and j2.alpha stay nominal and are listed, since they only aim the slide that
never moved, and the file corrects j1.alpha. That's what a jitter of 0 gives. README.md says that "jitter of
up to 0.05 either way in the readings reveals no dimension", and this is rule 1 in NOTES.md.

**What it did.** It listed both as revealed, changed them by +22.97 and +24.41 degrees (+/- 0.64), and exited
1 for too large a change. In 1 of 20 runs on a stage half the size, it revealed more and wrote the file.
I didn't see it with 1,000 rows or fewer, or with 25 mm of travel either way.

### More gaps, for the owner to decide
- **A reversed joint or a left-handed device doesn't always make a change too large.** Files were written
  with no warning for a reversed j6 on a large arm (42.76 to 42.51 mm), a left-handed frame on a three-axis
  SCARA (94.66 to 90.53), and a five-axis gantry's angles in radians (122.66 to 121.96, and 27 of 100
  runs). Like the first gap above, these pass because the remaining miss has no limit.
- **Poses taught on a table, with the tool's direction fixed, give a file that's only good there.** With an
  exact tool, all 180 runs wrote one, with no warning. Their median miss over the whole range was 3.8 mm.
  One changed j2.d by -9.9 +/- 0.08 mm, where the real errors were about 0.5.
- **Even a dropout can hide among 24 rows.** One row of zeros, 9999s or -999999s often wasn't named, on arms
  with six or seven joints. The runs that I read exited 1, and blamed the units and the arm file.
- **Without a tool line, a point that's off the last axis can't always be fitted.** With it 1 mm along the
  flange's y, 200 good poses still missed by 1 mm, and nothing suggested adding the line.
- **With the tool held on the last axis, j6.theta can be listed as revealed,** as 0.0000 +/- 5.03 degrees,
  though it can't move that tool. That's bug 4's on-axis case, with `--only offsets`.
- **A log that dwells is slow.** 100 poses of 3,000 rows each hadn't finished after five minutes. NOTES.md
  allows quadratic time.
- **A last row of empty cells, as spreadsheets leave, is refused** as damaged. So is a line with one space.

### What was tried
- About 50,000 runs against a new simulator, on 16 arms and 5,000 random chains, with no crash.
- Poses as a technician would teach them: a cube or a table with the tool's direction fixed, a pivot, a
  seam, one joint at a time, right-angle grids and logged paths.
- Mistakes: reversed joints, wrong zeros, radians, a left-handed frame, positions a row late, and dropouts.
- These showed no bug: calibrating again from a correction file after drift, shuffled and tripled rows,
  moving the device's frame, and a pitch from 1 to 1e-8 degree short of vertical.
- 2,000 CSV layouts with odd notes. All but 19 gave the same report. The eight of those that I read were
  refused, for a heading with a dozen bars (|) in it.
- `--out` as a pipe, a folder, a hard link, a dangling or looping link, other spellings of an input, and the
  file behind standard input. Also a full or closed standard output. No input was harmed.

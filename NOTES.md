# Notes

## Open questions
None.

## Rules that must always hold
1. A dimension that my poses can't reveal, or that I hold, keeps exactly its nominal value, in the fit
   and in the file, and is listed.
2. Repeats of one pose are never used for both fitting and checking, even if they're in two files.
3. No correction file is written unless it does better on the checking poses than my nominal joints do
   with the tool located. A coordinate of the tool that I hold stays nominal there too.
4. The checking poses, whether they're set aside or in my check file, have no say in either fit's
   corrections or device's frame, or in where "before" puts the tool or the device. Holding never
   changes which poses they are.
5. The accuracy that I'm shown as "after" is that of the dimensions in the file.
6. With good poses I get my arm's true dimensions, wherever the measuring device stands, unless I hold
   one that's wrong.
7. No file that I name as an input is ever overwritten, and a correction file is never left half written.
8. Whatever I hold, no correction file is written if the remaining miss is too large, or if a joint's
   dimension has changed by more than its limit in either the held fit or the full fit.
9. A joint is never corrected in place of a coordinate of the tool that my poses locate and I don't hold.

## Other rules
### The command line
- An item of `--hold` or `--only` has to match in case, and a space is part of it. `tool` names nothing
  in an arm with no tool line, and `x`, `y` and `z` name nothing by themselves.
- If `--out` is given twice, the last one counts.

### The input files
- Lines end in LF or CR LF. A line that ends in CR alone is refused.
- Every number is between -1e9 and 1e9.
- Cells may be separated by commas, semicolons or tabs. Columns are matched whatever their case, and
  others are ignored. A joint can't be named x, y, z or tool.
- A damaged row stops the run. So does a quoted cell with a line break and a whole row's separators,
  which is what two ditto marks (") in a column of notes make.
- With `--check`, too few poses in the poses file are reported first, then too few in the check file, and
  then the first row of the check file that repeats a fitting pose.

### Repeats and misses
- A repeat of a repeat is the same pose, so a path that's logged in steps under 0.1 is one pose.
- Each pose has the same weight in the fit and in the accuracy, however often it was measured. For a
  median, a pose's miss is the mean of its measurements', and an even count takes the mean of the middle two.

### Poses on one line
- The nominal tool is on one line if it strays no farther from it than a jitter of 0.1 in each joint would
  take it. If the real tool is on one too, it's the nominal one that's reported.
- The real tool gets the same allowance. It's judged by the measured positions, or if they're noisy, by
  how far they follow the readings. For this the tool is located afresh, even if it's held or the arm has
  no tool line. It's refused only if the nominal joints also keep it within 30 times the allowance.
- Positions that fit twice as well in inches or meters are judged for a line in that unit too, and
  refused only if they're on one in both. They're never converted for the fit.

### What's revealed
- README.md gives two limits on a revealed dimension's standard error. For those, an angle's counts as a
  distance on the arm's longest lever, and the noise is what a trial fit finds. The RMS miss is with the
  tool as it was given, so it can be far above the report's "before".
- A dimension also has to show more than 0.1 degree of jitter in each of the n joints could make it:
  0.0017 times the root of n, in mm of effect of its own for each mm of error, in an average pose. This
  is the tighter limit from 132 / n fitting poses up.
- Of lookalikes, the device's frame takes the error first, and then the tool. Then come theta, a, d,
  alpha and beta, each from the base outward, unless a later one shows much better.
- A joint's dimension stays nominal if fitting it would take a located coordinate of the tool over the
  limits on what's revealed.
- The held fit chooses among the dimensions that aren't held, with the full fit's noise, miss, lever and
  tool position. That's the trial fit's position, even if the tool is held.

### The report
- Each dimension is in exactly one list: revealed, not revealed or held.
- A +/- goes by all that the final fit leaves unexplained, which includes the errors of dimensions that
  stay nominal. So with poses a few degrees apart, it can be several times the nominal arm's RMS miss.
- The device's angles have four decimals, and beyond 2 m from the base, one more for each factor of 10.
- If either fit hasn't settled, there's one warning. One warning names the changes that are too large
  in either fit, once each, in the arm's order.
- A warning names the check file as it was typed. A control character or an invalid byte in that name is
  shown as U+FFFD, since it could make the correction file unreadable.

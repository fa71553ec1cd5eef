# Notes

## Open questions
None.

## Rules that must always hold
1. A dimension that my poses can't reveal keeps exactly its nominal value, and is listed.
2. Repeats of one pose are never used for both fitting and checking, even if they're in two files.
3. No correction file is written unless accuracy on the checking poses improves. With `--check`, those
   are the poses in my FILE.
4. The checking poses have no say in the corrections or in the device's frame.
5. The accuracy that I'm shown as "after" is that of the dimensions in the file.
6. With good poses I get my arm's true dimensions, wherever the measuring device stands, unless I hold
   one that's wrong.
7. No file that I name as an input is ever overwritten, and a correction file is never left half written.
8. No correction file is written if a joint's dimension has changed by more than its limit, in either
   the held fit or the full fit.
9. No correction file is written unless it does better on the checking poses than my nominal joints
   do with the tool located. A coordinate of the tool that I hold stays nominal there too.
10. The checking poses have no say in where "before" puts the tool or the device.
11. A dimension that I hold keeps exactly its nominal value, in the fit and in the file, and is listed.
12. Holding never changes which poses are for checking, and those have no say in either fit.
13. The positions measured in the FILE of `--check` have no say in the corrections, the device's frame
    or where "before" puts the tool.
14. No correction file is written if the remaining miss is too large, whatever I hold.
15. A joint is never corrected in place of a coordinate of the tool that my poses locate and I don't hold.

## Other rules
The owner has settled these:
- If the poses reveal only the sum of several dimensions, such as the offsets along two parallel axes,
  one of them takes the whole correction, and the report says so. The others stay nominal.
- Two measurements are repeats if every joint agrees within 0.1 degree or mm, ignoring whole turns.
  A repeat of a repeat is the same pose, so a path that's logged in steps under 0.1 is one pose.
  Finding repeats may take quadratic time.
- The root mean square (RMS) miss on the checking poses decides improvement. It has to fall by at
  least 0.0001 mm, the last digit of the report. The worst miss is shown, but doesn't decide.
- The noise that a trial fit finds decides what's revealed. The report's +/- goes by all that the
  final fit leaves unexplained, which includes the errors of dimensions that stay nominal. So with
  poses a few degrees apart, a +/- can be several times the nominal arm's RMS miss.
- The held fit chooses what's revealed among the dimensions that aren't held, with the full fit's
  noise, miss, lever and tool position. That's the trial fit's position, even if the tool is held.
- Each dimension is in exactly one list: revealed, not revealed or held.
- If either fit hasn't settled, there's one warning. One warning names the changes that are too large
  in either fit, once each, in the arm's order.
- The full fit doesn't start again from a false minimum, as the held fit does.
- With `--check`, all of POSES is fitted, and it still needs 2n + 4 different poses. FILE needs three,
  which may lie on one line. The warning of a bad checking row names FILE as it was typed.

The rest:
- A dimension is revealed only if its standard error is within both 50 times the measurements' noise
  and the nominal arm's RMS miss. An angle's counts as a distance on the arm's longest lever.
  That miss is with the tool as it was given, so it can be far above the report's "before".
- Nor is it revealed if it shows no more than 0.1 degree of jitter in each of the n joints could make
  it: 0.0017 times the root of n, in mm of effect of its own for each mm of error, in an average
  pose. This is the tighter limit from 132 / n fitting poses up.
- Of dimensions that can't be told apart, the device's frame takes the error first, and then the tool.
  Then come theta, a, d, alpha and beta, each from the base outward, unless a later one shows much better.
- A joint's dimension stays nominal if fitting it would take a located coordinate of the tool over the
  limits on what's revealed.
- An item of `--hold` or `--only` has to match in case, and a space is part of it. `tool` names nothing
  in an arm with no tool line, and `x`, `y` and `z` name nothing by themselves.
- A fit that changes no joint's dimension is no improvement, even if its miss is lower by chance.
- Each pose has the same weight in the fit and in the accuracy, however often it was measured.
- The quarter that's set aside depends only on the joint readings, and not on the order of the rows.
- With `--check`, too few poses in POSES are reported first, then too few in FILE, and then the first
  row of FILE that repeats a pose of POSES.
- If `--out` is given twice, the last one counts.
- In the warning, a control character or an invalid byte in FILE's name is shown as U+FFFD, since it
  could make the correction file unreadable.
- Fitting poses that keep the nominal tool on one line are refused, since they leave the device's frame
  open. So are those that take it no farther from the line than a jitter of 0.1 in each joint would.
- The real tool gets the same allowance. It's judged by the measured positions, or if they're noisy, by
  how far they follow the readings. For this the tool is located afresh, even if it's held or has no line.
  The nominal joints have to keep it within 30 times the allowance, so a seam with a reversed joint or
  wrong units can get a report instead.
- Positions that fit twice as well in inches or meters are judged for a line in that unit too, and
  refused only if they're on one in both. They're never converted for the fit.
- For the median miss, each pose counts once, by the mean miss of its measurements. With an even
  count, it's the mean of the middle two.
- A fit that hasn't settled in 200 steps gets a warning, which is copied into the file and stops nothing.
- No measurement is ever dropped, and a damaged row stops the run. So does a quoted cell with a line
  break and a whole row's separators, which is what two ditto marks (") in a column of notes make.
- In every input, lines end in LF or CR LF. A line that ends in CR alone is refused.
- Every number that's read is between -1e9 and 1e9. Corrected values are rounded to six decimals.
- The device's angles have four decimals, and beyond 2 m from the base, one more for each factor of 10.
- The poses may be separated by commas, semicolons or tabs. Columns are matched whatever their case,
  and others are ignored. A joint can't be named x, y, z or tool.

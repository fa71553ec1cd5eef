Fitted to 12 poses (12 measurements), and checked on 4 poses (4 measurements).

The device's frame, seen from the arm's base
  x=1199.4691  y=-401.5772    z=300.6171    mm
  roll=1.0011  pitch=-1.9987  yaw=159.9244  deg

Revealed by the poses (5)
             nominal    fitted   change     +/-       includes any error in
  j1.a      300.0000  299.6737  -0.3263  0.0110  mm
  j1.alpha    0.0000    0.0271  +0.0271  0.0031  deg
  j1.beta     0.0000   -0.0739  -0.0739  0.0056  deg
  j2.theta    0.0000    5.4954  +5.4954  0.0042  deg
  j2.a      200.0000  199.5724  -0.4276  0.0090  mm

Not revealed, so kept at nominal (5)
  j1.theta  0  deg  can't be told from the device's frame
  j1.d      0  mm   can't be told from the device's frame
  j2.d      0  mm   can't be told from the device's frame
  j2.alpha  0  deg  doesn't move the tool in these poses
  j2.beta   0  deg  doesn't move the tool in these poses

Misses, in mm
                              RMS    mean    worst  on line
  fitting poses, before    9.4656  8.6309  13.3154       13
  fitting poses, after     0.0315  0.0295   0.0508        3
  checking poses, before  10.1913  9.8257  13.2806        5
  checking poses, after    0.0459  0.0432   0.0697        4

Warning: the change in j2.theta is too large for a factory error.
Check the units (mm and degrees), the joints' directions and the arm file.

A change is too large to trust, so out.txt was not written.

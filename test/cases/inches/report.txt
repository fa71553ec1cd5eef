Fitted to 18 poses (18 measurements), and checked on 6 poses (6 measurements).

The device's frame, seen from the arm's base
  x=47.2461    y=-15.7412     z=97.4870     mm
  roll=1.0014  pitch=-2.0000  yaw=160.0080  deg

Revealed by the poses (18)
              nominal     fitted     change     +/-       includes any error in
  j1.a         0.0000    -0.0125    -0.0125  0.0005  mm
  j1.alpha    90.0000    90.0299    +0.0299  0.0000  deg
  j2.theta     0.0000     0.6350    +0.6350  0.0001  deg
  j2.d         0.0000  -104.8157  -104.8157  0.0011  mm   j3.d, j4.d
  j2.a      -425.0000   -16.7884  +408.2116  0.0006  mm
  j2.alpha     0.0000    -0.1027    -0.1027  0.0001  deg
  j2.beta      0.0000     0.0217    +0.0217  0.0001  deg
  j3.theta     0.0000    -1.4625    -1.4625  0.0001  deg
  j3.a      -392.2500   -15.3563  +376.8937  0.0009  mm
  j3.alpha     0.0000     0.1327    +0.1327  0.0002  deg
  j3.beta      0.0000    -0.0495    -0.0495  0.0003  deg
  j4.theta     0.0000     0.6897    +0.6897  0.0003  deg  j4.beta
  j4.a         0.0000    -0.0293    -0.0293  0.0005  mm
  j4.alpha    90.0000    90.0495    +0.0495  0.0006  deg
  j5.theta     0.0000    -0.4452    -0.4452  0.0003  deg  j5.a, j5.beta
  j5.d        94.6500     3.7527   -90.8973  0.0005  mm   j5.alpha
  j6.d        82.3000     3.2160   -79.0840  0.0003  mm
  j6.a         0.0000     0.0109    +0.0109  0.0004  mm

Not revealed, so kept at nominal (12)
  j1.theta       0  deg  can't be told from the device's frame
  j1.d      89.159  mm   can't be told from the device's frame
  j1.beta        0  deg  can't be told from the device's frame
  j3.d           0  mm   can't be told from j2.d
  j4.d      109.15  mm   can't be told from j2.d
  j4.beta        0  deg  can't be told from j4.theta
  j5.a           0  mm   can't be told from j5.theta
  j5.alpha     -90  deg  can't be told from j5.d
  j5.beta        0  deg  can't be told from j5.theta
  j6.theta       0  deg  doesn't move the tool in these poses
  j6.alpha       0  deg  doesn't move the tool in these poses
  j6.beta        0  deg  doesn't move the tool in these poses

Misses, in mm
                               RMS      mean     worst  on line
  fitting poses, before   647.4806  631.3422  863.1477       19
  fitting poses, after      0.0012    0.0010    0.0024       15
  checking poses, before  666.8797  638.3282  922.3701       18
  checking poses, after     0.0017    0.0015    0.0024       20

Warning: the change in j2.d, j2.a, j3.a and 2 more is too large for a factory error.
Check the units (mm and degrees), the joints' directions and the arm file.

A change is too large to trust, so out.txt was not written.

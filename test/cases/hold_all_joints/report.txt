Fitted to 12 poses (12 measurements), and checked on 4 poses (4 measurements).

The device's frame, seen from the arm's base
  x=1199.7895  y=-401.3935    z=301.7798    mm
  roll=0.9968  pitch=-2.0078  yaw=159.9447  deg

Revealed by the poses (2)
          nominal   fitted   change     +/-      includes any error in
  tool.x  40.0000  38.5390  -1.4610  0.0982  mm  j1.a, j1.alpha, j1.beta and 9 more
  tool.y   0.0000   0.9303  +0.9303  0.1148  mm  j1.a, j1.alpha, j1.beta and 10 more

Not revealed, so kept at nominal (1)
  tool.z  20  mm  can't be told from the device's frame

Held at nominal (20)
  j1.theta    0  deg
  j1.d      300  mm
  j1.a      325  mm
  j1.alpha    0  deg
  j1.beta     0  deg
  j2.theta    0  deg
  j2.d        0  mm
  j2.a      275  mm
  j2.alpha  180  deg
  j2.beta     0  deg
  j3.theta    0  deg
  j3.d        0  mm
  j3.a        0  mm
  j3.alpha    0  deg
  j3.beta     0  deg
  j4.theta    0  deg
  j4.d       50  mm
  j4.a        0  mm
  j4.alpha    0  deg
  j4.beta     0  deg

Misses, in mm
                                   RMS    mean   worst  on line
  fitting poses, before         0.4456  0.4142  0.6773        6
  fitting poses, after          0.4456  0.4142  0.6773        6
  checking poses, before        0.6002  0.5709  0.8467       14
  checking poses, after         0.6002  0.5709  0.8467       14
  checking poses, nothing held  0.0329  0.0319  0.0432       14

Accuracy on the checking poses didn't improve, so out.txt was not written.

Fitted to 18 poses (18 measurements), and checked on 6 poses (6 measurements).

The device's frame, seen from the arm's base
  x=1198.8686  y=-403.8901    z=301.3632    mm
  roll=0.9908  pitch=-1.9950  yaw=159.8204  deg

Revealed by the poses (7)
             nominal    fitted   change     +/-       includes any error in
  j2.theta  -90.0000  -89.6552  +0.3448  0.0386  deg  j1.a, j1.alpha, j2.d and 11 more
  j3.theta    0.0000   -0.0672  -0.0672  0.0475  deg  j1.a, j1.alpha, j2.d and 12 more
  j4.theta    0.0000    0.0124  +0.0124  0.0834  deg  j1.a, j1.alpha, j2.d and 11 more
  j5.theta    0.0000   -0.3999  -0.3999  0.0946  deg  j1.a, j1.alpha, j2.d and 11 more
  tool.x     60.0000   58.8945  -1.1055  0.2097  mm   j1.a, j1.alpha, j2.d and 14 more
  tool.y     25.0000   25.8970  +0.8970  0.1710  mm   j1.a, j1.alpha, j2.d and 14 more
  tool.z     90.0000   82.1111  -7.8889  0.1761  mm   j1.a, j1.alpha, j2.d and 14 more

Not revealed, so kept at nominal (2)
  j1.theta    0  deg  can't be told from the device's frame
  j6.theta  180  deg  can't be told from tool.x, tool.y

Held at nominal (24)
  j1.d      290  mm
  j1.a        0  mm
  j1.alpha  -90  deg
  j1.beta     0  deg
  j2.d        0  mm
  j2.a      270  mm
  j2.alpha    0  deg
  j2.beta     0  deg
  j3.d        0  mm
  j3.a       70  mm
  j3.alpha  -90  deg
  j3.beta     0  deg
  j4.d      302  mm
  j4.a        0  mm
  j4.alpha   90  deg
  j4.beta     0  deg
  j5.d        0  mm
  j5.a        0  mm
  j5.alpha  -90  deg
  j5.beta     0  deg
  j6.d       72  mm
  j6.a        0  mm
  j6.alpha    0  deg
  j6.beta     0  deg

Misses, in mm
                                   RMS    mean   worst  on line
  fitting poses, before         2.0028  1.8260  3.3363        4
  fitting poses, after          0.9879  0.9057  1.8436       15
  checking poses, before        2.4595  2.3270  3.8709       24
  checking poses, after         0.9868  0.9466  1.4676       12
  checking poses, nothing held  0.0600  0.0562  0.0880       20

Accuracy on the checking poses improved. Wrote out.txt.

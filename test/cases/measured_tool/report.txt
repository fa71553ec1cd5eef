Fitted to 18 poses (18 measurements), and checked on 6 poses (6 measurements).

The device's frame, seen from the arm's base
  x=1199.1803  y=-401.2075    z=300.0635    mm
  roll=1.0092  pitch=-2.0221  yaw=159.9295  deg

Revealed by the poses (5)
             nominal    fitted   change     +/-       includes any error in
  j2.theta  -90.0000  -89.7773  +0.2227  0.0272  deg  j1.a, j1.alpha, j2.d and 19 more
  j3.theta    0.0000   -0.1148  -0.1148  0.0421  deg  j1.a, j1.alpha, j2.d and 19 more
  j4.theta    0.0000    0.0292  +0.0292  0.0506  deg  j1.a, j1.alpha, j2.d and 14 more
  j5.theta    0.0000   -0.0784  -0.0784  0.0475  deg  j1.a, j1.alpha, j2.d and 20 more
  j6.theta  180.0000  180.3976  +0.3976  0.1056  deg  j1.a, j1.alpha, j2.d and 14 more

Not revealed, so kept at nominal (1)
  j1.theta  0  deg  can't be told from the device's frame

Held at nominal (27)
  j1.d      290  mm
  j1.a        0  mm
  j1.alpha  -90  deg
  j1.beta     0  deg
  j2.d        0  mm
  j2.a      270  mm
  j2.alpha    0  deg
  j2.beta     0  deg
  j3.d        0  mm
  j3.a       70  mm
  j3.alpha  -90  deg
  j3.beta     0  deg
  j4.d      302  mm
  j4.a        0  mm
  j4.alpha   90  deg
  j4.beta     0  deg
  j5.d        0  mm
  j5.a        0  mm
  j5.alpha  -90  deg
  j5.beta     0  deg
  j6.d       72  mm
  j6.a        0  mm
  j6.alpha    0  deg
  j6.beta     0  deg
  tool.x     60  mm
  tool.y     25  mm
  tool.z     90  mm

Misses, in mm
                                   RMS    mean   worst  on line
  fitting poses, before         1.3763  1.2525  2.6071       24
  fitting poses, after          0.7092  0.6338  1.3434       25
  checking poses, before        1.3665  1.3018  1.7616       11
  checking poses, after         0.7810  0.7142  1.0672       19
  checking poses, nothing held  0.0504  0.0461  0.0738       19

Accuracy on the checking poses improved. Wrote out.txt.

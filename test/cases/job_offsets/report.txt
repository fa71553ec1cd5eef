Fitted to 20 poses (20 measurements), and checked on 6 poses (6 measurements).

The device's frame, seen from the arm's base
  x=1198.8126  y=-404.1417    z=300.4628    mm
  roll=0.9736  pitch=-2.0287  yaw=159.8053  deg

Revealed by the poses (7)
             nominal    fitted   change     +/-       includes any error in
  j2.theta  -90.0000  -89.6173  +0.3827  0.0390  deg  j1.a, j1.alpha, j2.d and 13 more
  j3.theta    0.0000   -0.0427  -0.0427  0.0398  deg  j1.a, j1.alpha, j2.a and 11 more
  j4.theta    0.0000    0.0439  +0.0439  0.0685  deg  j1.alpha, j2.d, j2.a and 9 more
  j5.theta    0.0000   -0.4408  -0.4408  0.0789  deg  j1.a, j1.alpha, j2.d and 10 more
  tool.x     60.0000   58.8602  -1.1398  0.1805  mm   j1.a, j1.alpha, j2.alpha and 9 more
  tool.y     25.0000   25.7977  +0.7977  0.1552  mm   j1.a, j1.alpha, j2.d and 14 more
  tool.z     90.0000   90.0868  +0.0868  0.1636  mm   j1.a, j1.alpha, j2.d and 15 more

Not revealed, so kept at nominal (2)
  j1.theta    0  deg  can't be told from the device's frame
  j6.theta  180  deg  can't be told from tool.x, tool.y

Held at nominal (24)
  j1.d      290  mm
  j1.a        0  mm
  j1.alpha  -90  deg
  j1.beta     0  deg
  j2.d        0  mm
  j2.a      270  mm
  j2.alpha    0  deg
  j2.beta     0  deg
  j3.d        0  mm
  j3.a       70  mm
  j3.alpha  -90  deg
  j3.beta     0  deg
  j4.d      302  mm
  j4.a        0  mm
  j4.alpha   90  deg
  j4.beta     0  deg
  j5.d        0  mm
  j5.a        0  mm
  j5.alpha  -90  deg
  j5.beta     0  deg
  j6.d       72  mm
  j6.a        0  mm
  j6.alpha    0  deg
  j6.beta     0  deg

Misses, in mm
                                   RMS    mean   worst  on line
  fitting poses, before         1.9529  1.7958  3.3822        4
  fitting poses, after          0.9721  0.9000  1.8344       15
  checking poses, before        0.7875  0.7602  1.0123        4
  checking poses, after         0.3489  0.3322  0.4545        6
  checking poses, nothing held  0.0390  0.0385  0.0468        5

Accuracy on the checking poses improved. Wrote out.txt.

Fitted to 30 poses (30 measurements), and checked on 10 poses (10 measurements).

The device's frame, seen from the arm's base
  x=1201.3338  y=-395.9491    z=299.8686    mm
  roll=0.9992  pitch=-2.0005  yaw=160.1930  deg

Revealed by the poses (20)
             nominal    fitted   change     +/-       includes any error in
  j1.a        0.0000   -0.1455  -0.1455  0.0079  mm
  j1.alpha  -90.0000  -90.0375  -0.0375  0.0013  deg
  j2.theta  -90.0000  -89.9942  +0.0058  0.0017  deg
  j2.d        0.0000   -0.3938  -0.3938  0.0182  mm   j3.d
  j2.a      270.0000  270.9029  +0.9029  0.0075  mm
  j2.alpha    0.0000   -0.0394  -0.0394  0.0014  deg
  j2.beta     0.0000   -0.1015  -0.1015  0.0012  deg
  j3.theta    0.0000   -0.1996  -0.1996  0.0038  deg  j3.beta
  j3.a       70.0000   70.3404  +0.3404  0.0300  mm
  j3.alpha  -90.0000  -89.9316  +0.0684  0.0019  deg
  j4.theta    0.0000    0.2048  +0.2048  0.0014  deg  j4.beta
  j4.d      302.0000  302.9739  +0.9739  0.0075  mm   j3.beta
  j4.a        0.0000    0.3300  +0.3300  0.0100  mm
  j4.alpha   90.0000   90.1139  +0.1139  0.0039  deg
  j5.d        0.0000   -0.0110  -0.0110  0.3769  mm   j5.theta, j5.beta
  j5.a        0.0000    1.0454  +1.0454  0.0143  mm   j5.theta, j5.beta
  j5.alpha  -90.0000  -89.9211  +0.0789  0.0794  deg  j5.theta, j5.beta
  j6.d       72.0000   72.0082  +0.0082  0.0054  mm   j6.beta, tool.z
  j6.a        0.0000   -0.0017  -0.0017  0.0069  mm   j6.theta, j6.beta, tool.x
  j6.alpha    0.0000    0.2026  +0.2026  0.0020  deg  j6.theta, tool.y

Not revealed, so kept at nominal (10)
  j1.theta    0  deg  can't be told from the device's frame
  j1.d      290  mm   can't be told from the device's frame
  j1.beta     0  deg  can't be told from the device's frame
  j3.d        0  mm   can't be told from j2.d
  j3.beta     0  deg  can't be told from j3.theta, j4.d
  j4.beta     0  deg  can't be told from j4.theta
  j5.theta    0  deg  can't be told from j5.d, j5.a, j5.alpha
  j5.beta     0  deg  can't be told from j5.d, j5.a, j5.alpha
  j6.theta  180  deg  can't be told from j6.a, j6.alpha
  j6.beta     0  deg  can't be told from j6.d, j6.a

Held at nominal (3)
  tool.x    5  mm
  tool.y    0  mm
  tool.z  200  mm

Misses, in mm
                                   RMS    mean   worst  on line
  fitting poses, before         3.0438  2.8043  4.6315       38
  fitting poses, after          0.0311  0.0286  0.0559       14
  checking poses, before        3.4360  3.2305  4.5635        9
  checking poses, after         0.0394  0.0385  0.0502        3
  checking poses, nothing held  0.0394  0.0385  0.0502        3

Accuracy on the checking poses improved. Wrote out.txt.

Fitted to 30 poses (30 measurements), and checked on 10 poses (10 measurements).

The device's frame, seen from the arm's base
  x=1198.6603  y=-403.9840    z=299.2814    mm
  roll=0.9997  pitch=-1.9995  yaw=159.8094  deg

Revealed by the poses (20)
             nominal    fitted   change     +/-       includes any error in
  j1.a        0.0000    0.0269  +0.0269  0.0058  mm
  j1.alpha  -90.0000  -90.0605  -0.0605  0.0008  deg
  j2.theta  -90.0000  -89.9977  +0.0023  0.0012  deg
  j2.d        0.0000   -0.9615  -0.9615  0.0147  mm   j3.d
  j2.a      270.0000  269.2843  -0.7157  0.0056  mm
  j2.alpha    0.0000    0.0168  +0.0168  0.0012  deg
  j2.beta     0.0000    0.0109  +0.0109  0.0007  deg
  j3.theta    0.0000    0.1643  +0.1643  0.0032  deg  j3.beta
  j3.a       70.0000   69.9978  -0.0022  0.0240  mm
  j3.alpha  -90.0000  -90.0057  -0.0057  0.0017  deg
  j4.theta    0.0000    0.0314  +0.0314  0.0012  deg  j4.beta
  j4.d      302.0000  302.0145  +0.0145  0.0068  mm   j3.beta
  j4.a        0.0000    1.1904  +1.1904  0.0083  mm
  j4.alpha   90.0000   90.0153  +0.0153  0.0034  deg
  j5.theta    0.0000   -0.0141  -0.0141  0.0025  deg  j5.a, j5.beta
  j5.d        0.0000    0.5277  +0.5277  0.3513  mm   j5.a
  j5.alpha  -90.0000  -90.1180  -0.1180  0.0742  deg  j5.a
  j6.theta  180.0000  177.9766  -2.0234  0.0721  deg  j6.alpha, tool.y
  j6.d       72.0000   71.9942  -0.0058  0.0053  mm   j6.beta, tool.z
  j6.a        0.0000   -0.0024  -0.0024  0.0060  mm   j6.alpha, j6.beta, tool.x, tool.y

Not revealed, so kept at nominal (9)
  j1.theta    0  deg  can't be told from the device's frame
  j1.d      290  mm   can't be told from the device's frame
  j1.beta     0  deg  can't be told from the device's frame
  j3.d        0  mm   can't be told from j2.d
  j3.beta     0  deg  can't be told from j3.theta, j4.d
  j4.beta     0  deg  can't be told from j4.theta
  j5.a        0  mm   can't be told from j5.theta, j5.d, j5.alpha
  j5.beta     0  deg  can't be told from j5.theta
  j6.beta     0  deg  can't be told from j6.d, j6.a

Held at nominal (4)
  j6.alpha    0  deg
  tool.x      5  mm
  tool.y      0  mm
  tool.z    200  mm

Misses, in mm
                                   RMS    mean   worst  on line
  fitting poses, before         1.4677  1.3807  2.4833       20
  fitting poses, after          0.0290  0.0266  0.0605       28
  checking poses, before        1.1778  1.0425  1.9196        8
  checking poses, after         0.0239  0.0212  0.0397       29
  checking poses, nothing held  0.0239  0.0212  0.0397       29

Accuracy on the checking poses improved. Wrote out.txt.

# A small six-axis arm, from its drawing, in mm and degrees
revolute j1 theta=0   d=290 a=0   alpha=-90
revolute j2 theta=-90 d=0   a=270 alpha=0
revolute j3 theta=0   d=0   a=70  alpha=-90
revolute j4 theta=0   d=302 a=0   alpha=90
revolute j5 theta=0   d=0   a=0   alpha=-90
revolute j6 theta=180 d=72  a=0   alpha=0

# The reflector, from the flange
tool x=60 y=25 z=90

revolute j1 theta=0.0 d=89.159 a=0.0 alpha=90.0 beta=0.0
revolute j2 theta=0.0 d=0.0 a=-425.0 alpha=0.0 beta=0.0
revolute j3 theta=0.0 d=0.0 a=-392.25 alpha=0.0 beta=0.0
revolute j4 theta=0.0 d=109.15 a=0.0 alpha=90.0 beta=0.0
revolute j5 theta=0.0 d=94.65 a=0.0 alpha=-90.0 beta=0.0
revolute j6 theta=0.0 d=82.3 a=0.0 alpha=0.0 beta=0.0

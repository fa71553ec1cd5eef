revolute j1 theta=0.0 d=0.0 a=900.0 alpha=0.0 beta=0.0
revolute j2 theta=0.0 d=0.0 a=60.0 alpha=0.0 beta=0.0

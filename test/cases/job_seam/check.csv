point;z;y;x;j3;j2;j1
start;-310.313507;-87.989983;1149.658375;40.0;75.0;30.0
middle;-250.400558;-86.944956;1151.691219;40.0;75.0;90.0
end;-190.426515;-85.894597;1153.807781;40.0;75.0;150.0

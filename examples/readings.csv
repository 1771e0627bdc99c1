time,vehicle,wheel,sensor,pressure_kpa,temperature_c
2026-10-01 07:00,van-7,FL,7A01,234,14
2026-10-01 07:00,van-7,FR,7A02,233,14
2026-10-01 07:00,van-7,RL,7A03,234,14
2026-10-01 07:00,van-7,RR,7A04,233,14
2026-10-01 16:00,van-7,FL,7A01,266,39
2026-10-01 16:00,van-7,FR,7A02,265,39
2026-10-01 16:00,van-7,RL,7A03,265,39
2026-10-01 16:00,van-7,RR,7A04,265,39
2026-10-02 07:00,van-7,FL,7A01,235,16
2026-10-02 07:00,van-7,FR,7A02,236,16
2026-10-02 07:00,van-7,RL,7A03,235,16
2026-10-02 07:00,van-7,RR,7A04,235,16
2026-10-02 16:00,van-7,FL,7A01,263,38
2026-10-02 16:00,van-7,FR,7A02,263,38
2026-10-02 16:00,van-7,RL,7A03,263,38
2026-10-02 16:00,van-7,RR,7A04,264,38
2026-10-03 07:00,van-7,FL,7A01,232,13
2026-10-03 07:00,van-7,FR,7A02,232,13
2026-10-03 07:00,van-7,RL,7A03,231,13
2026-10-03 07:00,van-7,RR,7A04,232,13
2026-10-03 16:00,van-7,FL,7A01,266,39
2026-10-03 16:00,van-7,FR,7A02,265,39
2026-10-03 16:00,van-7,RL,7A03,265,39
2026-10-03 16:00,van-7,RR,7A04,264,39
2026-10-04 07:00,van-7,FL,7A01,229,12
2026-10-04 07:00,van-7,FR,7A02,230,12
2026-10-04 07:00,van-7,RL,7A03,232,12
2026-10-04 07:00,van-7,RR,7A04,229,12
2026-10-04 16:00,van-7,FL,7A01,267,40
2026-10-04 16:00,van-7,FR,7A02,266,40
2026-10-04 16:00,van-7,RL,7A03,267,40
2026-10-04 16:00,van-7,RR,7A04,267,40
2026-10-05 07:00,van-7,FL,7A01,234,15
2026-10-05 07:00,van-7,FR,7A02,234,15
2026-10-05 07:00,van-7,RL,7A03,234,15
2026-10-05 07:00,van-7,RR,7A04,234,15
2026-10-05 16:00,van-7,FL,7A01,264,38
2026-10-05 16:00,van-7,FR,7A02,265,38
2026-10-05 16:00,van-7,RL,7A03,263,38
2026-10-05 16:00,van-7,RR,7A04,263,38
2026-10-06 07:00,van-7,FL,7A01,228,11
2026-10-06 07:00,van-7,FR,7A02,231,11
2026-10-06 07:00,van-7,RL,7A03,228,11
2026-10-06 07:00,van-7,RR,7A04,229,11
2026-10-06 16:00,van-7,FL,7A01,264,37
2026-10-06 16:00,van-7,FR,7A02,261,37
2026-10-06 16:00,van-7,RL,7A03,263,37
2026-10-06 16:00,van-7,RR,7A04,262,37
2026-10-07 07:00,van-7,FL,7A01,230,13
2026-10-07 07:00,van-7,FR,7A02,231,13
2026-10-07 07:00,van-7,RL,7A03,230,13
2026-10-07 07:00,van-7,RR,7A04,231,13
2026-10-07 16:00,van-7,FL,7A01,266,39
2026-10-07 16:00,van-7,FR,7A02,263,39
2026-10-07 16:00,van-7,RL,7A03,266,39
2026-10-07 16:00,van-7,RR,7A04,265,39
2026-10-08 07:00,van-7,FL,7A01,230,12
2026-10-08 07:00,van-7,FR,7A02,229,12
2026-10-08 07:00,van-7,RL,7A03,231,12
2026-10-08 07:00,van-7,RR,7A04,230,12
2026-10-08 16:00,van-7,FL,7A01,263,38
2026-10-08 16:00,van-7,FR,7A02,263,38
2026-10-08 16:00,van-7,RL,7A03,263,38
2026-10-08 16:00,van-7,RR,7A04,262,38
2026-10-09 07:00,van-7,FL,7A01,234,17
2026-10-09 07:00,van-7,FR,7A02,233,17
2026-10-09 07:00,van-7,RL,7A03,235,17
2026-10-09 07:00,van-7,RR,7A04,235,17
2026-10-09 16:00,van-7,FL,7A01,262,39
2026-10-09 16:00,van-7,FR,7A02,264,39
2026-10-09 16:00,van-7,RL,7A03,264,39
2026-10-09 16:00,van-7,RR,7A04,265,39
2026-10-10 07:00,van-7,FL,7A01,226,12
2026-10-10 07:00,van-7,FR,7A02,231,12
2026-10-10 07:00,van-7,RL,7A03,230,12
2026-10-10 07:00,van-7,RR,7A04,228,12
2026-10-10 16:00,van-7,FL,7A01,263,42
2026-10-10 16:00,van-7,FR,7A02,268,42
2026-10-10 16:00,van-7,RL,7A03,267,42
2026-10-10 16:00,van-7,RR,7A04,268,42
2026-10-11 07:00,van-7,FL,7A01,220,11
2026-10-11 07:00,van-7,FR,7A02,227,11
2026-10-11 07:00,van-7,RL,7A03,228,11
2026-10-11 07:00,van-7,RR,7A04,229,11
2026-10-11 16:00,van-7,FL,7A01,251,37
2026-10-11 16:00,van-7,FR,7A02,262,37
2026-10-11 16:00,van-7,RL,7A03,261,37
2026-10-11 16:00,van-7,RR,7A04,262,37
2026-10-12 07:00,van-7,FL,7A01,222,15
2026-10-12 07:00,van-7,FR,7A02,232,15
2026-10-12 07:00,van-7,RL,7A03,232,15
2026-10-12 07:00,van-7,RR,7A04,232,15
2026-10-12 16:00,van-7,FL,7A01,252,39
2026-10-12 16:00,van-7,FR,7A02,264,39
2026-10-12 16:00,van-7,RL,7A03,263,39
2026-10-12 16:00,van-7,RR,7A04,263,39
2026-10-13 07:00,van-7,FL,7A01,213,10
2026-10-13 07:00,van-7,FR,7A02,227,10
2026-10-13 07:00,van-7,RL,7A03,227,10
2026-10-13 07:00,van-7,RR,7A04,227,10
2026-10-13 16:00,van-7,FL,7A01,242,34
2026-10-13 16:00,van-7,FR,7A02,258,34
2026-10-13 16:00,van-7,RL,7A03,257,34
2026-10-13 16:00,van-7,RR,7A04,256,34
2026-10-14 07:00,van-7,FL,7A01,213,12
2026-10-14 07:00,van-7,FR,7A02,228,12
2026-10-14 07:00,van-7,RL,7A03,229,12
2026-10-14 07:00,van-7,RR,7A04,229,12
2026-10-14 16:00,van-7,FL,7A01,242,38
2026-10-14 16:00,van-7,FR,7A02,264,38
2026-10-14 16:00,van-7,RL,7A03,263,38
2026-10-14 16:00,van-7,RR,7A04,264,38
2026-10-15 07:00,van-7,FL,7A01,208,12
2026-10-15 07:00,van-7,FR,7A02,228,12
2026-10-15 07:00,van-7,RL,7A03,228,12
2026-10-15 07:00,van-7,RR,7A04,229,12
2026-10-15 16:00,van-7,FL,7A01,239,38
2026-10-15 16:00,van-7,FR,7A02,262,38
2026-10-15 16:00,van-7,RL,7A03,263,38
2026-10-15 16:00,van-7,RR,7A04,263,38
2026-10-16 07:00,van-7,FL,7A01,204,11
2026-10-16 07:00,van-7,FR,7A02,228,11
2026-10-16 07:00,van-7,RL,7A03,229,11
2026-10-16 07:00,van-7,RR,7A04,228,11
2026-10-16 16:00,van-7,FL,7A01,231,35
2026-10-16 16:00,van-7,FR,7A02,258,35
2026-10-16 16:00,van-7,RL,7A03,258,35
2026-10-16 16:00,van-7,RR,7A04,259,35
2026-10-17 07:00,van-7,FL,7A01,202,13
2026-10-17 07:00,van-7,FR,7A02,230,13
2026-10-17 07:00,van-7,RL,7A03,230,13
2026-10-17 07:00,van-7,RR,7A04,230,13
2026-10-17 16:00,van-7,FL,7A01,229,36
2026-10-17 16:00,van-7,FR,7A02,259,36
2026-10-17 16:00,van-7,RL,7A03,260,36
2026-10-17 16:00,van-7,RR,7A04,261,36
2026-10-18 07:00,van-7,FL,7A01,197,12
2026-10-18 07:00,van-7,FR,7A02,229,12
2026-10-18 07:00,van-7,RL,7A03,228,12
2026-10-18 07:00,van-7,RR,7A04,229,12
2026-10-18 16:00,van-7,FL,7A01,227,38
2026-10-18 16:00,van-7,FR,7A02,261,38
2026-10-18 16:00,van-7,RL,7A03,261,38
2026-10-18 16:00,van-7,RR,7A04,262,38
2026-10-19 07:00,van-7,FL,7A01,192,9
2026-10-19 07:00,van-7,FR,7A02,226,9
2026-10-19 07:00,van-7,RL,7A03,225,9
2026-10-19 07:00,van-7,RR,7A04,227,9
2026-10-19 16:00,van-7,FL,7A01,264,36
2026-10-19 16:00,van-7,FR,7A02,259,36
2026-10-19 16:00,van-7,RL,7A03,258,36
2026-10-19 16:00,van-7,RR,7A04,261,36
2026-10-20 07:00,van-7,FL,7A01,228,12
2026-10-20 07:00,van-7,FR,7A02,229,12
2026-10-20 07:00,van-7,RL,7A03,227,12
2026-10-20 07:00,van-7,RR,7A04,228,12
2026-10-20 16:00,van-7,FL,7A01,256,34
2026-10-20 16:00,van-7,FR,7A02,258,34
2026-10-20 16:00,van-7,RL,7A03,257,34
2026-10-20 16:00,van-7,RR,7A04,257,34
2026-10-21 07:00,van-7,FL,7A01,222,9
2026-10-21 07:00,van-7,FR,7A02,225,9
2026-10-21 07:00,van-7,RL,7A03,225,9
2026-10-21 07:00,van-7,RR,7A04,226,9
2026-10-21 16:00,van-7,FL,7A01,253,34
2026-10-21 16:00,van-7,FR,7A02,256,34
2026-10-21 16:00,van-7,RL,7A03,258,34
2026-10-21 16:00,van-7,RR,7A04,257,34
2026-10-22 07:00,van-7,FL,7A01,224,14
2026-10-22 07:00,van-7,FR,7A02,231,14
2026-10-22 07:00,van-7,RL,7A03,231,14
2026-10-22 07:00,van-7,RR,7A04,230,14
2026-10-22 16:00,van-7,FL,7A01,246,34
2026-10-22 16:00,van-7,FR,7A02,257,34
2026-10-22 16:00,van-7,RL,7A03,256,34
2026-10-22 16:00,van-7,RR,7A04,256,34
2026-10-23 07:00,van-7,FL,7A01,217,10
2026-10-23 07:00,van-7,FR,7A02,225,10
2026-10-23 07:00,van-7,RL,7A03,226,10
2026-10-23 07:00,van-7,RR,7A04,226,10
2026-10-23 16:00,van-7,FL,7A01,246,37
2026-10-23 16:00,van-7,FR,7A02,259,37
2026-10-23 16:00,van-7,RL,7A03,260,37
2026-10-23 16:00,van-7,RR,7A04,261,37
2026-10-24 07:00,van-7,FL,7A01,215,13
2026-10-24 07:00,van-7,FR,7A02,230,13
2026-10-24 07:00,van-7,RL,7A03,229,13
2026-10-24 07:00,van-7,RR,7A04,229,13
2026-10-24 16:00,van-7,FL,7A01,239,32
2026-10-24 16:00,van-7,FR,7A02,255,32
2026-10-24 16:00,van-7,RL,7A03,255,32
2026-10-24 16:00,van-7,RR,7A04,256,32
2026-10-25 07:00,van-7,FL,7A01,207,8
2026-10-25 07:00,van-7,FR,7A02,223,8
2026-10-25 07:00,van-7,RL,7A03,223,8
2026-10-25 07:00,van-7,RR,7A04,224,8
2026-10-25 16:00,van-7,RR,7A01,238,36
2026-10-25 16:00,van-7,FR,7A02,258,36
2026-10-25 16:00,van-7,RL,7A03,260,36
2026-10-25 16:00,van-7,FL,7A04,258,36
2026-10-26 07:00,van-7,RR,7A01,208,12
2026-10-26 07:00,van-7,FR,7A02,227,12
2026-10-26 07:00,van-7,RL,7A03,228,12
2026-10-26 07:00,van-7,FL,7A04,227,12
2026-10-26 16:00,van-7,RR,7A01,236,37
2026-10-26 16:00,van-7,FR,7A02,260,37
2026-10-26 16:00,van-7,RL,7A03,260,37
2026-10-26 16:00,van-7,FL,7A04,261,37
2026-10-27 07:00,van-7,RR,7A01,204,11
2026-10-27 07:00,van-7,FR,7A02,227,11
2026-10-27 07:00,van-7,RL,7A03,226,11
2026-10-27 07:00,van-7,FL,7A04,227,11
2026-10-27 16:00,van-7,RR,7A01,230,35
2026-10-27 16:00,van-7,FR,7A02,259,35
2026-10-27 16:00,van-7,RL,7A03,258,35
2026-10-27 16:00,van-7,FL,7A04,257,35
2026-10-28 07:00,van-7,RR,7A01,198,10
2026-10-28 07:00,van-7,FR,7A02,225,10
2026-10-28 07:00,van-7,RL,7A03,226,10
2026-10-28 07:00,van-7,FL,7A04,225,10
2026-10-28 16:00,van-7,RR,7A01,225,35
2026-10-28 16:00,van-7,FR,7A02,257,35
2026-10-28 16:00,van-7,RL,7A03,256,35
2026-10-28 16:00,van-7,FL,7A04,257,35
2026-10-29 07:00,van-7,RR,7A01,191,6
2026-10-29 07:00,van-7,FR,7A02,222,6
2026-10-29 07:00,van-7,RL,7A03,221,6
2026-10-29 07:00,van-7,FL,7A04,220,6
2026-10-29 16:00,van-7,RR,7A01,224,36
2026-10-29 16:00,van-7,FR,7A02,258,36
2026-10-29 16:00,van-7,RL,7A03,260,36
2026-10-29 16:00,van-7,FL,7A04,258,36
2026-10-30 07:00,van-7,RR,7A01,191,9
2026-10-30 07:00,van-7,FR,7A02,225,9
2026-10-30 07:00,van-7,RL,7A03,225,9
2026-10-30 07:00,van-7,FL,7A04,223,9
2026-10-30 16:00,van-7,RR,7A01,214,31
2026-10-30 16:00,van-7,FR,7A02,251,31
2026-10-30 16:00,van-7,RL,7A03,252,31
2026-10-30 16:00,van-7,FL,7A04,251,31
2026-10-31 07:00,van-7,RR,7A01,189,11
2026-10-31 07:00,van-7,FR,7A02,227,11
2026-10-31 07:00,van-7,RL,7A03,226,11
2026-10-31 07:00,van-7,FL,7A04,226,11
2026-10-31 16:00,van-7,RR,7A01,259,34
2026-10-31 16:00,van-7,FR,7A02,255,34
2026-10-31 16:00,van-7,RL,7A03,256,34
2026-10-31 16:00,van-7,FL,7A04,255,34
2026-11-01 07:00,van-7,RR,7A01,232,13
2026-11-01 07:00,van-7,FR,7A02,229,13
2026-11-01 07:00,van-7,RL,7A03,229,13
2026-11-01 07:00,van-7,FL,7A04,227,13
2026-11-01 16:00,van-7,RR,7A01,256,31
2026-11-01 16:00,van-7,FR,7A02,251,31
2026-11-01 16:00,van-7,RL,7A03,252,31
2026-11-01 16:00,van-7,FL,7A04,252,31
2026-11-02 07:00,van-7,RR,7A01,226,9
2026-11-02 07:00,van-7,FR,7A02,223,9
2026-11-02 07:00,van-7,RL,7A03,223,9
2026-11-02 07:00,van-7,FL,7A04,223,9
2026-11-02 16:00,van-7,RR,7A01,254,29
2026-11-02 16:00,van-7,FR,7A02,250,29
2026-11-02 16:00,van-7,RL,7A03,249,29
2026-11-02 16:00,van-7,FL,7A04,249,29
2026-11-03 07:00,van-7,RR,7A01,227,9
2026-11-03 07:00,van-7,FR,7A02,223,9
2026-11-03 07:00,van-7,RL,7A03,224,9
2026-11-03 07:00,van-7,FL,7A04,223,9
2026-11-03 16:00,van-7,RR,7A01,256,32
2026-11-03 16:00,van-7,FR,7A02,253,32
2026-11-03 16:00,van-7,RL,7A03,252,32
2026-11-03 16:00,van-7,FL,7A04,253,32
2026-11-04 07:00,van-7,RR,7A01,229,10
2026-11-04 07:00,van-7,FR,7A02,226,10
2026-11-04 07:00,van-7,RL,7A03,225,10
2026-11-04 07:00,van-7,FL,7A04,225,10
2026-11-04 16:00,van-7,RR,7A01,257,32
2026-11-04 16:00,van-7,FR,7A02,252,32
2026-11-04 16:00,van-7,RL,7A03,253,32
2026-11-04 16:00,van-7,FL,7A04,253,32
2026-11-05 07:00,van-7,RR,7A01,203,-12
2026-11-05 07:00,van-7,FR,7A02,200,-12
2026-11-05 07:00,van-7,RL,7A03,199,-12
2026-11-05 07:00,van-7,FL,7A04,200,-12
2026-11-05 16:00,van-7,RR,7A01,241,18
2026-11-05 16:00,van-7,FR,7A02,237,18
2026-11-05 16:00,van-7,RL,7A03,236,18
2026-11-05 16:00,van-7,FL,7A04,237,18
2026-11-06 07:00,van-7,RR,7A01,207,-8
2026-11-06 07:00,van-7,FR,7A02,203,-8
2026-11-06 07:00,van-7,RL,7A03,204,-8
2026-11-06 07:00,van-7,FL,7A04,203,-8
2026-11-06 16:00,van-7,RR,7A01,239,18
2026-11-06 16:00,van-7,FR,7A02,234,18
2026-11-06 16:00,van-7,RL,7A03,236,18
2026-11-06 16:00,van-7,FL,7A04,237,18
2026-11-07 07:00,van-7,RR,7A01,202,-13
2026-11-07 07:00,van-7,FR,7A02,198,-13
2026-11-07 07:00,van-7,RL,7A03,198,-13
2026-11-07 07:00,van-7,FL,7A04,198,-13
2026-11-07 16:00,van-7,RR,7A01,238,16
2026-11-07 16:00,van-7,FR,7A02,235,16
2026-11-07 16:00,van-7,RL,7A03,235,16
2026-11-07 16:00,van-7,FL,7A04,235,16
2026-11-08 07:00,van-7,RR,7A01,224,6
2026-11-08 07:00,van-7,FR,7A02,221,6
2026-11-08 07:00,van-7,RL,7A03,221,6
2026-11-08 07:00,van-7,FL,7A04,219,6
2026-11-08 16:00,van-7,RR,7A01,256,33
2026-11-08 16:00,van-7,FR,7A02,254,33
2026-11-08 16:00,van-7,RL,7A03,254,33
2026-11-08 16:00,van-7,FL,7A04,253,33
2026-11-09 07:00,van-7,RR,7A01,221,4
2026-11-09 07:00,van-7,FR,7A02,218,4
2026-11-09 07:00,van-7,RL,7A03,217,4
2026-11-09 07:00,van-7,FL,7A04,217,4
2026-11-09 16:00,van-7,RR,7A01,251,28
2026-11-09 16:00,van-7,FR,7A02,247,28
2026-11-09 16:00,van-7,RL,7A03,247,28
2026-11-09 16:00,van-7,FL,7A04,248,28
2026-11-10 07:00,van-7,RR,7A01,220,5
2026-11-10 07:00,van-7,FR,7A02,218,5
2026-11-10 07:00,van-7,RL,7A03,216,5
2026-11-10 07:00,van-7,FL,7A04,218,5
2026-11-10 16:00,van-7,RR,7A01,259,34
2026-11-10 16:00,van-7,FR,7A02,255,34
2026-11-10 16:00,van-7,RL,7A03,252,34
2026-11-10 16:00,van-7,FL,7A04,253,34
2026-11-11 07:00,van-7,RR,7A01,225,7
2026-11-11 07:00,van-7,FR,7A02,220,7
2026-11-11 07:00,van-7,RL,7A03,217,7
2026-11-11 07:00,van-7,FL,7A04,220,7
2026-11-11 16:00,van-7,RR,7A01,256,32
2026-11-11 16:00,van-7,FR,7A02,252,32
2026-11-11 16:00,van-7,RL,7A03,246,32
2026-11-11 16:00,van-7,FL,7A04,252,32
2026-11-12 07:00,van-7,RR,7A01,220,4
2026-11-12 07:00,van-7,FR,7A02,218,4
2026-11-12 07:00,van-7,RL,7A03,211,4
2026-11-12 07:00,van-7,FL,7A04,216,4
2026-11-12 16:00,van-7,RR,7A01,257,33
2026-11-12 16:00,van-7,FR,7A02,254,33
2026-11-12 16:00,van-7,RL,7A03,247,33
2026-11-12 16:00,van-7,FL,7A04,253,33
2026-11-13 07:00,van-7,RR,7A01,222,6
2026-11-13 07:00,van-7,FR,7A02,218,6
2026-11-13 07:00,van-7,RL,7A03,212,6
2026-11-13 07:00,van-7,FL,7A04,220,6
2026-11-13 16:00,van-7,RR,7A01,259,35
2026-11-13 16:00,van-7,FR,7A02,255,35
2026-11-13 16:00,van-7,RL,7A03,246,35
2026-11-13 16:00,van-7,FL,7A04,255,35
2026-11-14 07:00,van-7,RR,7A01,222,7
2026-11-14 07:00,van-7,FR,7A02,220,7
2026-11-14 07:00,van-7,RL,7A03,211,7
2026-11-14 07:00,van-7,FL,7A04,219,7
2026-11-14 16:00,van-7,RR,7A01,252,29
2026-11-14 16:00,van-7,FR,7A02,249,29
2026-11-14 16:00,van-7,RL,7A03,238,29
2026-11-14 16:00,van-7,FL,7A04,248,29
2026-11-15 07:00,van-7,RR,7A01,221,6
2026-11-15 07:00,van-7,FR,7A02,217,6
2026-11-15 07:00,van-7,RL,7A03,207,6
2026-11-15 07:00,van-7,FL,7A04,218,6
2026-11-15 16:00,van-7,RR,7A01,251,29
2026-11-15 16:00,van-7,FR,7A02,248,29
2026-11-15 16:00,van-7,RL,7A03,234,29
2026-11-15 16:00,van-7,FL,7A04,247,29
2026-11-16 07:00,van-7,RR,7A01,226,8
2026-11-16 07:00,van-7,FR,7A02,221,8
2026-11-16 07:00,van-7,RL,7A03,207,8
2026-11-16 07:00,van-7,FL,7A04,221,8
2026-11-16 16:00,van-7,RR,7A01,254,31
2026-11-16 16:00,van-7,FR,7A02,251,31
2026-11-16 16:00,van-7,RL,7A03,234,31
2026-11-16 16:00,van-7,FL,7A04,250,31
2026-11-17 07:00,van-7,RR,7A01,220,5
2026-11-17 07:00,van-7,FR,7A02,217,5
2026-11-17 07:00,van-7,RL,7A03,202,5
2026-11-17 07:00,van-7,FL,7A04,218,5
2026-11-17 16:00,van-7,RR,7A01,256,33
2026-11-17 16:00,van-7,FR,7A02,251,33
2026-11-17 16:00,van-7,RL,7A03,258,33
2026-11-17 16:00,van-7,FL,7A04,251,33
2026-11-18 07:00,van-7,RR,7A01,222,6
2026-11-18 07:00,van-7,FR,7A02,218,6
2026-11-18 07:00,van-7,RL,7A03,222,6
2026-11-18 07:00,van-7,FL,7A04,217,6
2026-11-18 16:00,van-7,RR,7A01,254,31
2026-11-18 16:00,van-7,FR,7A02,250,31
2026-11-18 16:00,van-7,RL,7A03,254,31
2026-11-18 16:00,van-7,FL,7A04,251,31
2026-11-19 07:00,van-7,RR,7A01,217,3
2026-11-19 07:00,van-7,FR,7A02,213,3
2026-11-19 07:00,van-7,RL,7A03,217,3
2026-11-19 07:00,van-7,FL,7A04,215,3
2026-11-19 16:00,van-7,RR,7A01,255,32
2026-11-19 16:00,van-7,FR,7A02,251,32
2026-11-19 16:00,van-7,RL,7A03,253,32
2026-11-19 16:00,van-7,FL,7A04,250,32
2026-11-20 07:00,van-7,RR,7A01,222,6
2026-11-20 07:00,van-7,FR,7A02,217,6
2026-11-20 07:00,van-7,RL,7A03,219,6
2026-11-20 07:00,van-7,FL,7A04,219,6
2026-11-20 16:00,van-7,RR,7A01,250,28
2026-11-20 16:00,van-7,FR,7A02,246,28
2026-11-20 16:00,van-7,RL,7A03,245,28
2026-11-20 16:00,van-7,FL,7A04,246,28
2026-11-21 07:00,van-7,RR,7A01,218,3
2026-11-21 07:00,van-7,FR,7A02,215,3
2026-11-21 07:00,van-7,RL,7A03,213,3
2026-11-21 07:00,van-7,FL,7A04,214,3
2026-11-21 16:00,van-7,RR,7A01,253,30
2026-11-21 16:00,van-7,FR,7A02,247,30
2026-11-21 16:00,van-7,RL,7A03,247,30
2026-11-21 16:00,van-7,FL,7A04,248,30
2026-11-22 07:00,van-7,RR,7A01,217,3
2026-11-22 07:00,van-7,FR,7A02,213,3
2026-11-22 07:00,van-7,RL,7A03,209,3
2026-11-22 07:00,van-7,FL,7A04,214,3
2026-11-22 16:00,van-7,RR,7A01,251,29
2026-11-22 16:00,van-7,FR,7A02,247,29
2026-11-22 16:00,van-7,RL,7A03,242,29
2026-11-22 16:00,van-7,FL,7A04,247,29
2026-11-23 07:00,van-7,RR,7A01,224,9
2026-11-23 07:00,van-7,FR,7A02,220,9
2026-11-23 07:00,van-7,RL,7A03,215,9
2026-11-23 07:00,van-7,FL,7A04,220,9
2026-11-23 16:00,van-7,RR,7A01,252,30
2026-11-23 16:00,van-7,FR,7A02,249,30
2026-11-23 16:00,van-7,RL,7A03,242,30
2026-11-23 16:00,van-7,FL,7A04,248,30
2026-11-24 07:00,van-7,RR,7A01,218,4
2026-11-24 07:00,van-7,FR,7A02,213,4
2026-11-24 07:00,van-7,RL,7A03,207,4
2026-11-24 07:00,van-7,FL,7A04,215,4
2026-11-24 16:00,van-7,RR,7A01,252,30
2026-11-24 16:00,van-7,FR,7A02,247,30
2026-11-24 16:00,van-7,RL,7A03,240,30
2026-11-24 16:00,van-7,FL,7A04,248,30
2026-11-25 07:00,van-7,RR,7A01,220,5
2026-11-25 07:00,van-7,FR,7A02,215,5
2026-11-25 07:00,van-7,RL,7A03,207,5
2026-11-25 07:00,van-7,FL,7A04,216,5
2026-11-25 16:00,van-7,RR,7A01,256,34
2026-11-25 16:00,van-7,FR,7A02,252,34
2026-11-25 16:00,van-7,RL,7A03,242,34
2026-11-25 16:00,van-7,FL,7A04,251,34
2026-11-26 07:00,van-7,RR,7A01,222,8
2026-11-26 07:00,van-7,FR,7A02,219,8
2026-11-26 07:00,van-7,RL,7A03,207,8
2026-11-26 07:00,van-7,FL,7A04,220,8
2026-11-26 16:00,van-7,RR,7A01,247,26
2026-11-26 16:00,van-7,FR,7A02,242,26
2026-11-26 16:00,van-7,RL,7A03,230,26
2026-11-26 16:00,van-7,FL,7A04,242,26
2026-11-27 07:00,van-7,RR,7A01,220,5
2026-11-27 07:00,van-7,FR,7A02,216,5
2026-11-27 07:00,van-7,RL,7A03,203,5
2026-11-27 07:00,van-7,FL,7A04,216,5
2026-11-27 16:00,van-7,RR,7A01,253,32
2026-11-27 16:00,van-7,FR,7A02,249,32
2026-11-27 16:00,van-7,RL,7A03,234,32
2026-11-27 16:00,van-7,FL,7A04,250,32
2026-11-28 07:00,van-7,RR,7A01,218,4
2026-11-28 07:00,van-7,FR,7A02,214,4
2026-11-28 07:00,van-7,RL,7A03,199,4
2026-11-28 07:00,van-7,FL,7A04,215,4
2026-11-28 16:00,van-7,RR,7A01,255,33
2026-11-28 16:00,van-7,FR,7A02,251,33
2026-11-28 16:00,van-7,RL,7A03,234,33
2026-11-28 16:00,van-7,FL,7A04,252,33
2026-11-29 07:00,van-7,RR,7A01,217,3
2026-11-29 07:00,van-7,FR,7A02,214,3
2026-11-29 07:00,van-7,RL,7A03,197,3
2026-11-29 07:00,van-7,FL,7A04,214,3
2026-11-29 16:00,van-7,RR,7A01,249,28
2026-11-29 16:00,van-7,FR,7A02,246,28
2026-11-29 16:00,van-7,RL,7A03,227,28
2026-11-29 16:00,van-7,FL,7A04,246,28

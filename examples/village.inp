[TITLE]
A village with a pumped supply, a ring main and a low zone

[JUNCTIONS]
;ID      Elev   Demand  Pattern
 Works   1402
 Main1   1410   0.15    HOMES
 Main2   1418
 Square  1425   0.4     SHOPS
 Ring1   1424   0.1     HOMES
 Ring2   1421   0.2     HOMES
 Church  1420   0.3     HOMES
 Ring3   1422   0.25    HOMES
 Lane1   1419   0.05    HOMES
 Lane2   1417   0.07    HOMES
 School  1423
 Clinic  1426   0.6     SHOPS
 Low1    1390
 Low2    1386   0.12    HOMES
 Low3    1381   0.08    HOMES

[RESERVOIRS]
 Dam     1400

[TANKS]
;ID      Elev   Level  Min  Max  Diameter  MinVol
 Tower   1460   3      0.5  5    8         0

[PIPES]
;ID   Node1   Node2   Length  Diameter  Roughness  MinorLoss  Status
 P1   Works   Main1   420     200       130        0          Open
 P2   Main1   Main2   310     200       130        0.5        Open
 P3   Main2   Square  150     160       140        0          Open
 P4   Square  Tower   240     200       130        0          Open
 P5   Square  Ring1   80      110       140        0          Open
 P6   Ring1   Ring2   95      110       140        0          Open
 P7   Ring2   Church  60      110       140        0          Open
 P8   Church  Ring3   130     110       140        0          Open
 P9   Ring3   Square  70      90        120        0          Open
 P10  Ring2   Lane1   35      50        140        0          Open
 P11  Lane1   Lane2   28      50        140        0          Open
 P12  Ring3   School  45      75        140        0          Open
 P13  Square  Clinic  55      75        140        0          Open
 P14  Low1    Low2    90      75        140        0          Open
 P15  Low2    Low3    40      50        140        0          Open

[PUMPS]
 Pump1   Dam     Works   HEAD Duty

[VALVES]
 PRV1    Church  Low1    100  PRV  25  0

[DEMANDS]
 School  0.35   SHOPS   ;school
 School  0.02   HOMES   ;caretaker

[PATTERNS]
 HOMES   0.4  1.6  1.0  1.0  1.5  0.5
 SHOPS   0.1  0.9  2.0  2.0  0.9  0.1

[CURVES]
 Duty    12   70

[CONTROLS]
 LINK Pump1 CLOSED IF NODE Tower ABOVE 4.8

[RULES]
 RULE 1
 IF JUNCTION Clinic PRESSURE BELOW 35
 THEN PUMP Pump1 STATUS IS OPEN

[TIMES]
 Duration          24:00
 Pattern Timestep  4:00

[OPTIONS]
 Units     LPS
 Headloss  H-W

[COORDINATES]
 Dam     -900   0
 Works   -880   0
 Main1   -460   0
 Main2   -150   0
 Square  0      0
 Tower   0      240
 Clinic  40     40
 Ring1   80     0
 Ring2   120    -85
 Church  90     -135
 Ring3   0      -70
 Lane1   155    -85
 Lane2   183    -85
 School  -45    -70
 Low1    90     -145
 Low2    90     -235
 Low3    130    -235

[VERTICES]
 P8      20     -135

[END]

stope,fired_at,fired_tonnes,tolerance_tonnes
1040 North 1,2026-12-28 18:00,120,6
1040 North 2,2027-01-04 06:00,4200,210
1040 South 1,2027-01-02 18:00,2650,130
1065 East 3,2027-01-03 06:00,5100,250
1065 West 4,2027-01-05 18:00,3875.5,190
1090 North 1,2027-01-06 06:00,6400,320

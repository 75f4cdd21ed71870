load,drawn_at,loader,tonnes,stope
B2101,2027-01-02 07:05,LHD-03,13.3,1040 North 1
B2102,2027-01-02 07:11,LHD-03,13.5,1040 North 1
B2103,2027-01-02 07:17,LHD-03,12.9,1040 North 1
B2104,2027-01-02 07:23,LHD-03,14.9,1040 North 1
B2105,2027-01-02 07:29,LHD-03,13.8,1040 North 1
B2106,2027-01-02 07:35,LHD-03,14.1,1040 North 1
B2107,2027-01-02 07:41,LHD-03,13.0,1040 North 1
B2108,2027-01-02 07:47,LHD-03,12.8,1040 North 1
B2109,2027-01-03 08:12,LHD-03,12.8,
B2110,2027-01-03 08:21,LHD-03,12.6,
B2111,2027-01-03 09:40,LHD-07,13.8,1065 East 3
B2112,2027-01-03 09:52,LHD-07,14.3,
B2113,2027-01-04 05:48,LHD-11,13.5,
B2114,2027-01-04 10:05,LHD-11,12.7,1040 South 1
B2115,2027-01-04 10:17,LHD-11,13.3,
B2116,2027-01-05 14:30,LHD-03,14.2,1040 North 2
B2117,2027-01-05 14:41,LHD-03,14.3,
B2118,2027-01-05 17:55,LHD-07,13.7,
B2119,2027-01-06 09:02,LHD-07,13.4,
B2120,2027-01-06 11:26,LHD-11,13.1,

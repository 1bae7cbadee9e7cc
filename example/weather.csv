time,azimuth,elevation
2027-01-06T10:08:00Z,20.00,0.00
2027-01-06T10:11:30Z,42.00,19.00
2027-01-06T10:15:00Z,95.00,32.00
2027-01-06T10:18:30Z,148.00,19.00
2027-01-06T10:22:00Z,170.00,0.00

time,azimuth,elevation
2027-01-06T10:00:00Z,197.20,0.05
2027-01-06T10:00:48Z,200.00,3.08
2027-01-06T10:01:18Z,202.16,5.18
2027-01-06T10:01:48Z,204.75,7.47
2027-01-06T10:02:18Z,207.92,10.00
2027-01-06T10:02:48Z,211.85,12.80
2027-01-06T10:03:18Z,216.81,15.92
2027-01-06T10:03:48Z,223.19,19.34
2027-01-06T10:04:18Z,231.45,22.94
2027-01-06T10:04:48Z,242.06,26.37
2027-01-06T10:05:18Z,255.16,29.00
2027-01-06T10:05:48Z,270.00,30.00
2027-01-06T10:06:18Z,284.84,29.00
2027-01-06T10:06:48Z,297.94,26.37
2027-01-06T10:07:18Z,308.55,22.94
2027-01-06T10:07:48Z,316.81,19.34
2027-01-06T10:08:18Z,323.19,15.92
2027-01-06T10:08:48Z,328.15,12.80
2027-01-06T10:09:18Z,332.08,10.00
2027-01-06T10:09:48Z,335.25,7.47
2027-01-06T10:10:18Z,337.84,5.18
2027-01-06T10:10:48Z,340.00,3.08
2027-01-06T10:11:36Z,342.80,0.05

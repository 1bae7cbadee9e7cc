time,azimuth,elevation
2027-01-06T11:35:00Z,150.37,0.00
2027-01-06T11:36:06Z,150.47,4.57
2027-01-06T11:36:36Z,150.52,7.03
2027-01-06T11:37:06Z,150.59,9.82
2027-01-06T11:37:36Z,150.68,13.09
2027-01-06T11:38:06Z,150.80,17.02
2027-01-06T11:38:36Z,150.96,21.94
2027-01-06T11:39:06Z,151.20,28.35
2027-01-06T11:39:36Z,151.61,37.12
2027-01-06T11:40:06Z,152.41,49.59
2027-01-06T11:40:36Z,154.82,67.30
2027-01-06T11:41:06Z,240.00,88.00
2027-01-06T11:41:36Z,325.18,67.30
2027-01-06T11:42:06Z,327.59,49.59
2027-01-06T11:42:36Z,328.39,37.12
2027-01-06T11:43:06Z,328.80,28.35
2027-01-06T11:43:36Z,329.04,21.94
2027-01-06T11:44:06Z,329.20,17.02
2027-01-06T11:44:36Z,329.32,13.09
2027-01-06T11:45:06Z,329.41,9.82
2027-01-06T11:45:36Z,329.48,7.03
2027-01-06T11:46:06Z,329.53,4.57
2027-01-06T11:47:12Z,329.63,0.00

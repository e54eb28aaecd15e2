time,flow
2026-05-04 00:00,4.02
2026-05-04 00:15,4.01
2026-05-04 00:30,4.02
2026-05-04 00:45,3.96
2026-05-04 01:00,3.97
2026-05-04 01:15,3.99
2026-05-04 01:30,4.02
2026-05-04 01:45,4.09
2026-05-04 02:00,3.94
2026-05-04 02:15,3.98
2026-05-04 02:30,4.05
2026-05-04 02:45,3.92
2026-05-04 03:00,3.99
2026-05-04 03:15,3.96
2026-05-04 03:30,4.00
2026-05-04 03:45,4.00
2026-05-04 04:00,3.97
2026-05-04 04:15,3.99
2026-05-04 04:30,3.97
2026-05-04 04:45,3.95
2026-05-04 05:00,4.00
2026-05-04 05:15,3.98
2026-05-04 05:30,4.03
2026-05-04 05:45,3.99
2026-05-04 06:00,4.02
2026-05-04 06:15,4.05
2026-05-04 06:30,4.01
2026-05-04 06:45,4.00
2026-05-04 07:00,4.01
2026-05-04 07:15,3.98
2026-05-04 07:30,4.05
2026-05-04 07:45,4.05
2026-05-04 08:00,3.99
2026-05-04 08:15,4.01
2026-05-04 08:30,3.94
2026-05-04 08:45,4.04
2026-05-04 09:00,4.04
2026-05-04 09:15,4.02
2026-05-04 09:30,3.94
2026-05-04 09:45,3.90
2026-05-04 10:00,4.00
2026-05-04 10:15,3.99
2026-05-04 10:30,4.05
2026-05-04 10:45,3.95
2026-05-04 11:00,4.03
2026-05-04 11:15,4.01
2026-05-04 11:30,4.07
2026-05-04 11:45,4.00
2026-05-04 12:00,4.01
2026-05-04 12:15,3.96
2026-05-04 12:30,4.02
2026-05-04 12:45,4.00
2026-05-04 13:00,4.01
2026-05-04 13:15,4.01
2026-05-04 13:30,3.98
2026-05-04 13:45,4.01
2026-05-04 14:00,4.14
2026-05-04 14:15,4.03
2026-05-04 14:30,3.96
2026-05-04 14:45,4.00
2026-05-04 15:00,4.04
2026-05-04 15:15,4.01
2026-05-04 15:30,4.08
2026-05-04 15:45,3.96
2026-05-04 16:00,4.01
2026-05-04 16:15,4.03
2026-05-04 16:30,4.08
2026-05-04 16:45,4.01
2026-05-04 17:00,3.98
2026-05-04 17:15,4.00
2026-05-04 17:30,3.97
2026-05-04 17:45,3.94
2026-05-04 18:00,4.00
2026-05-04 18:15,4.08
2026-05-04 18:30,3.95
2026-05-04 18:45,4.05
2026-05-04 19:00,3.95
2026-05-04 19:15,3.95
2026-05-04 19:30,3.95
2026-05-04 19:45,4.09
2026-05-04 20:00,4.00
2026-05-04 20:15,12.38
2026-05-04 20:30,18.24
2026-05-04 20:45,22.07
2026-05-04 21:00,24.40
2026-05-04 21:15,25.72
2026-05-04 21:30,25.75
2026-05-04 21:45,25.14
2026-05-04 22:00,25.04
2026-05-04 22:15,24.00
2026-05-04 22:30,22.75
2026-05-04 22:45,21.18
2026-05-04 23:00,20.01
2026-05-04 23:15,18.76
2026-05-04 23:30,17.39
2026-05-04 23:45,16.10
2026-05-05 00:00,15.11
2026-05-05 00:15,13.97
2026-05-05 00:30,12.85
2026-05-05 00:45,11.86
2026-05-05 01:00,11.19
2026-05-05 01:15,10.20
2026-05-05 01:30,9.62
2026-05-05 01:45,8.93
2026-05-05 02:00,8.36
2026-05-05 02:15,7.80
2026-05-05 02:30,7.49
2026-05-05 02:45,6.98
2026-05-05 03:00,6.69
2026-05-05 03:15,6.25
2026-05-05 03:30,6.06
2026-05-05 03:45,5.74
2026-05-05 04:00,5.52
2026-05-05 04:15,5.44
2026-05-05 04:30,5.22
2026-05-05 04:45,5.11
2026-05-05 05:00,4.91
2026-05-05 05:15,4.78
2026-05-05 05:30,4.65
2026-05-05 05:45,4.58
2026-05-05 06:00,4.56
2026-05-05 06:15,4.45
2026-05-05 06:30,4.38
2026-05-05 06:45,4.41
2026-05-05 07:00,4.34
2026-05-05 07:15,4.24
2026-05-05 07:30,4.16
2026-05-05 07:45,4.27
2026-05-05 08:00,4.18
2026-05-05 08:15,4.22
2026-05-05 08:30,4.06
2026-05-05 08:45,4.11
2026-05-05 09:00,4.05
2026-05-05 09:15,4.06
2026-05-05 09:30,4.08
2026-05-05 09:45,4.03
2026-05-05 10:00,4.03
2026-05-05 10:15,4.03
2026-05-05 10:30,4.02
2026-05-05 10:45,4.09
2026-05-05 11:00,4.08
2026-05-05 11:15,4.05
2026-05-05 11:30,4.02
2026-05-05 11:45,3.99
2026-05-05 12:00,3.95
2026-05-05 12:15,4.01
2026-05-05 12:30,3.99
2026-05-05 12:45,3.97
2026-05-05 13:00,3.90
2026-05-05 13:15,4.05
2026-05-05 13:30,3.95
2026-05-05 13:45,3.95
2026-05-05 14:00,4.09
2026-05-05 14:15,4.03
2026-05-05 14:30,3.97
2026-05-05 14:45,4.03
2026-05-05 15:00,4.05
2026-05-05 15:15,4.00
2026-05-05 15:30,4.03
2026-05-05 15:45,3.97
2026-05-05 16:00,4.00
2026-05-05 16:15,4.05
2026-05-05 16:30,3.95
2026-05-05 16:45,4.07
2026-05-05 17:00,3.98
2026-05-05 17:15,4.10
2026-05-05 17:30,4.05
2026-05-05 17:45,4.09
2026-05-05 18:00,3.99
2026-05-05 18:15,3.97
2026-05-05 18:30,3.98
2026-05-05 18:45,4.03
2026-05-05 19:00,4.02
2026-05-05 19:15,4.02
2026-05-05 19:30,4.09
2026-05-05 19:45,4.05
2026-05-05 20:00,4.02
2026-05-05 20:15,3.97
2026-05-05 20:30,4.04
2026-05-05 20:45,3.98
2026-05-05 21:00,4.03
2026-05-05 21:15,3.98
2026-05-05 21:30,4.01
2026-05-05 21:45,3.99
2026-05-05 22:00,4.12
2026-05-05 22:15,3.98
2026-05-05 22:30,3.98
2026-05-05 22:45,3.94
2026-05-05 23:00,4.05
2026-05-05 23:15,3.94
2026-05-05 23:30,3.99
2026-05-05 23:45,3.98
2026-05-06 00:00,4.03
2026-05-06 00:15,4.02
2026-05-06 00:30,4.02
2026-05-06 00:45,3.95
2026-05-06 01:00,4.02
2026-05-06 01:15,3.97
2026-05-06 01:30,4.08
2026-05-06 01:45,4.10
2026-05-06 02:00,4.01
2026-05-06 02:15,4.04
2026-05-06 02:30,4.01
2026-05-06 02:45,3.94
2026-05-06 03:00,4.03
2026-05-06 03:15,4.06
2026-05-06 03:30,4.08
2026-05-06 03:45,3.94
2026-05-06 04:00,4.03
2026-05-06 04:15,4.04
2026-05-06 04:30,4.03
2026-05-06 04:45,3.95
2026-05-06 05:00,3.99
2026-05-06 05:15,3.98
2026-05-06 05:30,4.04
2026-05-06 05:45,3.97
2026-05-06 06:00,3.97
2026-05-06 06:15,4.04
2026-05-06 06:30,4.06
2026-05-06 06:45,3.97
2026-05-06 07:00,3.96
2026-05-06 07:15,4.04
2026-05-06 07:30,4.06
2026-05-06 07:45,3.95
2026-05-06 08:00,3.98
2026-05-06 08:15,4.00
2026-05-06 08:30,4.02
2026-05-06 08:45,3.99
2026-05-06 09:00,4.07
2026-05-06 09:15,4.00
2026-05-06 09:30,4.03
2026-05-06 09:45,3.99
2026-05-06 10:00,4.00
2026-05-06 10:15,3.98
2026-05-06 10:30,3.95
2026-05-06 10:45,4.00
2026-05-06 11:00,3.99
2026-05-06 11:15,3.99
2026-05-06 11:30,3.91
2026-05-06 11:45,4.00
2026-05-06 12:00,3.98
2026-05-06 12:15,4.02
2026-05-06 12:30,3.98
2026-05-06 12:45,4.08
2026-05-06 13:00,4.03
2026-05-06 13:15,4.00
2026-05-06 13:30,3.95
2026-05-06 13:45,3.98
2026-05-06 14:00,4.00
2026-05-06 14:15,4.03
2026-05-06 14:30,3.98
2026-05-06 14:45,4.05
2026-05-06 15:00,4.10
2026-05-06 15:15,4.01
2026-05-06 15:30,4.02
2026-05-06 15:45,3.96
2026-05-06 16:00,3.98
2026-05-06 16:15,3.98
2026-05-06 16:30,4.02
2026-05-06 16:45,4.00
2026-05-06 17:00,4.08
2026-05-06 17:15,3.99
2026-05-06 17:30,3.95
2026-05-06 17:45,4.07
2026-05-06 18:00,4.03
2026-05-06 18:15,4.07
2026-05-06 18:30,4.01
2026-05-06 18:45,4.03
2026-05-06 19:00,3.95
2026-05-06 19:15,3.97
2026-05-06 19:30,4.02
2026-05-06 19:45,4.02
2026-05-06 20:00,4.06
2026-05-06 20:15,4.01
2026-05-06 20:30,4.05
2026-05-06 20:45,3.96
2026-05-06 21:00,4.02
2026-05-06 21:15,4.03
2026-05-06 21:30,3.95
2026-05-06 21:45,3.96
2026-05-06 22:00,4.04
2026-05-06 22:15,4.02
2026-05-06 22:30,4.01
2026-05-06 22:45,3.98
2026-05-06 23:00,3.97
2026-05-06 23:15,3.96
2026-05-06 23:30,4.02
2026-05-06 23:45,3.93
2026-05-07 00:00,4.00

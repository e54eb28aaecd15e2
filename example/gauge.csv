time,flow
2026-05-04 00:00,38.0
2026-05-04 00:15,38.0
2026-05-04 00:30,38.2
2026-05-04 00:45,38.2
2026-05-04 01:00,38.0
2026-05-04 01:15,37.9
2026-05-04 01:30,38.0
2026-05-04 01:45,38.1
2026-05-04 02:00,38.1
2026-05-04 02:15,38.0
2026-05-04 02:30,37.9
2026-05-04 02:45,37.9
2026-05-04 03:00,38.0
2026-05-04 03:15,37.8
2026-05-04 03:30,37.9
2026-05-04 03:45,37.9
2026-05-04 04:00,38.2
2026-05-04 04:15,39.7
2026-05-04 04:30,47.3
2026-05-04 04:45,54.6
2026-05-04 05:00,55.5
2026-05-04 05:15,55.5
2026-05-04 05:30,55.8
2026-05-04 05:45,55.7
2026-05-04 06:00,56.0
2026-05-04 06:15,55.6
2026-05-04 06:30,55.5
2026-05-04 06:45,55.8
2026-05-04 07:00,55.5
2026-05-04 07:15,55.5
2026-05-04 07:30,55.4
2026-05-04 07:45,55.5
2026-05-04 08:00,55.7
2026-05-04 08:15,55.8
2026-05-04 08:30,55.6
2026-05-04 08:45,55.6
2026-05-04 09:00,55.7
2026-05-04 09:15,57.5
2026-05-04 09:30,63.7
2026-05-04 09:45,69.2
2026-05-04 10:00,70.7
2026-05-04 10:15,70.9
2026-05-04 10:30,69.9
2026-05-04 10:45,70.1
2026-05-04 11:00,70.4
2026-05-04 11:15,70.3
2026-05-04 11:30,69.9
2026-05-04 11:45,70.4
2026-05-04 12:00,70.6
2026-05-04 12:15,70.4
2026-05-04 12:30,70.3
2026-05-04 12:45,70.7
2026-05-04 13:00,70.4
2026-05-04 13:15,70.5
2026-05-04 13:30,70.3
2026-05-04 13:45,70.6
2026-05-04 14:00,70.3
2026-05-04 14:15,71.5
2026-05-04 14:30,74.7
2026-05-04 14:45,81.7
2026-05-04 15:00,85.5
2026-05-04 15:15,87.6
2026-05-04 15:30,87.3
2026-05-04 15:45,87.4
2026-05-04 16:00,87.5
2026-05-04 16:15,87.2
2026-05-04 16:30,87.3
2026-05-04 16:45,87.3
2026-05-04 17:00,87.6
2026-05-04 17:15,87.5
2026-05-04 17:30,87.6
2026-05-04 17:45,87.3
2026-05-04 18:00,87.0
2026-05-04 18:15,87.3
2026-05-04 18:30,87.7
2026-05-04 18:45,86.8
2026-05-04 19:00,87.2
2026-05-04 19:15,84.8
2026-05-04 19:30,75.3
2026-05-04 19:45,66.4
2026-05-04 20:00,64.7
2026-05-04 20:15,73.8
2026-05-04 20:30,78.8
2026-05-04 20:45,82.9
2026-05-04 21:00,85.5
2026-05-04 21:15,86.4
2026-05-04 21:30,86.3
2026-05-04 21:45,86.3
2026-05-04 22:00,85.6
2026-05-04 22:15,84.6
2026-05-04 22:30,83.5
2026-05-04 22:45,82.2
2026-05-04 23:00,81.0
2026-05-04 23:15,79.5
2026-05-04 23:30,77.9
2026-05-04 23:45,77.2
2026-05-05 00:00,75.2
2026-05-05 00:15,74.5
2026-05-05 00:30,73.1
2026-05-05 00:45,72.7
2026-05-05 01:00,71.7
2026-05-05 01:15,68.9
2026-05-05 01:30,61.8
2026-05-05 01:45,53.9
2026-05-05 02:00,51.7
2026-05-05 02:15,51.4
2026-05-05 02:30,50.9
2026-05-05 02:45,50.6
2026-05-05 03:00,50.3
2026-05-05 03:15,50.0
2026-05-05 03:30,49.1
2026-05-05 03:45,49.2
2026-05-05 04:00,49.1
2026-05-05 04:15,48.7
2026-05-05 04:30,48.3
2026-05-05 04:45,48.7
2026-05-05 05:00,48.4
2026-05-05 05:15,48.0
2026-05-05 05:30,47.7
2026-05-05 05:45,48.0
2026-05-05 06:00,47.8
2026-05-05 06:15,47.5
2026-05-05 06:30,47.7
2026-05-05 06:45,47.7
2026-05-05 07:00,47.5
2026-05-05 07:15,49.5
2026-05-05 07:30,55.1
2026-05-05 07:45,61.1
2026-05-05 08:00,61.9
2026-05-05 08:15,62.3
2026-05-05 08:30,62.5
2026-05-05 08:45,62.3
2026-05-05 09:00,62.4
2026-05-05 09:15,62.3
2026-05-05 09:30,62.5
2026-05-05 09:45,62.4
2026-05-05 10:00,62.5
2026-05-05 10:15,62.1
2026-05-05 10:30,62.2
2026-05-05 10:45,61.8
2026-05-05 11:00,62.4
2026-05-05 11:15,62.1
2026-05-05 11:30,62.3
2026-05-05 11:45,62.7
2026-05-05 12:00,62.3
2026-05-05 12:15,60.4
2026-05-05 12:30,53.0
2026-05-05 12:45,45.8
2026-05-05 13:00,44.7
2026-05-05 13:15,44.9
2026-05-05 13:30,44.6
2026-05-05 13:45,44.4
2026-05-05 14:00,44.6
2026-05-05 14:15,44.5
2026-05-05 14:30,44.9
2026-05-05 14:45,44.6
2026-05-05 15:00,44.5
2026-05-05 15:15,45.0
2026-05-05 15:30,44.5
2026-05-05 15:45,44.7
2026-05-05 16:00,44.6
2026-05-05 16:15,44.7
2026-05-05 16:30,44.5
2026-05-05 16:45,44.3
2026-05-05 17:00,44.5
2026-05-05 17:15,
2026-05-05 17:30,
2026-05-05 17:45,
2026-05-05 18:00,
2026-05-05 18:15,
2026-05-05 18:30,
2026-05-05 18:45,
2026-05-05 19:00,
2026-05-05 19:15,
2026-05-05 19:30,
2026-05-05 19:45,
2026-05-05 20:00,61.6
2026-05-05 20:15,62.0
2026-05-05 20:30,62.5
2026-05-05 20:45,62.3
2026-05-05 21:00,61.6
2026-05-05 21:15,61.8
2026-05-05 21:30,61.8
2026-05-05 21:45,61.9
2026-05-05 22:00,62.0
2026-05-05 22:15,62.1
2026-05-05 22:30,62.3
2026-05-05 22:45,61.4
2026-05-05 23:00,61.3
2026-05-05 23:15,61.5
2026-05-05 23:30,61.6
2026-05-05 23:45,61.5
2026-05-06 00:00,61.8
2026-05-06 00:15,63.0
2026-05-06 00:30,68.7
2026-05-06 00:45,73.9
2026-05-06 01:00,75.4
2026-05-06 01:15,74.9
2026-05-06 01:30,75.3
2026-05-06 01:45,75.2
2026-05-06 02:00,75.1
2026-05-06 02:15,75.2
2026-05-06 02:30,74.6
2026-05-06 02:45,75.4
2026-05-06 03:00,75.1
2026-05-06 03:15,75.5
2026-05-06 03:30,75.0
2026-05-06 03:45,74.6
2026-05-06 04:00,75.3
2026-05-06 04:15,73.2
2026-05-06 04:30,68.3
2026-05-06 04:45,62.6
2026-05-06 05:00,61.2
2026-05-06 05:15,61.5
2026-05-06 05:30,61.4
2026-05-06 05:45,61.3
2026-05-06 06:00,62.0
2026-05-06 06:15,61.4
2026-05-06 06:30,61.1
2026-05-06 06:45,61.2
2026-05-06 07:00,61.2
2026-05-06 07:15,61.3
2026-05-06 07:30,61.5
2026-05-06 07:45,61.7
2026-05-06 08:00,61.5
2026-05-06 08:15,65.8
2026-05-06 08:30,82.5
2026-05-06 08:45,98.1
2026-05-06 09:00,102.0
2026-05-06 09:15,102.1
2026-05-06 09:30,102.2
2026-05-06 09:45,101.7
2026-05-06 10:00,102.1
2026-05-06 10:15,102.0
2026-05-06 10:30,102.1
2026-05-06 10:45,102.7
2026-05-06 11:00,101.3
2026-05-06 11:15,102.4
2026-05-06 11:30,102.0
2026-05-06 11:45,102.6
2026-05-06 12:00,101.2
2026-05-06 12:15,102.6
2026-05-06 12:30,101.3
2026-05-06 12:45,102.0
2026-05-06 13:00,102.0
2026-05-06 13:15,101.8
2026-05-06 13:30,101.8
2026-05-06 13:45,101.9
2026-05-06 14:00,103.0
2026-05-06 14:15,103.0
2026-05-06 14:30,102.6
2026-05-06 14:45,103.4
2026-05-06 15:00,103.0
2026-05-06 15:15,103.1
2026-05-06 15:30,102.6
2026-05-06 15:45,103.3
2026-05-06 16:00,101.6
2026-05-06 16:15,102.4
2026-05-06 16:30,102.7
2026-05-06 16:45,102.3
2026-05-06 17:00,103.1
2026-05-06 17:15,103.0
2026-05-06 17:30,102.8
2026-05-06 17:45,101.5
2026-05-06 18:00,102.6
2026-05-06 18:15,102.8
2026-05-06 18:30,102.4
2026-05-06 18:45,102.5
2026-05-06 19:00,102.3
2026-05-06 19:15,103.2
2026-05-06 19:30,101.9
2026-05-06 19:45,102.1
2026-05-06 20:00,103.1
2026-05-06 20:15,101.9
2026-05-06 20:30,102.1
2026-05-06 20:45,101.7
2026-05-06 21:00,101.4
2026-05-06 21:15,102.2
2026-05-06 21:30,102.4
2026-05-06 21:45,101.9
2026-05-06 22:00,102.5
2026-05-06 22:15,101.4
2026-05-06 22:30,102.0
2026-05-06 22:45,102.3
2026-05-06 23:00,101.8
2026-05-06 23:15,101.7
2026-05-06 23:30,102.4
2026-05-06 23:45,101.8
2026-05-07 00:00,102.8

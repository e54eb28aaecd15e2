time,gate,opening
2026-05-04 00:00,North,0.5
2026-05-04 00:00,South,0.5
2026-05-04 03:00,North,1
2026-05-04 08:00,South,1
2026-05-04 13:00,North,1.25
2026-05-04 13:20,North,1.5
2026-05-04 18:00,South,0.25
2026-05-05 01:00,North,1
2026-05-05 06:00,South,0.75
2026-05-05 11:00,North,0.5
2026-05-05 17:00,North,1
2026-05-06 07:00,South,2.25
2026-05-06 12:00,North,1.02
2026-05-06 17:00,North,0.5

time,level
2026-05-04 00:00,212.40
2026-05-04 12:00,212.30
2026-05-05 00:00,212.21
2026-05-05 12:00,212.11
2026-05-06 00:00,212.02
2026-05-06 12:00,211.92
2026-05-07 00:00,211.82

month,index
2026-07,201.4
2026-08,202.9
2026-09,203.5
2026-10,205.0
2026-11,205.8
2026-12,207.1

melt: LDPE 190 C
serial: D-110
bore_mm: 1.0
barrel_mm: 15

# mm/min  MPa
2         2.96
10        6.56
50        13.88

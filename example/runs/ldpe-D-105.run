melt: LDPE 190 C
serial: D-105
bore_mm: 1.0
barrel_mm: 15

# mm/min  MPa
2         1.95
10        4.32
50        9.26

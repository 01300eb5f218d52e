melt: LDPE 190 C
serial: D-120
bore_mm: 1.0
barrel_mm: 15

# mm/min  MPa
2         4.99
10        11.05
50        23.11

# serial  bore (mm)  length (mm)
D-105     1.0        5.0
D-110     1.0        10.0
D-120     1.0        20.0

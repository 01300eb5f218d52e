# serial  bore (mm)  length (mm)
A5        1.0        5
A10       1          10.0   # a comment
	A20 1.000 2e1
TWIN10    1          10
B10       2          10
B20       2          20
INCH      1.5875     25.4
FINE      1.001      10.0000006
ROUNDED   1.0009996  20.0000004
T1        1          10
T2        1          10.01
D5        1          5
D10       1          10
D15       1          15
D20       1          20
D22       1          22
D23       1          23
D25       1          25
D30       1          30
D40       1          40
S30       1          29.999999

# Entries that mustn't be used.
TWICE     1          10
twice     1          20
STUBBY    1          1
NO-BORE   0          10
NEGATIVE  -1         10
CUT       1
SMUDGED   1          1O
COMMA     1,5        10
EXTRA     1          10  20
HUGE      1          1e300

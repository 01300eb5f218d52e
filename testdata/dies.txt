# serial  bore (mm)  length (mm)
# The number in a serial is the die's length. The first three are each laid out differently.
D5        1.0        5
D10       1          10.0   # a comment
	D20 1.000 2e1
D15       1          15
D22       1          22
D23       1          23
D25       1          25
D30       1          30
D40       1          40

# Dies that are as long as one of those, or nearly.
TWIN10    1          10
NEAR10    1          10.01
NEAR30    1          29.999999

# Dies of other bores.
W10       2          10
W40       2          40
INCH      1.5875     25.4
FINE      1.001      10.0000006
ROUNDED   1.0009996  20.0000004

# Entries that mustn't be used.
TWICE     1          10
twice     1          20
STUBBY    1          1
NO-BORE   0          10
NEGATIVE  -1         10
CUT       1
SMUDGED   1          1O
COMMA     1,5        10
EXTRA     1          10  20
HUGE      1          1e300

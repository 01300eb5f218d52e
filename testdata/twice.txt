# Each serial is listed twice, so a search meets either copy, at each end too.
A 1 5
B 1 5
C 1 5
D 1 5
d 1 10
C 1 10
b 1 5
A 2 10

# Three days at the harbor.
[Power]
100 for 900.00
250 for 1,800.00
Main = 180 180 180
Second = 0 90 90
Stunts = 0 60 0

[Security] shared
1 for 400.00
Main = 3 3 3
Second = 0 2 2
Stunts = 0 4 0

[Permit] shared
1 for 2,500.00
Main = 1
Second = 1
Stunts = 1

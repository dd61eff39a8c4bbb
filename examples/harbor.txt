# Generators, security and trailers at the harbor: what each group would pay alone.
Main = 9,000.00
Second = 6,000.00
Stunts = 5,000.00
Main + Second = 12,000.00
Main + Stunts = 11,500.00
Second + Stunts = 9,000.00
Main + Second + Stunts = 15,000.00

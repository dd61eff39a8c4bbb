# Any two units can run on one generator at the quarry, but all three need another.
Main = 9,000.00
Second = 6,000.00
Stunts = 5,000.00
Main + Second = 10,800.00
Main + Stunts = 10,400.00
Second + Stunts = 8,200.00
Main + Second + Stunts = 15,000.00

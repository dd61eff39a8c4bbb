# The producer wants to spare the stunt unit's budget.
Main = 7,500.00
Second = 5,000.00
Stunts = 2,500.00

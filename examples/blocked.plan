# ann and then bo cross 1,1. bo's next cell is taken until cy has worked there for 1,000 ticks.
ann: 0,1 1,1 2,1
bo:  1,0 1,1@3 1,2@1002
cy:  1,2+1000 out

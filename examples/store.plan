# ann runs east along an aisle, which bo crosses at 2,1. cy crosses it at 3,1.
ann: 0,1 1,1 2,1 3,1 4,1
bo:  2,0 2,1@4 2,2 2,3
cy:  3,3 3,2 3,1@5 3,0

# di goes west through the aisle's first two cells, once ann is out of them.
di:  1,0 1,1@4 0,1 0,2

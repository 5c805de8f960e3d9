# ann loads in the crossing for 4 ticks, once her pallet is ready at tick 3.
ann: 0,1 1,1 2,1>3+4 3,1

# bo crosses after her, and then loads for 3 ticks. His lorry leaves at tick 14.
bo:  2,0 2,1@9 2,2+3<14

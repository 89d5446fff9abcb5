# Three teams in the yard.

ann blue 1,3
orc   red 4,5
bob blue 6,6
guard red 6,3
wolf wild 2,1
imp red 10,2

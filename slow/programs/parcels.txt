p15 left
p5 is on 6..9
last is on 3..6
[11, 0, 3] [9] true false
true
another item is in the way
p5 left in tick 1
last left in tick 2

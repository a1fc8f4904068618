sack waits at 10
drum waits at 7
because another item is in the way
crate left in tick 1
box left in tick 2
bag left in tick 4
drum left in tick 7

sack waits at 10
drum waits at 7
because another item is in the way
crate left
box left
seen left
seen left

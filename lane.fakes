// Lets tests in other files look at what a lane remembers.
pub fn row_of<T: Owned>(lane: Lane<T>) -> edit Row<T> { lane.row }

// A share that a caller chooses, such as a warp penalty or the least share of a habit.

pub type Percent = Int where 0 <= it <= 100

// Where things are in the cell.

pub type Side = left | right

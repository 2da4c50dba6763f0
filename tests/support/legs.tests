// Short ways to write a leg of a path.

import passthrough { Leg }

pub fn ahead(edge: Int, low: Int, high: Int) -> Leg { Leg { edge, low, high } }

pub fn back(edge: Int, low: Int, high: Int) -> Leg { Leg { edge, low, high, is_reversed: true } }

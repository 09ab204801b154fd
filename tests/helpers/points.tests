// Points that the tests share.

import /point { Point }

pub const axle = Point { x: 0.0, y: 0.0 }

pub fn at(x: F64, y: F64) -> Point { Point { x, y } }

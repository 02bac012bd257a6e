// Sets of grid cells that are made of rectangles.

pub module

import ./rectangle

pub const min_coordinate = rectangle.min_coordinate
pub const max_coordinate = rectangle.max_coordinate

pub type Coordinate = rectangle.Coordinate
pub type Rect = rectangle.Rect
pub type Refusal = rectangle.Refusal

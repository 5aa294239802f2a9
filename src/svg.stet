// What all of the SVG has in common.
import ./circle { Point }

pub const ink = "#33261a"

// The width of the line around a rope or a letter's disc.
pub const outline_width = 1.6

pub fn number(value: F64) -> Text { value.to_fixed(1) }

// A number without its tenths, if it has none.
pub fn short(value: F64) -> Text { number(value).trim_suffix(".0") }

pub fn pair(point: Point) -> Text { "{number(point.x)} {number(point.y)}" }

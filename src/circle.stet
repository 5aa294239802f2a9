// The geometry of circles. As in SVG, y grows downward, so angles run clockwise.
import vectors { Vec2, vec2 }

pub type Point = Vec2<F64>

// The line along the middle of a ring's rope.
pub data Circle { center: Point, radius: F64 }

// One of the two places where circles cross, looking from the first's center to the second's.
pub type Side = left | right

pub fn direction(angle: F64) -> Point { vec2(angle.cos(), angle.sin()) }

pub fn Circle.point_at(self, angle: F64) -> Point { @center + direction(angle) * @radius }

pub fn Circle.angle_of(self, point: Point) -> F64 {
  (point.y - @center.y).atan2(point.x - @center.x)
}

pub fn Circle.encloses(self, point: Point) -> Bool { (point - @center).length() < @radius }

// How far a point is from the line itself, whether it's inside or outside.
pub fn Circle.distance_to(self, point: Point) -> F64 {
  ((point - @center).length() - @radius).abs()
}

pub fn Circle.crosses(self, other: Circle) -> Bool {
  (@radius - other.radius).abs() < (other.center - @center).length() < @radius + other.radius
}

// The circles have to cross.
pub fn Circle.crossing_point(self, other: Circle, side: Side) -> Point {
  toward = other.center - @center
  apart = toward.length()
  along = (apart * apart + @radius * @radius - other.radius * other.radius) / (2.0 * apart)
  aside = (@radius * @radius - along * along).sqrt()
  offset = toward * along + toward.perpendicular() * if side == :left { -aside } else { aside }
  @center + offset * (1.0 / apart)
}

// The cosine of the smaller angle between two circles where they cross.
pub fn Circle.crossing_cosine(self, other: Circle) -> F64 {
  squares = @radius * @radius + other.radius * other.radius
  (squares - (other.center - @center).length_squared()).abs() / (2.0 * @radius * other.radius)
}

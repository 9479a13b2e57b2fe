// A position or a direction on the floor, with y pointing down.
pub data Vector { x: F64 = 0.0, y: F64 = 0.0 }
pub Vector is vector

// A place that's given in whole numbers.
pub fn at(x: Int, y: Int) -> Vector { Vector { x: F64(x), y: F64(y) } }

pub fn Vector.dot(self, other: Vector) -> F64 { @x * other.x + @y * other.y }
pub fn Vector.length(self) -> F64 { @dot(self).sqrt() }
pub fn Vector.distance_to(self, other: Vector) -> F64 { (other - self).length() }
pub fn Vector.degrees(self) -> F64 { @y.atan2(@x).to_degrees() }

// A quarter turn clockwise, as it's seen on the screen.
pub fn Vector.turned(self) -> Vector { Vector { x: -@y, y: @x } }

// The same direction with a length of 1. A vector that has no direction is taken to point right.
pub fn Vector.unit(self) -> Vector {
  if @length() < 0.000001 { Vector { x: 1.0 } } else { self / @length() }
}

// The point that's a fraction of the way to another.
pub fn Vector.toward(self, other: Vector, fraction: F64) -> Vector {
  self + (other - self) * fraction
}

pub fn Vector.distance_to_segment(self, start: Vector, end: Vector) -> F64 {
  direction = (end - start).unit()
  along = (self - start).dot(direction).clamp(0.0, start.distance_to(end))
  @distance_to(start + direction * along)
}

// A rectangle, from its top left corner to its bottom right.
pub data Area { low: Vector, high: Vector }

pub fn Area.around(points: [Vector], margin: F64) -> Area {
  var left = F64.infinity(), top = F64.infinity(), right = -F64.infinity(), bottom = -F64.infinity()
  for point in points {
    (left, right) = (min(left, point.x), max(right, point.x))
    (top, bottom) = (min(top, point.y), max(bottom, point.y))
  }

  Area {
    low: Vector { x: left - margin, y: top - margin },
    high: Vector { x: right + margin, y: bottom + margin },
  }
}

pub fn Area.has(self, point: Vector) -> Bool {
  @low.x <= point.x <= @high.x and @low.y <= point.y <= @high.y
}

pub fn Area.distance_to(self, point: Vector) -> F64 {
  point.distance_to(Vector { x: point.x.clamp(@low.x, @high.x), y: point.y.clamp(@low.y, @high.y) })
}

pub fn Area.overlaps(self, other: Area) -> Bool {
  @low.x < other.high.x
    and other.low.x < @high.x
    and @low.y < other.high.y
    and other.low.y < @high.y
}

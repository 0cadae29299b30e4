// A rail is anything that the spark can run along, whether it's a letter's tube or a bracket.
import ./curves { space_evenly }
import ./point { Point }

const spacing = 4.0

// The spark catches hold of a rail when it comes this close.
pub const reach = 14.0

// Neighboring points are never more than `spacing` apart, but for rounding.
pub type Slope = F64 where -1.001 <= it <= 1.001

pub data Bounds { left: F64, right: F64, top: F64, bottom: F64 }

// The trim is a part that the spark can touch but can't run along, such as the dot of an "i".
pub type Rail {
  pub readonly points: List<Point>,
  pub readonly trim: List<Point>,
  pub readonly bounds: Bounds,
} where points.size >= 2 and bounds.encloses(points) and bounds.encloses(trim)

pub fn Rail.new(line: [Point], trim: [Point] = []) -> Rail {
  Rail {
    points: space_evenly(line, spacing),
    trim: space_evenly(trim, spacing),
    bounds: bounds_of(line + trim),
  }
}

fn bounds_of(points: [Point]) -> Bounds {
  first = points[0]
  var bounds = Bounds { left: first.x, right: first.x, top: first.y, bottom: first.y }
  for point in points {
    bounds.left = min(bounds.left, point.x)
    bounds.right = max(bounds.right, point.x)
    bounds.top = min(bounds.top, point.y)
    bounds.bottom = max(bounds.bottom, point.y)
  }

  bounds
}

pub fn Bounds.center(self) -> Point { Point { x: @left + @right, y: @top + @bottom } / 2.0 }

fn Bounds.is_within(self, distance: F64, point: Point) -> Bool {
  @left - distance <= point.x <= @right + distance
    and @top - distance <= point.y <= @bottom + distance
}

// This allows for rounding in the points.
fn Bounds.encloses(self, points: [Point]) -> Bool {
  points.all(
    point => @left <= point.x + 0.001
      and point.x - 0.001 <= @right
      and @top <= point.y + 0.001
      and point.y - 0.001 <= @bottom
  )
}

pub fn Rail.length(self) -> F64 { F64(@points.size - 1) * spacing }

// Returns the point that's a distance along the rail from its start.
pub fn Rail.at(self, along: F64) -> Point {
  piece = @piece_at(along)
  @points[piece].toward(@points[piece + 1], along / spacing - F64(piece))
}

// This is 1 where the rail heads straight down, and -1 where it heads straight up.
pub fn Rail.slope(self, along: F64) -> Slope {
  piece = @piece_at(along)
  (@points[piece + 1].y - @points[piece].y) / spacing
}

fn Rail.piece_at(self, along: F64) -> Int {
  (along / spacing).floor().to_int_clamped(0, @points.size - 2)
}

pub fn Rail.is_within(self, distance: F64, point: Point) -> Bool {
  if not @bounds.is_within(distance, point) { return false }
  limit = distance * distance
  @points.any(own => own.squared_distance(point) <= limit)
    or @trim.any(own => own.squared_distance(point) <= limit)
}

// Returns how far along the rail a spark at this point would take hold, if it's within reach.
pub fn Rail.grip(self, point: Point) -> F64? {
  if not @is_within(reach, point) { return none }
  var nearest = 0
  for i, own in @points {
    if own.squared_distance(point) < @points[nearest].squared_distance(point) { nearest = i }
  }

  F64(nearest) * spacing
}

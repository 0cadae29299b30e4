// Turns the paths that the alphabet is written in into points.
import ./point { Point }

const pieces_per_curve = 24

// Follows a path in SVG's notation, which may use M, L and C, with spaces between all its parts.
pub fn flatten(path: Str) -> List<Point> {
  var points = List<Point>()
  parts = path.words().list()
  for at, part in parts {
    match part {
      "M" | "L" => points.push(point_at(parts, at + 1))
      "C" => {
        start = points.last() else panic("a path has to begin with M")
        pulls = [point_at(parts, at + 1), point_at(parts, at + 3)]
        end = point_at(parts, at + 5)
        for piece in 1..=pieces_per_curve {
          points.push(on_curve(start, pulls[0], pulls[1], end, F64(piece) / F64(pieces_per_curve)))
        }
      }
      else => continue
    }
  }

  points
}

fn point_at(parts: [Str], at: Int) -> Point {
  Point { x: number(parts[at]), y: number(parts[at + 1]) }
}

fn number(text: Str) -> F64 { text.to_float() else panic("a path is missing a number") }

// This is De Casteljau's way to find a point on a cubic Bézier curve.
fn on_curve(a: Point, b: Point, c: Point, d: Point, share: F64) -> Point {
  middle = b.toward(c, share)
  first_half = a.toward(b, share).toward(middle, share)
  second_half = middle.toward(c.toward(d, share), share)
  first_half.toward(second_half, share)
}

// Walks along a line of points, and drops a new one at each multiple of `spacing`.
pub fn space_evenly(line: [Point], spacing: F64) -> List<Point> {
  var points = List<Point>(), next_drop = 0.0
  for i in 1..line.size {
    length = line[i - 1].distance(line[i])
    while next_drop < length {
      points.push(line[i - 1].toward(line[i], next_drop / length))
      next_drop += spacing
    }

    next_drop -= length
  }

  points
}

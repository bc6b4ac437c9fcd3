// Whether two paths, each of straight lines from corner to corner, make the same drawing.
import ./geometry { Point, between, distance, nearest_between }

const near = 0.065
const far = 0.08

// It's true if each path keeps within `near` of the other, and false if one strays past `far`.
pub fn are_close(a: [Point], b: [Point]) -> Bool { keeps_to(a, b) and keeps_to(b, a) }

fn keeps_to(path: [Point], other: [Point]) -> Bool {
  var line = 0
  for i in 1..path.size {
    (start, end) = (path[i - 1], path[i])
    length = distance(start, end)
    var done = 0.0
    loop {
      place = if done < length { between(start, end, done / length) } else { end }
      line = line_near(other, place, first: line) else return false

      // If both ends of what's left are near one straight line, so is all of it.
      if gap_to(other, line, end) <= near { break }
      done += far - gap_to(other, line, place)
    }
  }

  true
}

// The paths run the same way, so the line that's wanted is nearly always `first` or just after it.
fn line_near(path: [Point], place: Point, first: Size) -> Size? {
  for i in first..first + path.size - 1 {
    line = i % (path.size - 1)
    if gap_to(path, line, place) <= near { return line }
  }

  none
}

fn gap_to(path: [Point], line: Size, place: Point) -> F64 {
  distance(place, nearest_between(path[line], path[line + 1], place))
}

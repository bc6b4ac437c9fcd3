// Whether two paths, each of straight lines from corner to corner, make the same drawing.
import ./geometry { Point, between, distance, nearest_between }

// A pen is drawn by its steps if they're close to the line that it was followed along, and that
// line is within about 0.01 mm of its real path (`max_bend` in following.stet). These two keep the
// promises about that.
//
// - Steps within 0.05 mm of the real path are used. They're within 0.06 of the followed line, which
//   is under `near`.
// - What's drawn is within 0.1 mm of the real path. Steps that are used are within `far` of the
//   followed line, and so within 0.09 of the path. The page's rounding adds less than 0.01.
//
// A walk along a path moves on by at least the difference of the two, so it's quicker the wider
// that is.
const near = 0.065
const far = 0.08

// It's true if each path keeps within `near` of the other, and false if one strays past `far`.
pub fn are_close(a: [Point], b: [Point]) -> Bool { keeps_to(a, b) and keeps_to(b, a) }

fn keeps_to(path: [Point], other: [Point]) -> Bool {
  var line = 0
  for i in 1..path.size {
    (start, end) = (path[i - 1], path[i])
    length = distance(start, end)
    var done = 0.0
    loop {
      place = if done < length { between(start, end, done / length) } else { end }
      line = line_near(other, place, first: line) else return false

      // If both ends of what's left are near one straight line, so is all of it.
      if gap_to(other, line, end) <= near { break }
      done += far - gap_to(other, line, place)
    }
  }

  true
}

// The paths run the same way, so the line that's wanted is nearly always `first` or just after it.
fn line_near(path: [Point], place: Point, first: Size) -> Size? {
  for i in first..first + path.size - 1 {
    line = i % (path.size - 1)
    if gap_to(path, line, place) <= near { return line }
  }

  none
}

fn gap_to(path: [Point], line: Size, place: Point) -> F64 {
  distance(place, nearest_between(path[line], path[line + 1], place))
}

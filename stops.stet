// The drawn points in order of their distance from zero, where either search may end a piece.
part of fit

// A drawn point, by its distance from input zero.
data Stop { distance: F32, is_corner: Bool }

// The drawn points that a growing piece would meet, on each side of zero.
type Stops { left: [Point], right: [Point] }

fn stops_beyond(drawing: Drawing, direction: Direction, start: F32) -> Stops {
  proved require 0.0 <= start < 1.0
  claim result.size() > 0 and result.are_beyond(start)

  points = drawing.points[..]
  left_end = if direction is :right { 0 } else { points.partition_point(p => p.input < -start) }
  right_start = if direction is :left {
    points.size
  } else {
    points.partition_point(p => p.input <= start)
  }

  Stops { left: points[..left_end], right: points[right_start..] }
}

spec fn Stops.are_beyond(self, start: F32) -> Bool {
  @left.all(point => -1.0 <= point.input < -start)
    and @right.all(point => start < point.input <= 1.0)
}

fn Stops.size(self) -> Int { @left.size + @right.size }

// Returns a stop by its rank, nearest first, and left before right in a tie. The last is at 1.
fn Stops.at(self, rank: Size) -> Stop {
  require rank < @size()
  claim never panics
  claim every start: F32 {
    if start >= 0.0 and @are_beyond(start) { start < result.distance <= 1.0 }
  }

  // Find how many of the stops before it are on the left.
  var low = max(0, rank - @right.size), high = min(rank, @left.size)
  while low < high {
    count = (low + high) / 2
    if @left_stop(count).distance <= @right_stop(rank - count - 1).distance {
      low = count + 1
    } else {
      high = count
    }
  }

  if low == @left.size { return @right_stop(rank - low) }
  if rank - low == @right.size { return @left_stop(low) }
  (left, right) = (@left_stop(low), @right_stop(rank - low))
  if left.distance <= right.distance { left } else { right }
}

fn Stops.left_stop(self, rank: Size) -> Stop { stop_at(@left[@left.size - 1 - rank]) }
fn Stops.right_stop(self, rank: Size) -> Stop { stop_at(@right[rank]) }

fn stop_at(point: Point) -> Stop {
  Stop { distance: point.input.abs(), is_corner: point.is_corner }
}

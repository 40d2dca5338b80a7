// A slower search, for a drawing that the quick one can't cover.
//
// A piece is pinned to the drawing, so on a shaky line it matters just where its ends fall. A long
// piece may fit where a shorter one doesn't, and the longest may leave a bad start for the next. So
// this chooses some joints, where pieces may meet, and weighs every way of going between them.
//
// A joint is a distance from zero. Both sides share them, so a symmetric drawing gets a symmetric
// fit.
part of fit

// Returns the fewest pieces that meet only at joints, or none if it takes too many.
fn join_pieces(drawing: Drawing, tolerance: Tolerance) -> List<Piece>? {
  claim never panics
  claim terminates
  claim if result is some(pieces) {
    pieces.size <= max_pieces and is_fit(pieces, drawing, tolerance)
  }

  claim (result is not none) == can_join(drawing, joints_of(drawing), tolerance)

  joints = joints_of(drawing)
  lefts = routes_outward(drawing, :left, joints, tolerance)
  rights = routes_outward(drawing, :right, joints, tolerance)
  var best: List<Piece>? = none, sampler = Sampler()
  for i, joint in joints {
    invariant (best is not none) == any k in 0..i { can_join_around(drawing, joints, tolerance, k) }

    left = lefts[i] else continue
    right = rights[i] else continue
    if left.size + Int(i > 0) + right.size >= count_of(best) { continue }

    if i == 0 {
      best = left + right
    } else if piece_between(drawing, edit sampler, :both, 0.0, joint, tolerance) is some(middle) {
      best = left + [middle] + right
    }
  }

  best
}

fn count_of(fitted: List<Piece>?) -> Int { fitted?.size else too_many }

// The search's time goes as the square of this, and at 128 it's a few milliseconds.
const spread_joints = 128

// The joints are at zero and at drawn points, spread evenly among them if there are many.
pub fn joints_of(drawing: Drawing) -> List<F32> {
  claim never panics
  claim terminates
  claim are_joints(result)

  stops = stops_beyond(drawing, :both, 0.0)
  var distances =
    List.filled_by(spread_joints, i => stops.at(i * stops.size() / spread_joints).distance)

  // A sharp bend needs a joint of its own. Where corners are that common, they're like any point.
  corners = drawing.points.filter(point => point.is_corner)
  if corners.size <= spread_joints { distances.append(corners.map(point => point.input.abs())) }

  var joints: List<F32> = [0.0]
  for distance in distances.sorted() {
    invariant are_joints(joints + [F32(1)])

    if joints[joints.size - 1] < distance < 1.0 { joints.push(distance) }
  }

  joints + [F32(1)]
}

// Returns the fewest pieces from each joint out to one edge, or none if it takes too many.
fn routes_outward(
  drawing: Drawing,
  direction: Direction,
  joints: [F32],
  tolerance: Tolerance,
) -> List<List<Piece>?> {
  proved require direction != :both and are_joints(joints)
  claim never panics
  claim terminates
  claim result.size == joints.size
  claim every i in 0..joints.size {
    is_best_route(result[i], drawing, direction, joints, tolerance, i)
  }

  var routes = List<List<Piece>?>.filled(joints.size, none)
  for i in reverse 0..joints.size {
    routes[i] = route_from(drawing, direction, joints, tolerance, i, routes)
  }

  routes
}

// Finds the route from one joint, given those from the joints beyond it. Its pieces are from left
// to right, and in a tie the innermost is as long as it can be.
fn route_from(
  drawing: Drawing,
  direction: Direction,
  joints: [F32],
  tolerance: Tolerance,
  i: Size,
  routes: [List<Piece>?],
) -> List<Piece>? {
  proved require direction != :both
    and are_joints(joints)
    and i < joints.size
    and routes.size == joints.size
  proved require every j in i + 1..joints.size {
    is_best_route(routes[j], drawing, direction, joints, tolerance, j)
  }

  claim never panics
  claim terminates
  claim is_best_route(result, drawing, direction, joints, tolerance, i)

  if i == joints.size - 1 { return [] }

  var best: List<Piece>? = none, sampler = Sampler()
  for j in reverse i + 1..joints.size {
    invariant if best is some(pieces) { is_route(pieces, drawing, direction, joints[i], tolerance) }
    invariant count_of(best) == slow_count_from(drawing, direction, joints, tolerance, i, j)

    rest = routes[j] else continue
    if rest.size + 1 >= count_of(best) { continue }

    (start, end) = (joints[i], joints[j])
    piece = piece_between(drawing, edit sampler, direction, start, end, tolerance) else continue
    best = if direction is :left { rest + [piece] } else { [piece] + rest }
  }

  best
}

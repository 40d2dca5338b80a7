import ./sketches { Sketch, points_of }

test "a sampler reads what the drawing does, wherever its probes were before" (
  sketch: Sketch,
  shifts: [i8; 4],
) {
  drawing = Drawing(points_of(sketch))
  var sampler = Sampler()
  for shift in shifts {
    var inputs = [0.0; probe_count]
    for k in 0..probe_count { inputs[k] = F64(k - 20) / 40.0 + F64(shift) / 256.0 }
    for k, point in drawing.points {
      if shift > 0 { inputs[2 * k] = point.input }
    }

    for k, output in sampler.read(drawing, inputs) { expect output == drawing.at(inputs[k]) }
  }
}

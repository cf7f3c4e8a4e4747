import ./little_words { word_count }

test "whatever the bends, every word's patch has ridges, and they stay on the fingertip" (
  bends: Bends,
) {
  expect draw(bends).all(patch => not patch.path.is_empty() and patch.width > 1.0)
  expect trace_ridges(bends).all(ridge => ridge.all(point => is_on_fingertip(point)))
}

test "the ridges fill the fingertip, and never cross" {
  var bends: Bends = [0; word_count]
  for index in 0..word_count { bends[index] = index * 73 % 201 - 100 }
  points = trace_ridges(bends).flat_map(ridge => ridge)

  // The fingertip's area is about 37,000, and each point takes up about a step by a spacing.
  expect 2200 < points.size < 3300
  for at, point in points {
    expect points[..at].all(other => other.squared_distance(point) > 0.9 * step * step)
  }
}

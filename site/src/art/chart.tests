// The rows here are the shortest and the tallest that the style sheets give, and the spans run from
// far less than any braid's to more than any habits allow.
test "a scale has at least two marks, all inside its row and far enough apart to read" {
  (height, headroom) = each((75.0, 22.0), (75.0, 9.0), (127.0, 9.0))
  for lowest in -80..0 by 3 {
    for span in 20..180 {
      (low, high) = (F64(lowest), F64(lowest + span))
      row = Row { measure: :drift, top: 0.0, height, headroom, lowest: low, highest: high }
      heights = row.ticks().map(points => row.y_of(F64(points)))
      expect heights.size >= 2 and heights.all(y => 8.0 < y < height - 8.0)
      for i in 1..heights.size { expect heights[i - 1] - heights[i] > 10.0 }
    }
  }
}

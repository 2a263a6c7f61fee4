import ./design { fewest_cells, most_cells }
import ./tether { ring_height }

test "every even curl can span a dog's height, from wherever it has opened to" {
  for count in fewest_cells..=most_cells {
    for tenths in 0..=135 by 15 {
      shifts = List<Shift>.filled(count, F64(tenths) / 1000.0)
      for squeeze in [0.0, 0.25, 0.5, 0.75, 1.0] {
        found = nearest_spanning(shifts, squeeze, ring_height)
        expect span(shifts, found) >= ring_height
        expect (found == squeeze) == (span(shifts, squeeze) >= ring_height)
      }
    }
  }
}

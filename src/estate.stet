// A grid of parcels, which only tests use. The scripts in test/ need it too, so it isn't a .tests
// file.

import ./point { Point }

// A square degree, cut into `count` by `count` parcels that share their edges.
pub data Estate { south: F64, west: F64, count: Int }

// They're in rows, from the southwest.
pub fn Estate.parcels(self) -> List<List<Point>> {
  List.filled_by(@count * @count, at => {
    (i, j) = (at / @count, at % @count)
    [@post(i, j), @post(i, j + 1), @post(i + 1, j + 1), @post(i + 1, j)]
  })
}

// One ring, through each of the parcels' corners that's on the outside.
pub fn Estate.outline(self) -> List<Point> {
  List.filled_by(@count, k => @post(0, k))
    + List.filled_by(@count, k => @post(k, @count))
    + List.filled_by(@count, k => @post(@count, @count - k))
    + List.filled_by(@count, k => @post(@count - k, 0))
}

fn Estate.post(self, row: Int, column: Int) -> Point {
  Point(@south + F64(row) / F64(@count), @west + F64(column) / F64(@count))
}

// Times the package's calls, on places all over the globe.

import globecells { Cell, Circle, IndexedCovering, Point, cover }
import random
import extra/timing

// There are too many inputs for the processor to learn their branches by heart.
const input_count = 1 << 16

fn point_near(edit rng: random.Rng, center: Point, degrees: F64) -> Point {
  Point(
    center.latitude + degrees * (2.0 * rng.float() - 1.0),
    center.longitude + 2.0 * degrees * (2.0 * rng.float() - 1.0),
  )
}

fn main() {
  var rng = random.new(1)
  anywhere = List.filled_by(input_count, _ => point_near(edit rng, Point(0.0, 0.0), 90.0))
  points = timing.inputs(anywhere)
  cells = timing.inputs(anywhere.map(point => Cell.at(point, rng.between(0, 30))))
  circles = timing.inputs(anywhere[..1024].map(point => Circle(point, 5000.0)))

  // A covering's small cells are all on its rim, so lookups there reach every part of it.
  city = Circle(Point(48.8566, 2.3522), 50_000.0)
  coverings = [20, 1000, 1_000_000].map(budget => cover(city, budget))
  lookups = coverings.map(covering => timing.inputs(List.filled_by(input_count, _ => {
    near = covering.cells[rng.below(covering.cells.size)].neighbor(:x)
    Cell.at(near.center())
  })))

  indexes = coverings.map(covering => IndexedCovering(covering))
  nearby = timing.inputs(List.filled_by(input_count, _ => point_near(edit rng, city.center, 0.5)))

  face = Cell.from_face(2)
  report = timing.run((edit bench) => {
    bench.time("Cell.at", points, point => Cell.at(point))
    bench.time("Cell.center", cells, cell => cell.center())
    bench.time("Cell.contains", cells, cell => face.contains(cell))
    bench.time("Cell.parent", cells, cell => cell.parent())
    bench.time("Cell.neighbors", cells, cell => cell.neighbors())
    bench.time("Circle.contains", nearby, point => city.contains(point))
    for i, covering in coverings {
      bench.time(
        "Covering.contains, {covering.cells.size} cells",
        lookups[i],
        cell => covering.contains(cell),
      )

      bench.time(
        "IndexedCovering.contains, {covering.cells.size} cells",
        lookups[i],
        cell => indexes[i].contains(cell),
      )
    }

    for budget in [8, 20, 1000] {
      bench.time("cover, budget {budget}", circles, circle => cover(circle, budget))
    }
  })

  Console.print(report.text())
}

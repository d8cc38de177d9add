// Times a location service's busy spell, with the calls made one at a time. With the argument
// `indexed`, the service makes an IndexedCovering of each covering that it keeps.
//
// The input is made in small batches, outside the timed parts, so that neither the times nor the
// memory are the generator's. Every answer goes into a checksum, to compare two builds by.

import globecells { Cell, Circle, Covering, IndexedCovering, Point, cover, earth_radius }
import math { tau }
import random

const city_count = 200
const batch_size = 1000

type City<R: Owned> { coarse: R, fine: R }

// A position as it arrives, before it's been checked.
type Position { latitude: F64, longitude: F64, city: Int }

type Search { circle: Position, meters: F64, budget: Int, nearby: List<Position> }

type Part { name: Text, time: Duration = 0s, checksum: u64 = 0 }

fn Part.run<E>(edit self, work: fn() -> u64 fails E) fails E {
  start = Clock.monotonic()
  answer = work()
  @time += Clock.monotonic() - start
  @checksum = mix(@checksum, answer)
}

// The times go to the log, so that two builds print the same.
fn Part.report(self) {
  Console.print("{@name}: {@checksum.hex(16)}")
  Log.line("{@time.micros() / 1000} ms")
}

fn mix(checksum: u64, answer: u64) -> u64 { checksum.rotate_left(7) +% answer }

fn Position.point(self) -> Point { Point(@latitude, @longitude) }

// Every distance up to `meters` is as likely, so positions bunch toward the center.
fn position_near(edit rng: random.Rng, center: Point, meters: F64, city: Int) -> Position {
  degrees = (rng.float() * meters / earth_radius).to_degrees()
  bearing = tau * rng.float()
  Position {
    latitude: center.latitude + degrees * bearing.cos(),
    longitude: center.longitude + degrees * bearing.sin() / center.latitude.to_radians().cos(),
    city,
  }
}

fn any_position(edit rng: random.Rng, centers: [Point]) -> Position {
  city = rng.below(centers.size)
  position_near(edit rng, centers[city], 50_000.0, city)
}

fn any_radius(edit rng: random.Rng, least: F64, most: F64) -> F64 {
  least * (most / least).pow(rng.float())
}

fn any_search(edit rng: random.Rng, centers: [Point], budget: Int) -> Search {
  circle = any_position(edit rng, centers)
  meters = any_radius(edit rng, 100.0, 50_000.0)
  nearby = List.filled_by(50, _ => position_near(edit rng, circle.point(), 2.0 * meters, 0))
  Search { circle, meters, budget, nearby }
}

fn checksum_of(covering: Covering) -> u64 {
  var checksum: u64 = 0
  for cell in covering.cells { checksum = mix(checksum, cell.number) }
  checksum
}

fn service_area(circles: [Circle]) -> Covering {
  var cells = List<Cell>()
  for circle in circles { cells.extend(cover(circle, 200).cells) }
  Covering(cells)
}

fn locate<R: Owned>(
  positions: [Position],
  watched: [Cell],
  cities: [City<R>],
  area: R,
  holds: fn(R, Cell) -> Bool,
) -> u64 {
  var checksum: u64 = 0, in_watched = 0, in_coarse = 0, in_fine = 0, in_area = 0
  for i, position in positions {
    leaf = Cell.at(position.point())
    checksum = mix(checksum, leaf.number)
    for cell in watched {
      if cell.contains(leaf) { in_watched += 1 }
    }

    city = cities[position.city]
    if holds(city.coarse, leaf) { in_coarse += 1 }
    if holds(city.fine, leaf) { in_fine += 1 }
    if holds(area, leaf) { in_area += 1 }

    if i % 10 == 0 {
      block = leaf.ancestor(15) else panic("a leaf has every ancestor")
      parent = block.parent() else panic("only a face has no parent")
      checksum = mix(checksum, parent.number)
      for next in block.neighbors() { checksum = mix(checksum, next.number) }
    }
  }

  for count in [in_watched, in_coarse, in_fine, in_area] { checksum = mix(checksum, u64(count)) }
  checksum
}

fn cover_each(searches: [Search]) -> u64 {
  var checksum: u64 = 0
  for search in searches {
    circle = Circle(search.circle.point(), search.meters)
    checksum = mix(checksum, checksum_of(cover(circle, search.budget)))
  }

  checksum
}

fn test_each(searches: [Search]) -> u64 {
  var checksum: u64 = 0
  for search in searches {
    circle = Circle(search.circle.point(), search.meters)
    checksum = mix(checksum, u64(search.nearby.count(each => circle.contains(each.point()))))
  }

  checksum
}

fn main() -> u8 {
  match Env.args() {
    [] => busy_spell<Covering>((take covering) => covering, (kept, leaf) => kept.contains(leaf))
    ["indexed"] => busy_spell<IndexedCovering>(
      (take covering) => IndexedCovering(covering),
      (kept, leaf) => kept.contains(leaf),
    )
    else => {
      Log.line("usage: load [indexed]")
      return 2
    }
  }

  0
}

fn busy_spell<R: Owned>(keep: fn(take Covering) -> R, holds: fn(R, Cell) -> Bool) {
  var rng = random.new(1)
  centers = List.filled_by(city_count, _ => {
    Point(120.0 * rng.float() - 55.0, 360.0 * rng.float() - 180.0)
  })

  watched = List.filled_by(10, i => Cell.at(centers[i], 5 + i * 15 / 9))
  circles = List.filled_by(5000, _ => {
    Circle(any_position(edit rng, centers).point(), any_radius(edit rng, 300.0, 3000.0))
  })

  var setup = Part { name: "coverings of the cities and the service area" }
  var cities = List<City<R>>(), area = keep(Covering([])), area_size = 0
  setup.run(() => {
    for center in centers {
      limits = Circle(center, 30_000.0)
      cities.push(City { coarse: keep(cover(limits, 20)), fine: keep(cover(limits, 1000)) })
    }

    merged = service_area(circles)
    area_size = merged.cells.size
    checksum = mix(checksum_of(merged), u64(area_size))
    area = keep(merged)
    checksum
  })

  setup.report()
  Console.print("the service area has {area_size} cells")

  var located = Part { name: "10 million positions" }
  for _ in 0..10_000_000 / batch_size {
    positions = List.filled_by(batch_size, _ => any_position(edit rng, centers))
    located.run(() => locate(positions, watched, cities, area, holds))
  }

  located.report()

  var covered = Part { name: "200,000 circles covered" }
  var tested = Part { name: "10 million points tested against them" }
  for _ in 0..2000 {
    searches = List.filled_by(100, i => any_search(edit rng, centers, [8, 20][i % 2]))
    covered.run(() => cover_each(searches))
    tested.run(() => test_each(searches))
  }

  covered.report()
  tested.report()
  Log.line("{(setup.time + located.time + covered.time + tested.time).micros() / 1000} ms in all")
}

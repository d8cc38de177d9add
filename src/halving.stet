// Decides which rings go in each half of a tree's box.

import random
import ./bounds { Bounds, axis_of, span_of }
import ./plane { Spot }

// Sorts the rings that are in `bounds`, so that each half of the list fits in a small box.
pub fn sort_into_halves(edit rings: [List<Spot>], bounds: Bounds) {
  order = best_order(rings, bounds)
  rings.sort_by(ring => place_of(ring, bounds, order))
}

// The ways to put a box's rings in order. Small rings are told apart by how far along it they
// begin. Long ones that lie side by side, or fan out, are told apart by where they point across its
// middle.
type Order = along | across

// A ring that's square to the box never crosses its middle, and gets an infinity or NaN.
fn place_of(ring: [Spot], bounds: Bounds, order: Order) -> F64 {
  match order {
    :along => span_of(ring, bounds.axis).low
    :across => {
      (heading, across) = (axis_of(ring), bounds.axis.turned())
      to_middle = (bounds.along.low + bounds.along.high) / 2.0 - ring[0].dot(bounds.axis)
      ring[0].dot(across) + to_middle * heading.dot(across) / heading.dot(bounds.axis)
    }
  }
}

const most_sampled = 16

// The order that leaves the two halves of the rings in the smallest boxes, judged by a sample.
fn best_order(rings: [List<Spot>], bounds: Bounds) -> Order {
  if rings.size <= 2 { return :along }

  // An even spacing could fall in step with the rings, and pick just one side of a fan.
  var rng = random.new(u64(rings.size))
  count = min(rings.size, most_sampled)
  var sample =
    List.filled_by(count, i => rings[(i * rings.size + rng.below(rings.size)) / count][..])
  Order.all.min_by(order => {
    sample.sort_by(ring => place_of(ring, bounds, order))
    Bounds(sample[..count / 2].join([])).area() + Bounds(sample[count / 2..].join([])).area()
  }) else panic("there are orders")
}

// Decides which chains go in each half of a tree's box. A chain lists the corners of a ring, or the
// ends of a lone edge.

import random
import ./bounds { Bounds, axis_of, span_of }
import ./plane { Spot }

// Sorts the chains that are in `bounds`, so that each half of the list fits in a small box.
pub fn sort_into_halves(edit chains: [List<Spot>], bounds: Bounds) {
  order = best_order(chains, bounds)
  chains.sort_by(chain => place_of(chain, bounds, order))
}

// The ways to put a box's chains in order. Small chains are told apart by how far along it they
// begin. Long ones that lie side by side, or fan out, are told apart by where they point across its
// middle.
type Order = along | across

// A chain that's square to the box never crosses its middle, and gets an infinity or NaN.
fn place_of(chain: [Spot], bounds: Bounds, order: Order) -> F64 {
  match order {
    :along => span_of(chain, bounds.axis).low
    :across => {
      (heading, across) = (axis_of(chain), bounds.axis.turned())
      to_middle = (bounds.along.low + bounds.along.high) / 2.0 - chain[0].dot(bounds.axis)
      chain[0].dot(across) + to_middle * heading.dot(across) / heading.dot(bounds.axis)
    }
  }
}

const most_sampled = 16

// The order that leaves the two halves of the chains in the smallest boxes, judged by a sample.
fn best_order(chains: [List<Spot>], bounds: Bounds) -> Order {
  if chains.size <= 2 { return :along }

  // An even spacing could fall in step with the chains, and pick just one side of a fan.
  var rng = random.new(u64(chains.size))
  count = min(chains.size, most_sampled)
  var sample =
    List.filled_by(count, i => chains[(i * chains.size + rng.below(chains.size)) / count][..])
  Order.all.min_by(order => {
    sample.sort_by(chain => place_of(chain, bounds, order))
    Bounds(sample[..count / 2].join([])).area() + Bounds(sample[count / 2..].join([])).area()
  }) else panic("there are orders")
}

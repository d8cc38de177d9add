// Decides which cell a covering's search splits next. Nothing here can lose part of a region, but
// any change to the order, even among ties, changes which cells a covering has.

import ./cell { Cell, Level, max_level }
import ./overlap { Overlaps }
import ./region { Piece, Region }
import ./zone { Zone }

// A split's gain, as its place on `scale`. The highest goes first. A search compares ranks and not
// gains because they keep its heap's entries small, and most can be read from a small table.
pub type Rank = u16

// Ranks the split of a piece that has two or more children touched.
pub inline fn rank_split(
  region: Region,
  piece: Piece,
  children: Overlaps,
  finest_level: Level,
) -> Rank {
  require piece.level < max_level

  // Testing `touched` first would cost a circle a branch that is hard to predict.
  touched = children.touched.count_ones()
  if region is :zone(zone) and touched == 4 {
    rank_by_looking_ahead(zone, piece.cell, finest_level)
  } else {
    ranks[piece.level][touched][children.partly.count_ones()]
  }
}

// The gain is the area that a split drops, for each cell that it adds. A child that's partly in the
// region counts a little, since a later split can drop some of it. That weight was found by trial.
// `idle_splits` have to come first, and each adds three cells and drops nothing.
fn gain(level: Level, touched: Int, partly: Int, idle_splits: Int = 0) -> F64 {
  area_at(level) * (F64(4 - touched) + 0.1 * F64(partly)) / F64(touched - 1 + 3 * idle_splits)
}

// A cell's area is measured by its range, as `range_last() - range_first()`. Leaves are numbered 2
// apart, so that's 2 for each leaf but the last. It makes a cell a hair more than four times its
// child, which breaks ties between levels in favor of the coarser.
fn area_at(level: Level) -> F64 {
  leaves = 1 << (2 * (max_level - level))
  F64(2 * (leaves - 1))
}

// The gain for each level and each pair of counts, with no idle splits, from the least up. Some of
// those counts never come together, but their steps still tell apart the gains from looking ahead.
const scale = sorted_gains()

fn sorted_gains() -> List<F64> {
  var gains = List<F64>()
  for level in 0..max_level {
    for touched in 2..=4 {
      for partly in 0..=4 { gains.push(gain(level, touched, partly)) }
    }
  }

  gains.sorted()
}

// A gain that's between two steps of the scale ties with the higher one.
fn rank_of(gain: F64) -> Rank { u16(scale.partition_point(step => step < gain)) }

// `ranks[level][touched][partly]` is `rank_of(gain(level, touched, partly))`, worked out in
// advance. The rows for fewer than two children touched aren't used.
const ranks = rank_table()

fn rank_table() -> [[[Rank; 5]; 5]; max_level] {
  var all = [[[u16(0); 5]; 5]; max_level]
  for level in 0..max_level {
    for touched in 2..=4 {
      for partly in 0..=4 {
        all[level][touched][partly] = rank_of(gain(level, touched, partly))
      }
    }
  }

  all
}

// This bounds the time that's spent on an edge which never has the outside next to it.
const most_looks = 32

// An edge that isn't shared can still have the zone on both sides, or go around a hole that's too
// small to matter, and splitting along those would waste the budget. So a cell whose children are
// all touched is ranked by the coarsest split below it that drops something.
fn rank_by_looking_ahead(zone: Zone, start: Cell, finest_level: Level) -> Rank {
  claim terminates
  claim never panics

  var waiting: List<Cell> = [start]
  for looks in 0..=most_looks {
    cell = waiting.get(looks) else break
    (level, idle_splits) = (cell.level(), cell.level() - start.level())

    // There may be something to drop just out of sight. It counts for half, which was found by
    // trial.
    if looks == most_looks { return rank_of(gain(level, 3, 3, idle_splits) / 2.0) }

    Overlaps { touched, partly } = zone.child_overlaps(cell)
    if touched != 15 {
      return rank_of(gain(level, touched.count_ones(), partly.count_ones(), idle_splits))
    }

    if level + 1 < finest_level {
      for digit in 0..4 {
        if ((partly >> digit) & 1) == 1 { waiting.push(cell.child(digit)) }
      }
    }
  }

  0
}

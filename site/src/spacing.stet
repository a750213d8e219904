// Where a bird can go to stand clear of the others. A place is a distance along the bottle.
import ./grid { column_at }
import ./shore { Side }

// Birds stand this many columns apart if they can, and never feed any closer.
pub const elbow_room = 4.0

// A column is judged at its middle, which may be this much clearer than its edge.
const half_column = 0.5

// A bird would go this much further on, sooner than turn around.
const turning_cost = 2

// How many columns a bird can safely go to each side.
pub data Room { left: Int, right: Int }

fn clearance(x: F64, taken: [F64]) -> F64 {
  var least = elbow_room + half_column
  for place in taken { least = min(least, (x - place).abs()) }
  least
}

fn clearance_of(column: Int, taken: [F64]) -> F64 { clearance(F64(column) + half_column, taken) }

fn is_clear(column: Int, taken: [F64]) -> Bool {
  clearance_of(column, taken) >= elbow_room + half_column
}

// The nearest of the clearest columns, or none if it's about as clear here.
pub fn clearer_column(x: F64, facing: Side, room: Room, taken: [F64]) -> Int? {
  here = clearance(x, taken)
  if here >= elbow_room { return none }
  var clearest = here + half_column, least_effort = 0, best: Int? = none
  for side in Side.all {
    for distance in 1..=if side == :left { room.left } else { room.right } {
      column = column_at(x) + side.step * distance
      clear = clearance_of(column, taken)
      effort = distance + if side == facing { 0 } else { turning_cost }
      if clear > clearest or (clear == clearest and effort < least_effort) {
        (clearest, least_effort, best) = (clear, effort, column)
      }
    }
  }

  best
}

// The furthest that a bird can go, up to `most` columns, and stop clear of the others.
pub fn longest_dash(x: F64, side: Side, most: Int, taken: [F64]) -> Int {
  for distance in reverse 1..=most {
    if is_clear(column_at(x) + side.step * distance, taken) { return distance }
  }

  0
}

// The least that a bird can go, from `least` to `most` columns, and stop clear of the others.
pub fn shortest_dash(x: F64, side: Side, least: Int, most: Int, taken: [F64]) -> Int? {
  for distance in least..=most {
    if is_clear(column_at(x) + side.step * distance, taken) { return distance }
  }

  none
}

// Whether a few steps to one side would take a bird too near to another.
pub fn is_blocked(x: F64, side: Side, taken: [F64]) -> Bool {
  taken.any(place => 0.0 < (place - x) * F64(side.step) < elbow_room + half_column)
}

test "a bird makes for the nearest clear sand, and would rather not turn" {
  room = Room { left: 20, right: 20 }
  expect clearer_column(100.5, :left, room, [100.5]) == 95
  expect clearer_column(100.5, :right, room, [100.5]) == 105
  expect clearer_column(100.5, :right, room, [102.5]) == 97
  expect clearer_column(100.5, :right, room, [96.5, 104.5]) is none
}

test "with little room a bird passes its neighbor, or makes do, or stays put" {
  expect clearer_column(100.5, :left, Room { left: 0, right: 7 }, [102.5]) == 107
  expect clearer_column(100.5, :right, Room { left: 2, right: 1 }, [100.5]) == 98
  expect clearer_column(100.5, :right, Room { left: 0, right: 3 }, [102.5]) is none
}

test "a dash stops short of a bird that it couldn't get clear past" {
  expect longest_dash(100.5, :right, 12, [108.5]) == 3
  expect longest_dash(100.5, :right, 13, [108.5]) == 13
  expect longest_dash(100.5, :left, 6, [96.5]) == 0
}

test "a dash that has to go so far goes on past a bird that's in the way, if it can" {
  expect shortest_dash(100.5, :right, 3, 20, [108.5]) == 3
  expect shortest_dash(100.5, :right, 4, 20, [108.5]) == 13
  expect shortest_dash(100.5, :left, 4, 12, [92.5]) is none
}

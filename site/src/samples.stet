// Matrices to try. Each is the text of a file, so it's read just as a dropped one is.
import random

pub table Sample | title: Str          | file_name: Str {
  circuit        | "Singular circuit"  | "circuit.mtx"
  refinery       | "Shuffled refinery" | "refinery.mtx"
  plates         | "Two heated plates" | "plates.mtx"
  stiffness      | "Not so symmetric"  | "stiffness.mtx"
  survey         | "Least squares"     | "survey.txt"
}

pub fn Sample.source(self) -> Text {
  match self {
    :circuit => circuit()
    :refinery => refinery()
    :plates => plates()
    :stiffness => stiffness
    :survey => survey()
  }
}

type Triple { row: Int, column: Int, value: F64 }

fn market_file(symmetry: Str, comment: Str, size: Int, triples: [Triple]) -> Text {
  var text = "%%MatrixMarket matrix coordinate real {symmetry}\n% {comment}\n"
  text.add("{size} {size} {triples.size}\n")
  for triple in triples {
    text.add("{triple.row + 1} {triple.column + 1} {triple.value}\n")
  }

  text
}

// Renumbers the rows and the columns at random, which hides the blocks.
fn shuffled(triples: [Triple], size: Int, edit dice: random.Rng) -> List<Triple> {
  var rows = List.filled_by(size, i => i), columns = List.filled_by(size, i => i)
  dice.shuffle(edit rows)
  dice.shuffle(edit columns)
  triples
    .map(triple => Triple { ..triple, row: rows[triple.row], column: columns[triple.column] })
    .sorted_by(triple => triple.row)
}

fn any_value(edit dice: random.Rng) -> F64 { F64(1 + dice.below(40)) / 4.0 }

// An x is an entry, 0 is a stored zero, 2 is listed twice, and c is listed twice and cancels.
const circuit_picture = """
  xx.x................
  x2x.................
  .xxx................
  x.xx................
  .x..xx..............
  ....xxx.............
  ...x.xx.............
  x.....xx............
  ..x.....xx..........
  .....x..x2..........
  ..........xx........
  ..........x.x..0....
  ...........xx.......
  ..........xxx.....c.
  ...........x.xx.....
  .............xxx....
  ..........x...xx....
  ..............x.xx.x
  ............x...xxx.
  ...............x.xxx
  """

fn circuit() -> Text {
  var dice = random.new(5), triples = List<Triple>()
  for row, marks in circuit_picture.lines() {
    for column, mark in marks.bytes {
      value = any_value(edit dice)
      values: List<F64> = match mark {
        'x' => [value]
        '0' => [0.0]
        '2' => [value, 1.5]
        'c' => [value, -value]
        else => []
      }

      for each_value in values { triples.push(Triple { row, column, value: each_value }) }
    }
  }

  comment = "Two circuits. In one of them, two stamps cancel and cut a connection."
  market_file("general", comment, 20, shuffled(triples, 20, edit dice))
}

// Three plants, each a chain of units. A unit is a loop of equations, fed by earlier units.
fn refinery() -> Text {
  plants: List<List<Int>> = [[8, 26, 5, 14, 1, 1, 1, 20], [18, 6, 6, 30, 4], [12, 1, 1, 22, 4]]
  var dice = random.new(11), triples = List<Triple>(), start = 0
  for units in plants {
    plant_start = start
    for size in units {
      for step in 0..size {
        var columns = Set.of([start + step, start + (step + 1) % size])
        for _ in 0..size / 4 { columns.add(start + dice.below(size)) }
        if start > plant_start { columns.add(plant_start + dice.below(start - plant_start)) }
        for column in columns {
          triples.push(Triple { row: start + step, column, value: any_value(edit dice) })
        }
      }

      start += size
    }
  }

  comment = "Three plants, with their equations and unknowns in no particular order."
  market_file("general", comment, start, shuffled(triples, start, edit dice))
}

// The heat equation on two grids, one with the odd nodes and one with the even.
fn plates() -> Text {
  side = 5
  size = 2 * side * side
  var triples = List<Triple>()
  for row in 0..size {
    if row / 2 >= side {
      triples.push(Triple { row, column: row - 2 * side, value: -1.0 })
    }

    if row / 2 % side > 0 { triples.push(Triple { row, column: row - 2, value: -1.0 }) }
    triples.push(Triple { row, column: row, value: 4.0 })
  }

  market_file(
    "symmetric",
    "Two plates that don't touch, stored as a lower triangle.",
    size,
    triples,
  )
}

const stiffness = """
  %%MatrixMarket matrix coordinate real symmetric
  % The exporter wrote both triangles, and called the result symmetric without looking.
  6 6 15
  1 1 4
  1 2 -1
  2 1 -1
  2 2 4
  2 3 -1.5
  3 2 -1
  3 3 4
  3 6 0.25
  4 4 4
  4 5 0.3
  5 4 0.30000000000000004
  5 5 4
  5 6 -1
  6 5 -1
  6 6 NaN
  """

// Differences in height between survey marks, written as SciPy prints a matrix.
fn survey() -> Text {
  marks = 12
  var lines: List<Text> = ["(0, 0)\t1.0"], row = 1
  for gap in [1, 4] {
    for mark in gap..marks {
      lines.append(["({row}, {mark - gap})\t-1.0", "({row}, {mark})\t1.0"])
      row += 1
    }
  }

  "{row} {marks} {lines.size}\n{lines.join("\n")}\n"
}

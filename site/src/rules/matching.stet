// Pairs as many rows as possible with columns that they touch, by Hopcroft and Karp's method.
// Nothing here recurses, since a path can be as long as the matrix is tall.
import ./graph { Graph }
import ./matrix { Pattern }

pub data Matching { column_of: List<Size?>, row_of: List<Size?> }

// Some of a matrix's rows and columns.
pub data Part { rows: List<Size>, columns: List<Size> }

const unreached = -1

pub fn Matching.new(pattern: Pattern) -> Matching {
  graph = pattern.columns_of
  var matching = Matching {
    column_of: List.filled(graph.size, none),
    row_of: List.filled(pattern.rows_of.size, none),
  }

  loop {
    free_rows = matching.free_rows()
    var search = Search {
      depths: matching.depths_from(free_rows, graph),
      tried: List.filled(graph.size, 0),
    }

    for row in free_rows { matching.augment(row, graph, edit search) }
    if free_rows.all(row => matching.column_of[row] is none) { return matching }
  }
}

pub fn Matching.free_rows(self) -> List<Size> { unmatched(@column_of) }

fn unmatched(partners: [Size?]) -> List<Size> {
  var found = List<Size>()
  for index, partner in partners {
    if partner is none { found.push(index) }
  }

  found
}

// For each row, how far it is from a free row, and how many of its columns have been tried.
type Search { depths: List<Int>, tried: List<Int> }

fn Matching.depths_from(self, free_rows: [Size], graph: Graph) -> List<Int> {
  var depths = List.filled(graph.size, unreached), queue = Deque<Size>()
  for row in free_rows {
    depths[row] = 0
    queue.push_back(row)
  }

  while queue.pop_front() is some(row) {
    for column in graph.neighbors(row) {
      if @row_of[column] is some(holder) and depths[holder] == unreached {
        depths[holder] = depths[row] + 1
        queue.push_back(holder)
      }
    }
  }

  depths
}

// Looks for a chain of rows, each of which can take the next one's column, that ends at a free
// column. If there is one, every row on it moves along, and `start` gets a column.
fn Matching.augment(edit self, start: Size, graph: Graph, edit search: Search) {
  var path: List<Size> = [start]
  while path.last() is some(row) {
    column = graph.neighbors(row).get(search.tried[row]) else {
      path.pop()
      continue
    }

    search.tried[row] += 1
    holder = @row_of[column] else break
    if search.depths[holder] == search.depths[row] + 1 { path.push(holder) }
  }

  for row in path {
    column = graph.neighbors(row)[search.tried[row] - 1]
    @column_of[row] = column
    @row_of[column] = row
    search.depths[row] = unreached
  }
}

// These free rows, all the rows that they compete with, and the columns that they compete for.
pub fn Matching.rivals_of(self, free_rows: [Size], pattern: Pattern) -> Part {
  (rows, columns) = alternate(free_rows, pattern.columns_of, @row_of)
  Part { rows, columns }
}

// The part of the matrix that has more rows than columns.
pub fn Matching.overdetermined(self, pattern: Pattern) -> Part { @rivals_of(@free_rows(), pattern) }

// The part of the matrix that has more columns than rows.
pub fn Matching.underdetermined(self, pattern: Pattern) -> Part {
  (columns, rows) = alternate(unmatched(@row_of), pattern.rows_of, @column_of)
  Part { rows, columns }
}

// Goes out by any nonzero and back by the matching, for as far as that leads. Returns what it
// reached on the side that it started from, and on the other.
fn alternate(starts: [Size], graph: Graph, partners: [Size?]) -> (List<Size>, List<Size>) {
  var near = starts.list(), far = Set<Size>(), next = 0
  while next < near.size {
    for node in graph.neighbors(near[next]) {
      if far.has(node) { continue }
      far.add(node)
      near.push(partners[node] else panic("the matching could have been larger"))
    }

    next += 1
  }

  (near, far.keys())
}

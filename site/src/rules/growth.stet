// Grows a matching into a largest one of a fuller pattern, by pushing and relabeling. On a shuffled
// mesh, that's several times as fast as starting over with Hopcroft and Karp's method.
import ./matching { Matching }
import ./matrix { Pattern }

pub fn grow(take matching: Matching, pattern: Pattern) -> Matching {
  var waiting = Deque<Size>()
  for row in matching.free_rows() { waiting.push_back(row) }

  while not waiting.is_empty() {
    // The distances go stale, so they're measured again after about as much work as that takes.
    var distances = measure(matching, pattern)
    var budget: Int = pattern.columns_of.size + pattern.rows_of.size + pattern.rows_of.edge_count()
    while budget > 0 and waiting.pop_front() is some(row) {
      columns = pattern.columns_of.neighbors(row)
      budget -= 1 + columns.size
      column = take_nearest(columns, edit distances) else continue
      if matching.row_of[column] is some(holder) {
        matching.column_of[holder] = none
        waiting.push_back(holder)
      }

      matching.column_of[row] = column
      matching.row_of[column] = row
    }
  }

  matching
}

// For each column, how many rows would have to move along to free it. If that can't be done, it's
// the number of columns.
fn measure(matching: Matching, pattern: Pattern) -> List<Int> {
  too_far: Int = pattern.rows_of.size
  var distances = List.filled(too_far, too_far), queue = Deque<Size>()
  for column, holder in matching.row_of {
    if holder is not none { continue }
    distances[column] = 0
    queue.push_back(column)
  }

  while queue.pop_front() is some(column) {
    for row in pattern.rows_of.neighbors(column) {
      if matching.column_of[row] is some(held) and distances[held] == too_far {
        distances[held] = distances[column] + 1
        queue.push_back(held)
      }
    }
  }

  distances
}

// The one of a row's columns that's easiest to free. Once the row has it, freeing it means moving
// that row to its second best.
fn take_nearest(columns: [Size], edit distances: List<Int>) -> Size? {
  too_far: Int = distances.size
  var nearest: Size? = none, least = too_far, second = too_far
  for column in columns {
    second = min(second, max(least, distances[column]))
    if distances[column] < least { (nearest, least) = (column, distances[column]) }
  }

  distances[try nearest] = min(second + 1, too_far)
  nearest
}

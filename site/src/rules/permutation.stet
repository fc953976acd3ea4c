// A new order for a matrix's rows, or for its columns.
pub type Permutation { pub readonly original_at: List<Size>, pub readonly place_of: List<Size> }
  // Each list undoes the other, so every index has exactly one place.
  claim @original_at.size == @place_of.size
  claim every place, index in @original_at { @place_of.get(index) == place }
  claim every index, place in @place_of { @original_at.get(place) == index }

// Puts the indexes of `keys` in order of their keys. Those that tie stay in their old order.
pub fn Permutation.sorting<K: Ordered + Copy>(keys: [K]) -> Permutation {
  claim result.place_of.size == keys.size

  indexes = List.filled_by(keys.size, index => Size(index))
  original_at = indexes.sorted_by(index => keys[index])
  var place_of = List.filled(keys.size, Size(0))
  for place, index in original_at { place_of[index] = place }

  Permutation { original_at, place_of }
}

expect Permutation.sorting([30, 10, 30, 20]).original_at == [1, 3, 0, 2]
expect Permutation.sorting([30, 10, 30, 20]).place_of == [2, 0, 3, 1]
expect Permutation.sorting<Int>([]).place_of.is_empty()

// Everything that the page shows about a file, worked out in one go.
import ./blocks { Block, Ordering }
import ./causes { Cause, are_simplest_first, find_causes }
import ./cells { Cell, Entry, entries_in, has_no_repeats, listed_at, merge, total }
import ./contents { are_cells_of }
import ./dots { Dot, reorder }
import ./evidence { Verdict, is_justified, is_rank, verdict_agrees_with_rank }
import ./findings { Finding, Kind, check_file, flag_entries, flag_symmetry }
import ./matching { Matching }
import ./matrix { Matrix }
import ./reader/errors { ReadError }
import ./reader/header { Field }
import ./reader/listing { Note }
import ./reader/read { read_listing }
import ./shortages { are_causes, check_causes }
import ./symmetry { Symmetry, expand }
import ./turns { check_turns, is_solved_in_turn }
import ./verdict { decide, structural_rank }
import ./zeros { filled_rank, is_filled_rank }

pub type Analysis {
  pub readonly field: Field,
  pub readonly declared: Symmetry,  // What the file says.
  pub readonly read_as: Symmetry,   // That, or the one that was chosen in its place.
  pub readonly first_index: Size,
  pub readonly entries: ProofOnly<List<Entry>>,  // As they were read.
  pub readonly entry_count: Size,
  pub readonly notes: List<Note>,
  pub readonly matrix: Matrix,
  pub readonly stored: ProofOnly<List<Cell>>,  // The cells that aren't mirrored, which come first.
  pub readonly findings: List<Finding>,
  pub readonly flags: List<Kind?>,  // The most serious finding about each cell.
  pub readonly matching: Matching,
  pub readonly rank: Size,
  pub readonly verdict: Verdict,
  pub readonly ordering: Ordering,
  pub readonly dots: List<Dot>,
  pub readonly causes: List<Cause>,
  pub readonly second_rank: Size?,  // As if every stored zero were a nonzero.
}
  // The matrix is the one that the entries describe.
  claim are_cells_of(@matrix.cells, @entries, if @matrix.is_square() { @read_as } else { :general })
  claim every cell in @matrix.cells {
    cell.row < @matrix.row_count and cell.column < @matrix.column_count
  }

  // Each entry is counted exactly once, and the diagonal has only what was listed there.
  claim @entry_count == @entries.size
  claim @matrix.cells.sum(entries_in) == @entries.size
  claim every dot in @dots {
    if dot.cell.row == dot.cell.column {
      identical(dot.cell.value, total(listed_at(@entries, dot.cell.row, dot.cell.row)))
    }
  }

  // The findings are about the stored cells, and each one's dot has a flag.
  claim @stored.size <= @matrix.cells.size
  claim every i, cell in @matrix.cells {
    if i < @stored.size {
      identical(cell, @stored[i]) and not cell.is_mirrored
    } else {
      cell.is_mirrored
    }
  }
  claim flag_entries(@findings, @entries, @stored)
  claim flag_symmetry(@findings, @stored, if @matrix.is_square() { @read_as } else { :general })
  claim every finding in @findings {
    finding.cell < @stored.size and @flags.get(finding.cell) is some(some(_))
  }

  // The verdict has its evidence, and says the same as the rank.
  claim is_justified(@matrix, @verdict)
  claim is_rank(@matrix, @rank) and @rank <= @matrix.full_rank()
  claim (@verdict is :singular(_)) == (@rank < @matrix.full_rank())

  // Each cell is one dot, which is drawn where the axes give its own coordinates.
  claim has_no_repeats(@matrix.cells)
  claim @dots.size == @matrix.cells.size
  claim every i, dot in @dots { identical(dot.cell, @matrix.cells[i]) }
  claim every dot in @dots {
    @ordering.rows.original_at.get(dot.row_place) == dot.cell.row
      and @ordering.columns.original_at.get(dot.column_place) == dot.cell.column
  }

  // The blocks cover the matrix, and can be solved in turn. If it's nonsingular, each is square.
  claim @ordering.rows.original_at.size == @matrix.row_count
  claim @ordering.columns.original_at.size == @matrix.column_count
  claim is_solved_in_turn(@ordering, @dots, @rank)
  claim if @verdict is :full_rank(_) and @matrix.is_square() {
    every block in @ordering.blocks { block.rows.size == block.columns.size }
  }

  // Each cause is a real shortage, none is left out, and the simplest come first.
  claim @causes.is_empty() == (@rank == @matrix.column_count)
  claim are_causes(@matrix, @rank, @causes) and are_simplest_first(@causes)

  // There's a second rank just when stored zeros could be to blame for a cause.
  claim (@second_rank is not none)
    == (@rank < @matrix.column_count and any cell in @matrix.cells { not cell.is_nonzero() })
  claim if @second_rank is some(second) { is_filled_rank(@matrix, second) }

// `chosen` takes the place of the symmetry that the file declares.
pub fn analyze(text: Str, chosen: Symmetry? = none) -> Analysis fails ReadError {
  claim succeeds == (read_listing(text) succeeds)
  claim if succeeds and read_listing(text) returns listing {
    identical(result.entries, listing.entries)
      and result.matrix.row_count == listing.row_count
      and result.matrix.column_count == listing.column_count
      and result.first_index == listing.first_index
      and result.declared == listing.symmetry
      and result.read_as == (chosen else listing.symmetry)
  }

  listing = read_listing(text)
  (row_count, column_count) = (listing.row_count, listing.column_count)
  read_as = chosen else listing.symmetry

  // Only a square can be symmetric. Mirroring any other shape would put cells outside it.
  symmetry = if row_count == column_count { read_as } else { :general }
  stored = merge(listing.entries)
  findings = check_file(listing.entries, stored, symmetry)

  matrix = Matrix { row_count, column_count, cells: expand(stored, symmetry) }
  pattern = matrix.pattern()
  matching = Matching(pattern)
  ordering = Ordering(pattern, matching)
  rank = structural_rank(matrix, pattern, matching)
  verdict = decide(matrix, pattern, matching)
  proof verdict_agrees_with_rank(matrix, verdict, rank)

  dots = reorder(matrix.cells, ordering.rows, ordering.columns)
  if not check_turns(ordering, dots, rank) { panic("the blocks can't be solved in turn") }
  causes = find_causes(ordering, rank)
  if not check_causes(matrix, rank, causes) { panic("the causes don't account for the rank") }
  suspects_zeros = rank < column_count and matrix.cells.any(cell => not cell.is_nonzero())
  second_rank: Size? = if suspects_zeros { filled_rank(matrix, matching) } else { none }
  Analysis {
    field: listing.field,
    declared: listing.symmetry,
    read_as,
    first_index: listing.first_index,
    entries: proof_only(listing.entries),
    stored: proof_only(stored),
    entry_count: listing.entries.size,
    notes: listing.notes,
    flags: flag_cells(findings, matrix.cells.size),
    matrix,
    findings,
    matching,
    rank,
    verdict,
    ordering,
    dots,
    causes,
    second_rank,
  }
}

// The most serious findings come first, so going backward leaves those on top.
fn flag_cells(findings: [Finding], cell_count: Size) -> List<Kind?> {
  claim result.size == cell_count
  claim every finding in findings { result.get(finding.cell) is some(some(_)) }

  var flags: List<Kind?> = List.filled(cell_count, none)
  for finding in reverse findings {
    flags[finding.cell] = finding.kind
    if finding.partner is some(partner) { flags[partner] = finding.kind }
  }

  flags
}

// Whether the zeros leave room for a unique solution, if only a least-squares one.
pub fn Analysis.is_solvable(self) -> Bool {
  claim result == (@verdict is :full_rank(_) and @matrix.row_count >= @matrix.column_count)

  @rank == @matrix.column_count
}

// Whether the first cause is a better place to look than the displayed set of rows.
pub fn Analysis.leads_with_cause(self) -> Bool {
  first = @causes.first() else return false
  :singular(witness) = @verdict else return true
  first.touched.size < witness.columns.size
}

pub fn Analysis.is_pivot(self, cell: Cell) -> Bool { @matching.column_of[cell.row] == cell.column }

pub fn Analysis.count_of(self, kind: Kind) -> Int {
  @findings.count(finding => finding.kind == kind)
}

pub fn Analysis.nonzero_count(self) -> Int { @matrix.cells.count(cell => cell.is_nonzero()) }

// What the file calls this row or column.
pub fn Analysis.name(self, index: Int) -> Int { index + @first_index }

// This is a nonzero in `block`'s rows, outside its own columns and inside `other`'s.
pub spec fn links(dot: Dot, block: Block, other: Block) -> Bool {
  dot.cell.is_nonzero()
    and block.rows.has(dot.row_place)
    and not block.columns.has(dot.column_place)
    and other.columns.has(dot.column_place)
}

// The earlier blocks whose columns this one's rows touch, in order.
pub fn Analysis.blocks_needed_by(self, block: Block) -> List<Size> {
  claim every index in result { index < @ordering.blocks.size }
  claim every index, other in @ordering.blocks {
    result.has(index) == any dot in @dots { links(dot, block, other) }
  }

  // Nobody is told to solve a later block first, or one in another group.
  claim every own, same in @ordering.blocks {
    if same == block {
      every index in result { index < own and @ordering.blocks[index].group == block.group }
    }
  }

  var needed = Set<Size>()
  for at, dot in @dots {
    invariant every index in needed {
      index < @ordering.blocks.size
        and any seen in @dots { links(seen, block, @ordering.blocks[index]) }
    }

    invariant every seen in 0..at {
      every index, other in @ordering.blocks {
        if links(@dots[seen], block, other) { needed.has(index) }
      }
    }

    prove @ordering.columns.place_of.get(dot.cell.column) == dot.column_place
    is_outside = block.rows.has(dot.row_place) and not block.columns.has(dot.column_place)
    if is_outside and dot.cell.is_nonzero() {
      needed.add(@ordering.block_of_column(dot.cell.column))
    }
  }

  needed.keys().sorted()
}

pub fn Analysis.cells_in(self, rows: [Size]) -> List<Cell> {
  wanted = Set.of(rows)
  @matrix.cells.filter(cell => wanted.has(cell.row))
}

import ./rules/analysis { analyze }

// The rank, and the numbers of blocks, of groups and of findings.
fn figures(sample: Sample) -> (Int, Int, Int, Int) {
  found = analyze(sample.source())
  (found.rank, found.ordering.blocks.size, found.ordering.group_count, found.findings.size)
}

expect figures(:circuit) == (19, 7, 2, 4)
expect figures(:refinery) == (180, 18, 3, 0)
expect figures(:plates) == (50, 2, 2, 0)
expect figures(:stiffness) == (6, 1, 1, 6)
expect figures(:survey) == (12, 1, 1, 0)

# Reviews

## 2027-01-08, at 36640b7

A slash separates a file's lines. Everything below was seen on the built site, in Chromium.

### What was tried

- 3,000 random files of every field and symmetry, some with **Read as**, against a separate model of
  the rank, the verdict, its rows, the second rank, the counts of causes and square blocks, and the
  download, which was opened again. They all agreed, so no proved rule was seen to fail.
- About 60 odd files: byte order marks, line endings, titles, Octave's comments, extreme values, and
  files that are cut short or joined.
- 14 files near the limits, such as shuffled grids, a star, one row and one position. The slowest
  took 28 seconds, and none crashed.
- Opening a changed file again, dropping or editing during an analysis, and pointing at the dots.

### Bugs, worst first

**1. Two Octave variables are merged into one matrix, if a dense one with three columns is first.**
This is a mesh's triangles and then its matrix. It was written by hand in Octave's text format.

    # name: T
    # type: matrix
    # rows: 2
    # columns: 3
     1 2 3
     2 4 3

    # name: A
    # type: sparse matrix
    # nnz: 4
    # rows: 4
    # columns: 4
    2 1 5
    2 2 5
    3 3 5
    4 4 5

- Right: a refusal at the second variable, as when A comes first, or else A's own verdict. That's
  singular, since row 1 is empty. The owner had other types' comments stay comments, but also had
  files of several variables refused, and no variable here is the matrix that was judged.
- Seen: "Structurally nonsingular", with 6 entries, "No size is given" and no warning, on the page
  and in the report. T's rows became entries at (1, 2) and (2, 4).

**2. Text that's typed in the editor is lost, if the editor was opened during an analysis.** Open
`1 1 7`. Drop a diagonal matrix of 300,000 entries, and press **Edit or paste** while it says
"Analyzing…". Once that's over, type `1 1 1 / 2 2 99`, press **Close**, and open the editor again.

- Right: the typed text. README.md says that it's kept until another file is opened, and none was
  opened after it was typed.
- Seen: the editor is blank.

**3. A bare list whose second line lacks its value is refused at a sound line.** Open
`1 1 4 / 2 2 / 3 3 1 / 4 4 1`, `1,1,4 / 2,2, / 3,3,1` or `3 3 3 / 1 1 / 2 2 5 / 3 3 1`.

- Right: a refusal at line 2, the only one that's unlike the rest. The owner has called blaming a
  sound line a fault, and a value that's missing from line 3 is blamed on line 3.
- Seen: "Line 3: Expected a row and a column, but found 3 items."

**4. A choice of Read as comes back after it has ended.** Open
`%%MatrixMarket matrix coordinate real general / 2 2 2 / 1 1 4 / 2 1 1`, and read it as symmetric.
Edit the header to `skew-symmetric` and analyze it. Then edit it back to `general` and analyze it.

- Right: general, and singular. README.md says that the choice doesn't last through an edit that
  changes the file's own claim, and both edits did.
- Seen: symmetric again, and "Structurally nonsingular". It does warn that it's read as symmetric.

### For the owner to decide

These follow README.md, but could hurt a user.

1. **Should one gap in the diagonal cost a download its short form?** This is README.md's open
   question. Take the ticket's 500 × 500 grid, and leave out row and column 1's entries, or add the
   constraint `250001 1 1`. The 11 MB file downloads as 23 MB and general, and the page refuses to
   open that, which was the ticket's complaint. Only a comment in the download says why. An empty row
   needn't cost any block: `real symmetric / 3 3 3 / 2 2 4 / 3 2 -1 / 3 3 4` downloads as general,
   but the same matrix with its empty row and column last stays symmetric.
2. **Should titles that aren't used get a warning?** `# value,row,col / 4,1,1 / 3,2,2`, with titles in
   a comment as NumPy's savetxt writes them, is a nonsingular 2 × 2 but is called a singular 4 × 4.
   The same happens under `vals,rows,cols`, and `# col,row,value` is read transposed. Nothing says so.
3. **Should Octave's `# type: global sparse matrix` give a size?** Followed by
   `# rows: 3 / # columns: 3 / 1 1 4 / 2 2 5`, it's called a nonsingular 2 × 2, though row 3 is empty.
4. **Should a size line with the right count get a warning if an entry is outside it?** An index
   that's off by one is a likely cause of a bug report. In `3 3 3 / 1 1 1 / 2 2 1 / 4 4 1`, the first
   line becomes an entry that fills the empty row 3, and it's called a nonsingular 4 × 4. The page
   says only "No size is given", though a size line with the wrong count gets a warning.
5. **Should the page always open its own download?** A 49 MB complex diagonal matrix with a million
   rows downloads as 65 MB, with its comments, and is then refused.

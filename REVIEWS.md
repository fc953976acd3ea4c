# Reviews

The six bugs in these two reviews have since been fixed. The owner answered the first review's
questions 1 and 4, as README.md now says, and wants no change for the others.

## 2027-01-08, at 36640b7

A slash separates a file's lines. Everything below was seen on the built site, in Chromium.

### What was tried

- 3,000 random files of every field and symmetry, some with **Read as**, against a separate model of
  the rank, the verdict, its rows, the second rank, the counts of causes and square blocks, and the
  download, which was opened again. They all agreed, so no proved rule was seen to fail.
- About 60 odd files: byte order marks, line endings, titles, Octave's comments, extreme values, and
  files that are cut short or joined.
- 14 files near the limits, such as shuffled grids, a star, one row and one position. The slowest
  took 28 seconds, and none crashed.
- Opening a changed file again, dropping or editing during an analysis, and pointing at the dots.

### Bugs, worst first

**1. Two Octave variables are merged into one matrix, if a dense one with three columns is first.**
This is a mesh's triangles and then its matrix. It was written by hand in Octave's text format.

    # name: T
    # type: matrix
    # rows: 2
    # columns: 3
     1 2 3
     2 4 3

    # name: A
    # type: sparse matrix
    # nnz: 4
    # rows: 4
    # columns: 4
    2 1 5
    2 2 5
    3 3 5
    4 4 5

- Right: a refusal at the second variable, as when A comes first, or else A's own verdict. That's
  singular, since row 1 is empty. The owner had other types' comments stay comments, but also had
  files of several variables refused, and no variable here is the matrix that was judged.
- Seen: "Structurally nonsingular", with 6 entries, "No size is given" and no warning, on the page
  and in the report. T's rows became entries at (1, 2) and (2, 4).

**2. Text that's typed in the editor is lost, if the editor was opened during an analysis.** Open
`1 1 7`. Drop a diagonal matrix of 300,000 entries, and press **Edit or paste** while it says
"Analyzing…". Once that's over, type `1 1 1 / 2 2 99`, press **Close**, and open the editor again.

- Right: the typed text. README.md says that it's kept until another file is opened, and none was
  opened after it was typed.
- Seen: the editor is blank.

**3. A bare list whose second line lacks its value is refused at a sound line.** Open
`1 1 4 / 2 2 / 3 3 1 / 4 4 1`, `1,1,4 / 2,2, / 3,3,1` or `3 3 3 / 1 1 / 2 2 5 / 3 3 1`.

- Right: a refusal at line 2, the only one that's unlike the rest. The owner has called blaming a
  sound line a fault, and a value that's missing from line 3 is blamed on line 3.
- Seen: "Line 3: Expected a row and a column, but found 3 items."

**4. A choice of Read as comes back after it has ended.** Open
`%%MatrixMarket matrix coordinate real general / 2 2 2 / 1 1 4 / 2 1 1`, and read it as symmetric.
Edit the header to `skew-symmetric` and analyze it. Then edit it back to `general` and analyze it.

- Right: general, and singular. README.md says that the choice doesn't last through an edit that
  changes the file's own claim, and both edits did.
- Seen: symmetric again, and "Structurally nonsingular". It does warn that it's read as symmetric.

### For the owner to decide

These follow README.md, but could hurt a user.

1. **Should one gap in the diagonal cost a download its short form?** This is README.md's open
   question. Take the ticket's 500 × 500 grid, and leave out row and column 1's entries, or add the
   constraint `250001 1 1`. The 11 MB file downloads as 23 MB and general, and the page refuses to
   open that, which was the ticket's complaint. Only a comment in the download says why. An empty row
   needn't cost any block: `real symmetric / 3 3 3 / 2 2 4 / 3 2 -1 / 3 3 4` downloads as general,
   but the same matrix with its empty row and column last stays symmetric.
2. **Should titles that aren't used get a warning?** `# value,row,col / 4,1,1 / 3,2,2`, with titles in
   a comment as NumPy's savetxt writes them, is a nonsingular 2 × 2 but is called a singular 4 × 4.
   The same happens under `vals,rows,cols`, and `# col,row,value` is read transposed. Nothing says so.
3. **Should Octave's `# type: global sparse matrix` give a size?** Followed by
   `# rows: 3 / # columns: 3 / 1 1 4 / 2 2 5`, it's called a nonsingular 2 × 2, though row 3 is empty.
4. **Should a size line with the right count get a warning if an entry is outside it?** An index
   that's off by one is a likely cause of a bug report. In `3 3 3 / 1 1 1 / 2 2 1 / 4 4 1`, the first
   line becomes an entry that fills the empty row 3, and it's called a nonsingular 4 × 4. The page
   says only "No size is given", though a size line with the wrong count gets a warning.
5. **Should the page always open its own download?** A 49 MB complex diagonal matrix with a million
   rows downloads as 65 MB, with its comments, and is then refused.

## 2027-01-08, a second review, at 7f91332

The code hasn't changed since the review above, so its bugs and questions are still open. This one
looked mostly at the tables, the plot and the controls, again on the built site in Chromium. G stands
for `%%MatrixMarket matrix coordinate real general`.

### What was tried

- 500 random files against a separate model of each cause's members and zeros, the report's zeros,
  the duplicates and explicit zeros with their lines, the groups, and what each block needs. Every
  dot was stepped through in both orders, and its card, axis labels and ink were read. All agreed.
- 5,670 random clicks, drags, pinches, keys and resizes, with no panic. Screenshots of a phone, dark
  mode and a very thin matrix.
- 16 kinds of matrix with stored zeros, of up to 300,000 entries, to slow down the second rank. None
  took over 4 seconds. Of 10 shuffled symmetric ones with a million entries, the slowest took 64.
- Using the tables at a million entries, pasting 100,000 lines, dropping a folder, and about 50 more
  odd files. Opening the 500 × 500 grid 14 times over didn't go on adding memory.

### Bugs, worst first

Both are small, and in both the page warns of the symmetry that it used.

**1. Read as jumps back during an analysis, so a second choice goes wrong.** Open a symmetric
100,000 × 100,000 file with a 4 at (k, k) and a 1 at (k + 1, k) for each odd k, which takes a second
or two. Focus **Read as**, press Down for skew-symmetric, and press Up while it says "Analyzing…".

- Right: symmetric again, and "Structurally nonsingular", as the same keys give on a 2 × 2 file.
- Seen: after Down, the box still says "symmetric". Up then picks general, and the verdict is
  "Structurally singular". Opening the list and picking "symmetric" doesn't take the choice back
  either: the file ends up read as skew-symmetric.

**2. A new matrix gets the last one's Read as, if the editor was closed after Clear.** In the editor,
press **Clear**, analyze `1 1 4 / 2 1 1`, and read it as symmetric. Open the editor, and press
**Clear** and **Close**. Open it again, and analyze `1 1 9 / 3 1 2 / 2 2 1`.

- Right: general, and singular, as it is without the **Close**. The choice was for another matrix,
  and closing the editor shouldn't change a verdict.
- Seen: it's read as symmetric, and called "Structurally nonsingular".

Bug 3 above also has a form under Octave's comments, where it's the first entry that lacks its value.
`# type: sparse matrix / # nnz: 3 / # rows: 3 / # columns: 3 / 1 1 / 2 2 4 / 3 3 1` is refused at its
sound line 6.

### For the owner to decide

1. **Should a first line of `0,1,2` get a warning?** Those are the titles that pandas gives unnamed
   columns. They have digits, so they become an entry. `0,0,4 / 1,0,1` is singular, but below `0,1,2`
   it's called "Structurally nonsingular", with no warning. Above a list that counts from 1, they add
   a row 0 and a column 0, so the nonsingular `1,1,4 / 2,2,5` is called singular.
2. **Should a tall matrix's verdict name an empty column before an empty row?** In
   `G / 4 2 3 / 1 1 1 / 2 1 1 / 3 1 1`, the fault is that column 2 is empty. The verdict names only
   row 4, since rows come first on a tie. But a tall matrix can spare a row, and with `4 1 1` added
   it's still singular. Only then does the verdict name column 2.
3. **Should an empty field between tabs be refused, as one between commas is?** `1,,2 / 2,,1` is
   refused, but with tabs for its commas it's called a nonsingular pattern, with no warning.
4. **Should Clear be undoable?** It's next to **Close**, and Ctrl+Z doesn't bring the text back. Nor
   does opening the editor again, though the page still shows that matrix. Pasted text is then gone.
5. **Should the report cut its set of rows short, as it does its causes?** With 50,001 scattered rows
   in the set, it's 689,000 characters, which is a lot to paste as a reply.
6. **Should the second rank fill a skew-symmetric diagonal?** With that header, `3 3 2 / 2 1 1 / 3 3 0`
   gets "other values at those places could mend it", but any other value at (3, 3) breaks the claim.
7. **Should README.md give a higher figure for memory?** It says about half a gigabyte. The symmetric
   file with a million rows and an entry at each (k, k + 1), half of them zeros, kept 1.2 GB in use.

# Sparse Matrix Structure

A page for the bug report that says "the solver fails on this matrix". Drop the file on it, and it
shows whether the zeros alone rule out a unique solution, which blocks could be solved in turn, and
which entries look like mistakes. It has no server, and the file stays on your device.

- **Open** a Matrix Market coordinate file, or a list with a row, a column and a value on each line.
  CSV, Octave's text format and lines such as `(3, 7) -0.5` work too. You can also paste a matrix,
  edit one, or try a sample.
- **Block order** slides the dots into block lower triangular form. The axes, and any dot that you
  point at, keep the file's own numbers. Drag to pan, and zoom with the wheel, a pinch, or + and -.
  N and P step through the dots in view.
- **Causes** lists each set of rows that touches too few columns, and each set of columns that
  touches too few rows, with the zeros that it stores. Pick one to mark it and zoom in on it, in
  either order. The verdict counts them, and says whether stored zeros are to blame.
- **Findings** lists duplicates, explicit zeros, NaNs, infinities and false claims of symmetry. Pick
  one to see its dot and its line. **Read as** tries another symmetry on the same file, and
  warns of it. The choice lasts through an edit, unless that changes the file's own claim.
- **Copy a report** gives a reply in Markdown, and the reordered matrix can be downloaded.

It's written in Stet, whose pages are experimental, and has been tried only in Chromium.

    stet run --watch                  # serves the page, and needs Node 22.15 or later
    stet prove --thorough
    stet test --thorough --scripts    # needs Chromium
    stet release                      # writes the site to site/dist

## The download

It's a Matrix Market file in block order, with duplicates added up and stored zeros listed. Its
comments give the original rows and columns, and its size line counts the entries that follow.

- A matrix that's read with a symmetry keeps its short form. The header names that symmetry, which
  follows **Read as**, and only the diagonal and what's below it are listed.
- The exception is where that would add, lose or change an entry: the matrix isn't square, a stored
  pair contradicts the symmetry, or block order doesn't keep it. Then the download is general, with
  every entry, and a comment says so. Block order keeps it if the diagonal is all nonzeros.
- A symmetric matrix doesn't give up block order to stay short. Block order moves rows and columns
  separately, so where the diagonal has a gap, as in a saddle point, a singular matrix or a
  skew-symmetric one, it usually takes the symmetry away. That download stays general, at its full
  size, and may be too large for the page to open.
- If the file's own diagonal contradicts the symmetry, it's listed as it is, in the short form, since
  nothing is lost. If block order would move such a value onto the diagonal, the download is general.
  A pair of 0 and -0, or of two NaNs, counts as agreeing.
- A matrix that's read as general downloads as general, even if it happens to be symmetric.

## Causes

A matrix has causes just when its rank is less than its number of columns. They come from its
nonzeros, mirrored ones included.

- A row is loose if deleting it would leave the rank the same. Loose rows that share a column,
  directly or through other loose rows, are the members of one cause, which touches all of their
  columns. All empty rows together are one cause. Columns make causes in the same way.
- A cause is short by its number of members less the number that it touches. Those that touch fewer
  come first, then rows before columns, and then the one with the lowest member.
- If the first touches fewer than the displayed set of rows does, or no set is displayed, the verdict
  names it, and the plot marks it in place of the set. What's marked is easy to spot at any zoom.
- A cause's zeros are those stored in its members, outside what it touches. Canceled duplicates and
  mirrored zeros count. They're counted, and the first five are given, by row and then column. A
  cause that has none says nothing of zeros.
- If a matrix has causes and stores any zero, the verdict gives a second rank, as if every stored
  zero were a nonzero. If that's the number of columns, other values could mend the matrix. If it's
  less, the zeros are partly to blame when it's higher than the rank, and otherwise they aren't.
- The list has the first 5,000 causes, and the report the first ten. Both give the true count.

## Limits

- **A bare list's size line has no mark,** so an entry can pass for one. In `2 2 2`, `1 1 4`,
  `1 2 3`, the first line is read as the size, and the matrix is singular. As an entry, it would make
  it nonsingular. The text can't settle it, so the page and the report say which it chose. Writing
  `2 2 2.0` makes it an entry.
- **The warning of a size that's too small is a guess.** In `3 3 3`, `1 1 1`, `2 2 1`, `4 4 1`, the
  first line is still read as an entry, and the verdict includes it. A sound list such as `1 1 1`,
  `2 2 1` gets the warning too, unless it's written `1 1 1.0`. A size with an entry outside it gets
  none if its count is also wrong, is more than its rows times its columns, or is written as `3.0`.
- **The line that's blamed in a mixed list is a guess.** If most entries have lost their values, as
  in `1 1 4`, `2 2`, `3 3`, it's the one that kept its own. A size line with the wrong count, or with
  an entry outside it, counts as an entry of three items. The file is refused either way.
- **Some files are misread with no warning,** so the verdict is about another matrix.
  - Titles that have digits become an entry. pandas calls unnamed columns `0,1,2`, and that line
    makes the singular `0,0,4`, `1,0,1` nonsingular.
  - Titles in a comment are skipped, so a list under `# col,row,value` is read transposed. So is one
    under titles that the page doesn't know, such as `cols,rows,values`.
  - Octave's `# type: global sparse matrix` gives no size, so empty last rows and columns are lost.
  - An empty field between tabs isn't noticed. If every entry has one, the list is read as a pattern.
- **A verdict can mislead.** A tall matrix can spare a row, but if it has both an empty row and an
  empty column, the verdict names the row, though the column is what makes it singular. The second
  rank fills a zero that's stored on a skew-symmetric diagonal, so the verdict may say that another
  value could mend the matrix, though any other would break the symmetry.
- **A pasted or edited matrix is dropped without asking.** A click on a sample, another file or a
  reload ends it, and nothing is saved. **Clear** can't be undone.
- **Choosing Read as abandons a file that's being analyzed.** The page reads the matrix that it was
  showing with that symmetry instead.
- **What you take away can be large.** A report gives its whole set of rows, however long that is. A
  download can be over 64 MB, and the page then refuses to open it.

## The rules that it keeps

Some rules are **proved** for every input. The verdict, both ranks, the blocks and the causes come
from searches that aren't proved, so their rules are **checked on every call**, by code that is. If
a check fails, the file gets no analysis. The main claims are in site/src/rules/analysis.stet.

All of the rules share these gaps, which are **only tested**:

- **Reading the file.** The proofs start from the entries that were read. It's proved that those are
  inside the matrix and in the file's order, with no line used twice. It isn't proved that each line
  becomes the right entry, or that the size and the symmetry are the ones that the file meant.
- **Showing the answer,** in the page, the plot, the report and the download's text, except where a
  rule below says otherwise.
- **Getting an answer at all.** No proof says that a search ends, or that it passes its check.
- **Comparing two NaNs,** when deciding whether a pair is symmetric.

**A matrix is called structurally singular only with a displayed set of rows that touch fewer
columns than there are rows in the set.** The set and its columns are checked on every call. For any
other verdict, it's checked that every row has a column of its own, or the reverse in a tall matrix.
It's proved that no matrix could pass both checks, that the headlines "Structurally singular" and
"Structurally nonsingular" are each chosen just when they're true, and that a list such as "1–4, 7"
names just the rows that it was made from.

**The rank is the most rows that can each be matched to a column of their own.** This is checked on
every call. It's proved that a matrix is singular just when its rank is less than its shorter side.

**Where there are causes, none is left out.** Together, those of rows are short by the number of rows
less the rank, and those of columns by the number of columns less the rank. **Every cause is short by
at least 1, touches exactly what's listed, and shares no member with another.** Both are checked on
every call, and the causes' order is proved. It's only tested that every member is loose, that no
cause could be split, that the empty rows or columns are together, and which cause the verdict names.

**A cause's zeros are those stored in its members, outside what it touches.** Their count is proved,
and so is the choice of the first five.

**The second rank is the rank with every stored zero made a nonzero.** This is checked on every call.
It's proved that there is one just when there's both a cause and a stored zero. What the verdict
concludes from it is only tested.

**Reordering never adds or loses an entry.** It's proved that each position that's listed or mirrored
has exactly one dot, stored zeros included, and that there are no others. A listed position's value
is the sum of its entries, in the file's order. In block order, each dot keeps its value and its
original coordinates, and has a place of its own.

**A download whose header names a symmetry has no entry above the diagonal.** Choosing its symmetry
and its entries is proved, and writing them to the file is only tested. The entries are all of the
dots, or else the diagonal and those below it, which give back just the rest when they're mirrored.
That short form is chosen just when the matrix is square, and in block order still has the symmetry
that it's read with, apart from any fault in the file's own diagonal.

**A download's size line gives exactly the number of entries that follow it.** It's proved that the
size line is written with that many lines after it. It's only tested that each is an entry, and that
nothing more is added.

**Expanding symmetric storage never doubles the diagonal.** It's proved that a dot on the diagonal
has the sum of what was listed there and nothing more. In a square matrix, expanding fills just the
empty positions opposite stored ones, with the same, the negated or the conjugate value.

**The blocks can be solved in turn, and the groups are independent.** It's checked on every call that
each row and column is in just one block, that each block's diagonal is all nonzeros, and that no
block needs a later one or one in another group. It's proved that a nonsingular matrix's blocks are
all square, and that a block's rows, its columns and the blocks that it needs are looked up
correctly. It's only tested that no square block or group could be split further. A block that isn't
square is left whole, even if it could be split.

**Duplicates, explicit zeros and false claims of symmetry are flagged.** It's proved that every
duplicate and explicit zero is found, and that nothing else is called one. In a square matrix, it's
proved that every stored pair or diagonal value that contradicts the symmetry is found. The only
other thing that can be called false symmetry is a nonzero with nothing opposite it, in a file that
stores both halves of some other pair. When that's done is only tested, as are the other kinds of
finding, and the warning that a symmetric matrix isn't square.

**If a file stores nonzeros in both triangles, a verdict that includes mirrored nonzeros says so.**
It's proved that such a verdict gets a warning with the words "The verdict includes". Its count of
mirrored entries is only tested, and so is that other files don't get it.

**The matrix that's analyzed has the size and the order that its file states, or the file is refused
with a line.** This is only tested, apart from one step: once a size has been found in Octave's
comments, it's proved that the entries are read at that size. The page knows only the ways of
stating a size or an order that are listed under "What it decides where the spec is silent". Any
other, such as titles in a comment, is skipped with no warning, and the verdict may then be about
another matrix (see "Limits"). A file that can't be opened, has too many entries, or has neither a
size nor an entry is refused with no line.

**No verdict is about entries from two Octave variables.** This is only tested. A variable is known
by its `# type:` comment, so one that has lost that line isn't noticed.

**A matrix is read with its file's own symmetry, unless you chose another for that matrix. A choice
that has ended stays ended.** It's proved that an analysis uses the choice that it's given, or else
the symmetry that was read. When a choice ends is only tested.

**What you enter in the editor is kept until you clear it, or go on to open another file or a
sample.** That holds whatever its size, and whenever an earlier file's analysis ends. It's only
tested.

### The tests

- Generated files of every field and symmetry are compared with a dense model, for their values,
  their findings and their download. Bare lists are generated in every punctuation, and with
  sizes that are miscounted or too small, Octave's comments and variables, titles in any order,
  damaged fields and mixed entries. Headers are generated with clutter around them.
- The rank and the blocks are compared with brute force up to 7 × 7, and with planted answers on
  shuffled matrices of up to 500 blocks.
- The causes are compared with deleting each row and column in turn, up to 7 × 7, and their zeros
  and the second rank with a dense model. Generated causes are checked to be wholly in view.
- Page tests read back the figures, the tables and the canvas, and use the wheel, a pinch and keys.
- After a choice of **Read as**, every pair of choices, edits, clears and drops is tried, with and
  without waiting. So is every order of a drop, the end of its analysis and using the editor.
- test/largest.mjs drops a million entries on the built site, a third of a million causes, and files
  on both sides of 64 MB. It downloads a symmetric 500 × 500 grid, and opens that again.

## What it decides where the spec is silent

- Values are doubles, as in a solver. Duplicates are added in the file's order, and only exactly 0
  is zero, so `0.1 + 0.2 - 0.3` isn't, and `1e-400` is. Symmetry has no tolerance either.
- A stored zero is drawn, but links nothing. A NaN or an infinity counts as a nonzero.
- If a symmetric file stores both halves of a pair, both stay as written, and are flagged. If at
  least half of its off-diagonal cells are in pairs, a nonzero with no partner is false symmetry
  too. It's still mirrored, and the verdict says so.
- Where no false symmetry is found, but nonzeros are stored on both sides of the diagonal and any
  nonzero is mirrored, a warning says that the claim may be false. Some solvers accept such a file,
  so it's still mirrored. Both warnings count every mirrored entry, stored zeros included.
- A matrix that isn't square is singular only if its rank is less than its shorter side.
- The displayed set of rows is the smallest of up to 32 tries, and may not be the smallest there is.
- A marked cause has bands on its members, and not on what they touch. Its dots include its stored
  zeros, so a distant zero widens the view. Members with no dots are shown at the diagonal. Picking
  a dot, a zero or a block lets go of a cause, and the toggle leaves a plot that was zoomed out alone.
- Dots that fall in the same two pixels are painted as one, until the zoom parts them.
- A band is at least five pixels wide, so close ones merge until you zoom in. The zoom ends at 1,000
  times, which leaves a thousand of a million columns in view.
- A cause's numbers are cut short after 6 runs in the list, and 12 in the verdict and the report.
  Picking it shows them all. A canceled duplicate's line is its first, and a zero among duplicates
  that add up to something else isn't a stored zero.
- An empty row or column is a block, and an independent group, by itself.
- Only comments may come before a Matrix Market header. A file is refused if its header comes
  later, if a second names another symmetry, or if its only one names a symmetry but doesn't begin
  its line.
- A bare list's first line is titles if it has no digit. `row` and `i` name the row, and `col`,
  `column` and `j` the column, in any case and with or without double quotes. Two or three titles,
  of which just one names the row and just one the column, give the order, and a third is the value.
  A notice gives an unusual order, and an entry with more or fewer items than titles is refused. A
  size line is still rows, columns, entries. Any other titles are skipped.
- Titles are split at commas, semicolons and tabs, so the value's may have several words. If that
  gives no order, they're split at spaces and brackets too. A blank title isn't counted.
- An entry with an empty field is refused, with or without a header. That's nothing but blanks
  before its first comma or semicolon, or between two. One comma after a complete entry is harmless.
- A bare list that mixes entries of two and three items is refused at the first of the rarer sort, or
  at the first with two if they tie, unless an earlier entry has another fault. A size line isn't
  counted, and nor is a line with an empty field or no digit. Titles that give the order decide the
  number of items instead, as a header does.
- A file counts from 0 if it has an index of 0, and otherwise from 1.
- A bare list is refused at its second `# type:` comment, whatever the types are. A lone variable of
  any type is read, so a dense matrix of three columns is a list of entries. In a file with a header,
  these are only comments.
- If the comments above a bare list's first entry have a `# type:` that begins with `sparse`, and
  both `# rows:` and `# columns:`, those give its size, and no line of numbers does. A notice says
  so, and a wrong `# nnz:` has a warning. Such a file may have no entries. It's refused at an entry
  outside, and at a size or a count that isn't a whole number or contradicts an earlier one.
  Octave's complex entries are refused, like any four items with no header.
- Any other bare list's first line is its size if it has the right count of entries and they all
  fit. Otherwise the matrix is the smallest square that fits. The page says which it chose, and
  warns of a first entry that looks like a size with the wrong count.
- It also warns of a first entry of three plain whole numbers, if the last is the count of the
  entries below it and no more than the product of the other two. The warning gives the first entry
  that's outside that size. A line with nothing below it, such as `3 3 0`, has none to give, and gets
  no warning.
- The limits are 64 MB, a million rows or columns, and about a million entries, which take 5 to
  30 seconds, or a minute if they're symmetric and hard to match. Memory can reach 1.2 GB. The tables
  list up to 5,000 blocks and 2,000 findings of each kind. Archives and the dense `array` format are
  refused.
- A choice of **Read as** ends when another file or a sample is opened, when a matrix that was begun
  with **Clear** or in a blank editor is analyzed, or when an edit with another claim is, even if
  it's refused. Typing over the whole text is an edit, and a header that can't be read changes nothing.
- The editor opens files of up to 300 KB, and starts blank for a larger one. If it's opened while a
  file is being analyzed, it has what it had before, and gets that file the next time, unless
  something has been entered since the drop.

## The code

In site/src/, rules/ goes from text to an analysis, and analysis.stet is the place to start. plot/
is the canvas, views/ is the rest of the page, and session.stet holds the open file. The proved
checks are in rules/evidence.stet, rules/turns.stet and rules/shortages.stet, and the longer lemmas
are in folders named proofs/.

It uses Stet's look, uploads, icons, data_table, code_view, tabs, dialog and toasts. Of
extra/zoomable it uses the zoom rules and the buttons, with extra/gestures, but not the `Zoomable`
frame. That enlarges a finished picture, and this plot has to be repainted at each scale, with its
axes held still. It leaves out tooltips, which attach to elements, since a dot isn't one. It also
leaves out panes, since the plot is a square that's sized to the window.

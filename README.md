# Sparse Matrix Structure

A page for the bug report that says "the solver fails on this matrix". Drop the file on it, and it
shows whether the zeros alone rule out a unique solution, which blocks could be solved in turn, and
which entries look like mistakes. It has no server, and the file stays on your device.

- **Open** a Matrix Market coordinate file, or a list with a row, a column and a value on each line.
  CSV and lines such as `(3, 7) -0.5` work too. You can also paste a matrix, edit one, or try a sample.
- **Block order** slides the dots into block lower triangular form. The axes, and any dot that you
  point at, keep the file's own numbers. Drag to pan, and zoom with the wheel, a pinch, or + and -.
- **Findings** lists duplicates, explicit zeros, NaNs, infinities and false claims of symmetry. Pick
  one to see its dot and its line. **Read as** tries another symmetry on the same file.
- **Copy a report** gives a reply in Markdown, and the reordered matrix can be downloaded.

It's written in Stet, whose pages are experimental, and has been tried only in Chromium.

    stet run --watch                  # serves the page, and needs Node 22.15 or later
    stet prove --thorough
    stet test --thorough --scripts    # needs Chromium
    stet release                      # writes the site to site/dist

## The rules that it keeps

The proofs are about site/src/rules/, for calls that return. They start from the entries that were
read, and end at the analysis that the views are given.

**A matrix is called structurally singular only with a displayed set of rows that touch fewer
columns than there are rows in the set.** This is checked on every call: the search proposes the
rows, and the page gives no verdict if the check refuses them. The check is proved to pass only
distinct rows, with exactly the columns that their nonzeros touch, and too few of those. Any other
verdict passes a proved check of a full matching. It's also proved that no matrix has both kinds of
evidence. That the search always finds one, and that the page displays it, are only tested.

**Reordering never adds or loses an entry.** It's proved that each cell of the matrix, stored zeros
included, becomes exactly one dot with the same value and coordinates. No two dots land in one
place, and the ordering maps each place back to its dot's row and column. Painting the dots and
writing the download are only tested. Dots that fall in the same two pixels are painted as one until
you zoom in.

**Expanding symmetric storage never doubles the diagonal.** It's proved that expanding leaves every
stored cell as it was, adds none on the diagonal, never has two in one position, and fills just the
empty positions opposite stored ones. The values that it puts there are only tested.

Before those steps, entries in the same position are merged into one cell. It's proved that there's
one cell for each listed position, and no other. Their sums are only tested.

**Only tested** are the reader, the findings, the rank, the blocks and all of the views. The rank
and the blocks are compared with brute force on small generated matrices. Page tests read back the
figures, the tables and the canvas, and test/largest.mjs drops a million entries on the built site.

## What it decides where the spec is silent

- Values are doubles, as in a solver. Duplicates are added in the file's order, and only exactly 0
  is zero, so `0.1 + 0.2 - 0.3` isn't, and `1e-400` is. Symmetry has no tolerance either.
- A stored zero is drawn, but links nothing. A NaN or an infinity counts as a nonzero.
- If a symmetric file stores both halves of a pair, both stay as written, and are flagged. If at
  least half of its off-diagonal cells are in pairs, a nonzero with no partner is false symmetry
  too. It's still mirrored, and the verdict says so.
- A matrix that isn't square is singular only if its rank is less than its shorter side.
- The displayed set of rows is the smallest of up to 32 tries, and may not be the smallest there is.
- An empty row or column is a block, and an independent group, by itself.
- A file counts from 0 if it has an index of 0, and otherwise from 1.
- A bare list's first line is its size if it has the right count of entries and they all fit.
  Otherwise the matrix is the smallest square that fits. The page says which it chose.
- The limits are 64 MB, a million rows or columns, and about a million entries, which take 5 to 15
  seconds and about half a gigabyte. The tables list up to 5,000 blocks and 2,000 findings of each
  kind, and the editor opens files of up to 300 KB. Archives and the dense `array` format are refused.

## The code

In site/src/, rules/ goes from text to an analysis, and analysis.stet is the place to start. plot/
is the canvas, views/ is the rest of the page, and session.stet holds the open file.

It uses Stet's look, uploads, icons, data_table, code_view, tabs, dialog and toasts. Of
extra/zoomable it uses the zoom rules and the buttons, with extra/gestures, but not the `Zoomable`
frame. That enlarges a finished picture, and this plot has to be repainted at each scale, with its
axes held still. It leaves out tooltips, which attach to elements, since a dot isn't one. It also
leaves out panes, since the plot is a square that's sized to the window.

#!/usr/bin/env node
// Drops the largest kinds of file on the built site, in Chromium. Page tests can't cover this,
// since they use neither the optimized build nor a real worker.
import assert from "node:assert/strict"
import { openSite } from "./support/chromium.mjs"

// Each `make` runs in the page, and returns the entries' lines.
const cases = [
  {
    name: "a million entries in shuffled blocks",
    size: 200_000,
    make: size => Array.from({ length: 5 * size }, (_, i) => {
      const row = Math.floor(i / 5), column = row - row % 5 + i % 5
      return `${row * 7919 % size + 1} ${column * 611953 % size + 1} -1.2345678901234567e-3`
    }),
    expected: ["Structurally nonsingular", "200,000 of 200,000", "1,000,000", "40,000", "40,000"],
  },
  {
    name: "a million rows, nearly all empty",
    size: 1_000_000,
    make: () => ["1 1 1"],
    expected: [
      "Structurally singular", "There are 2 causes.",
      "1 of 1,000,000", "1", "1,999,999", "1,999,999",
    ],
  },
  {
    name: "a chain in which every entry is listed twice",
    size: 250_000,
    make: size => Array.from({ length: 4 * (size - 1) }, (_, i) => {
      const column = Math.floor(i / 4) + 1
      return `${column + i % 2} ${column} 1`
    }),
    expected: [
      "Structurally singular",
      "There are 2 causes. The first is short by 1: column 250000 touches no rows (1 column, 0 rows).",
      "249,999 of 250,000", "499,998", "2", "2",
    ],
  },
  {
    name: "a third of a million causes, which as many stored zeros could mend",
    size: 666_666,
    make: size => Array.from({ length: size / 2 }, (_, i) => {
      const [odd, even] = [2 * i + 1, 2 * i + 2]
      return [`${odd} ${odd} 1`, `${even} ${odd} 1`, `${even} ${even} 0`]
    }).flat(),
    expected: [
      "Structurally singular",
      "There are 333,334 causes. The first is short by 333,333: columns 2, 4, 6, 8, 10, 12, 14, 16, "
        + "18, 20, 22, 24, … touch no rows (333,333 columns, 0 rows).",
      "If every stored zero were a nonzero, the rank would be 666,666. That equals the number of "
        + "columns, so other values at those places could mend it.",
      "333,333 of 666,666", "666,666", "666,666", "666,666",
    ],
  },
]

// A 1 × 1 matrix, with a comment that brings it to this many bytes.
const padded = bytes => "1 1 5\n%".padEnd(bytes, "x")
const limit = 64 * 1024 * 1024
const limitCases = [
  {
    name: "a file of exactly 64 MB",
    bytes: limit,
    expected: ["Structurally nonsingular", "1 of 1", "1", "1", "1"],
  },
  {
    name: "a file of one byte more",
    bytes: limit + 1,
    expected: ["It's larger than the 64 MB that this page can take."],
  },
]

// The lower triangle of the five-point matrix of a square grid.
const grid = side => Array.from({ length: side * side }, (_, i) => [
  `${i + 1} ${i + 1} 4`,
  ...i % side > 0 ? [`${i + 1} ${i} -1`] : [],
  ...i >= side ? [`${i + 1} ${i + 1 - side} -1`] : [],
]).flat()

function marketFile(size, lines, symmetry = "general") {
  const head = `%%MatrixMarket matrix coordinate real ${symmetry}\n${size} ${size} ${lines.length}\n`
  return head + lines.join("\n")
}

async function dropAndRead(name, text) {
  const dataTransfer = new DataTransfer()
  dataTransfer.items.add(new File([text], name))
  document.querySelector(".page").dispatchEvent(new DragEvent("drop", { dataTransfer, bubbles: true }))
  while (!document.querySelector("h2").textContent.includes(name)) {
    await new Promise(requestAnimationFrame)
  }

  const shown = document.querySelectorAll(
    ".verdict :is(h2, .causes, .blame), .figures dd, .refusal [role=alert] p",
  )
  return [...shown].map(it => it.textContent)
}

// Keeps the download's text in `window.downloaded`, and returns an outline of it.
async function download() {
  const blob = await new Promise(resolve => {
    URL.createObjectURL = blob => (resolve(blob), "#")
    HTMLAnchorElement.prototype.click = () => {}
    const buttons = [...document.querySelectorAll("button")]
    buttons.find(it => it.textContent.includes("Download in block order")).click()
  })

  window.downloaded = await blob.text()
  const lines = window.downloaded.trimEnd().split("\n")
  const [sizeLine, ...entries] = lines.filter(line => !line.startsWith("%"))
  const places = entries.map(line => line.split(" ").map(Number))
  const above = places.filter(([row, column]) => row < column).length
  return { header: lines[0], sizeLine, listed: entries.length, above }
}

const site = await openSite(process.env.SITE)

// `source` is an expression that gives the file's text in the page.
async function check(name, source, expected) {
  const start = Date.now()
  assert.deepEqual(await site.run(`(${dropAndRead})("${name}", ${source})`), expected)
  console.log(`${name}: ${Date.now() - start} ms`)
}

try {
  for (const { name, size, make, expected } of cases) {
    await check(name, `(${marketFile})(${size}, (${make})(${size}))`, expected)
  }

  for (const { name, bytes, expected } of limitCases) {
    await check(name, `(${padded})(${bytes})`, expected)
  }

  const figures = ["Structurally nonsingular", "250,000 of 250,000", "1,248,000", "1", "1"]
  await check("a symmetric grid", `(${marketFile})(250_000, (${grid})(500), "symmetric")`, figures)
  assert.deepEqual(await site.run(`(${download})()`), {
    header: "%%MatrixMarket matrix coordinate real symmetric",
    sizeLine: "250000 250000 749000",
    listed: 749_000,
    above: 0,
  })
  await check("its own download", "window.downloaded", figures)
} finally {
  await site.close()
}

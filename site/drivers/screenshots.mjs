#!/usr/bin/env node
// Answers the Screenshots port in site/src/pictures.tests. A page test can save a screenshot, but
// it can't read the disk, so this hands the pixels back to it. Nor can it open a download, so this
// paints one in a Chromium of its own.
import { execFileSync } from "node:child_process"
import { mkdtempSync, readFileSync, rmSync, writeFileSync } from "node:fs"
import { tmpdir } from "node:os"
import { resolve } from "node:path"
import { createInterface } from "node:readline"
import { inflateSync } from "node:zlib"

// Reads the kind of PNG that Chromium writes, as rows of red, green and blue bytes.
function decode(png) {
  const [width, height] = [png.readUInt32BE(16), png.readUInt32BE(20)]
  const [depth, colorType, interlace] = [png[24], png[25], png[28]]
  if (depth !== 8 || colorType !== 2 || interlace !== 0) throw Error("the PNG isn't plain RGB")

  const chunks = []
  for (let at = 8; at < png.length; at += png.readUInt32BE(at) + 12) {
    const body = png.subarray(at + 8, at + 8 + png.readUInt32BE(at))
    if (png.toString("latin1", at + 4, at + 8) === "IDAT") chunks.push(body)
  }

  const data = inflateSync(Buffer.concat(chunks))
  const stride = 3 * width + 1
  const rows = []
  for (let y = 0; y < height; y++) {
    const [filter, row] = [data[y * stride], data.subarray(y * stride + 1, (y + 1) * stride)]
    const above = rows[y - 1] ?? []
    for (let i = 0; i < row.length; i++) {
      row[i] += prediction(filter, row[i - 3] ?? 0, above[i] ?? 0, above[i - 3] ?? 0)
    }
    rows.push(row)
  }
  return rows
}

function prediction(filter, left, above, corner) {
  if (filter < 4) return [0, left, above, (left + above) >> 1][filter]
  const miss = value => Math.abs(left + above - corner - value)
  return [left, above, corner].reduce((best, value) => (miss(value) < miss(best) ? value : best))
}

function crop(name, left, top, width, height) {
  const rows = decode(readFileSync(`tmp/screenshots/${name}.png`)).slice(top, top + height)
  const pixels = Buffer.concat(rows.map(row => row.subarray(3 * left, 3 * (left + width))))
  if (pixels.length !== 3 * width * height) throw Error("that isn't all inside the window")
  return pixels.toString("base64")
}

// Chromium's sandbox won't start as root. The page is the test's own, and has no script.
function paint(name, html) {
  const folder = mkdtempSync(resolve(tmpdir(), "paint-"))
  try {
    writeFileSync(`${folder}/page.html`, html)
    const flags = ["--headless", "--no-sandbox", "--disable-gpu", "--window-size=800,600"]
    flags.push(`--user-data-dir=${folder}`, `--screenshot=${resolve("tmp/screenshots", name)}.png`)
    const chromium = process.env.CHROME_PATH ?? process.env.CHROME ?? "chromium"
    execFileSync(chromium, [...flags, `${folder}/page.html`], { stdio: "ignore", timeout: 60_000 })
    return null
  } finally {
    rmSync(folder, { recursive: true, force: true, maxRetries: 5 })
  }
}

const operations = { "Screenshots.crop": crop, "Screenshots.paint": paint }

for await (const line of createInterface({ input: process.stdin })) {
  const call = JSON.parse(line)
  try {
    console.log(JSON.stringify({ ok: call.reset ? null : operations[call.op](...call.args) }))
  } catch (error) {
    console.log(JSON.stringify({ stop: error.message }))
  }
}

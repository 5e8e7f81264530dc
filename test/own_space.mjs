#!/usr/bin/env node
// Fails if what someone typed is painted outside its own space.
//
// src/typed_text.tests pictures each screen three times. Typed letters are wherever the usual and
// the other pictures differ. The stacked one may differ from the usual one only near those.
import { execFileSync } from "node:child_process"
import { globSync, readFileSync, rmSync } from "node:fs"
import { inflateSync } from "node:zlib"

const scenes = ["picture_leos_messages", "picture_every_screen"]
const allMarks = ["usual", "other", "stacked"]
const devices = ["desktop", "phone"]

// How many pixels a letter's line may reach past its accent.
const reach = 14

// Reads a PNG of the kind that Chromium writes, with 8 bits for each of its colors.
function readPicture(path) {
  const file = readFileSync(path)
  const [width, height] = [file.readUInt32BE(16), file.readUInt32BE(20)]
  const depth = file[25] === 6 ? 4 : 3
  const chunks = []
  for (let at = 8; at < file.length; at += file.readUInt32BE(at) + 12) {
    if (file.toString("latin1", at + 4, at + 8) !== "IDAT") continue
    chunks.push(file.subarray(at + 8, at + 8 + file.readUInt32BE(at)))
  }

  const packed = inflateSync(Buffer.concat(chunks))
  const stride = width * depth
  const bytes = new Uint8Array(stride * height)
  for (let y = 0; y < height; y++) {
    const filter = packed[y * (stride + 1)]
    for (let x = 0, at = y * stride; x < stride; x++, at++) {
      const left = x < depth ? 0 : bytes[at - depth]
      const up = y === 0 ? 0 : bytes[at - stride]
      const corner = x < depth || y === 0 ? 0 : bytes[at - stride - depth]
      bytes[at] = packed[at + y + 1] + predicted(filter, left, up, corner)
    }
  }

  return { width, height, depth, bytes }
}

function predicted(filter, left, up, corner) {
  if (filter < 4) return filter === 0 ? 0 : filter === 1 ? left : filter === 2 ? up : (left + up) >> 1
  const distance = value => Math.abs(left + up - corner - value)
  if (distance(left) <= distance(up) && distance(left) <= distance(corner)) return left
  return distance(up) <= distance(corner) ? up : corner
}

// The [x, y] of each pixel that looks different.
function differences(one, other) {
  const found = []
  for (let pixel = 0; pixel < one.width * one.height; pixel++) {
    const change = color =>
      Math.abs(one.bytes[pixel * one.depth + color] - other.bytes[pixel * other.depth + color])
    if (change(0) + change(1) + change(2) > 24) {
      found.push([pixel % one.width, Math.floor(pixel / one.width)])
    }
  }

  return found
}

function problemWith(screen) {
  const [usual, other, stacked] = allMarks.map(marks => readPicture(`${screen}-${marks}.png`))
  const { width, height } = usual
  const accents = differences(usual, other)
  if (accents.length === 0) return "no accent is drawn"
  const isOwn = new Uint8Array(width * height)
  for (const [x, y] of accents) {
    for (let row = Math.max(0, y - reach); row <= y + reach; row++) {
      isOwn.fill(1, row * width + Math.max(0, x - reach), row * width + Math.min(width, x + reach))
    }
  }

  const strays = differences(usual, stacked).filter(([x, y]) => !isOwn[y * width + x])
  if (strays.length > 0) return `${strays.length} pixels stray, from ${strays[0]} to ${strays.at(-1)}`
}

process.chdir(`${import.meta.dirname}/..`)
const pictures = "tmp/screenshots/own_space-*"
for (const old of globSync(pictures)) rmSync(old)
const calls = scenes.flatMap(scene =>
  allMarks.flatMap(marks => devices.map(device => `${scene}(:${marks}, :${device})`)))
const printed = execFileSync("stet", ["eval", "src/typed_text.tests"], {
  input: calls.join("\n"),
  encoding: "utf8",
})
if (!calls.every(call => printed.includes(`${call} => ok`))) {
  throw new Error(`a scene didn't finish:\n${printed}`)
}

for (const picture of globSync(`${pictures}-usual.png`).sort()) {
  const screen = picture.slice(0, -"-usual.png".length)
  const problem = problemWith(screen)
  console.log(`${screen}: ${problem ?? "ok"}`)
  if (problem) process.exitCode = 1
}

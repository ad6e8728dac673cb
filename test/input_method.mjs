#!/usr/bin/env node
// Composes words in the Name field of the built site, with Chromium's stand-in for an input method,
// which a page test doesn't have.
import { spawn } from "node:child_process"
import { once } from "node:events"
import { mkdtempSync, readFileSync, rmSync } from "node:fs"
import { createServer } from "node:http"
import { tmpdir } from "node:os"
import { extname, join } from "node:path"

const { SITE, CHROME_PATH = "chromium" } = process.env
const types = { ".html": "text/html", ".js": "text/javascript", ".svg": "image/svg+xml" }

const server = createServer((request, response) => {
  const path = new URL(request.url, "http://site").pathname.replace(/\/$/, "/index.html")
  try {
    const body = readFileSync(join(SITE, path))
    response.writeHead(200, { "content-type": types[extname(path)] ?? "text/plain" }).end(body)
  } catch {
    response.writeHead(404).end()
  }
}).listen(0, "127.0.0.1")

await once(server, "listening")

const profile = mkdtempSync(join(tmpdir(), "input-method-"))
const flags = ["--headless", "--no-sandbox", "--remote-debugging-pipe", `--user-data-dir=${profile}`]
const chromium = spawn(CHROME_PATH, flags, {
  stdio: ["ignore", "ignore", "ignore", "pipe", "pipe"],
  timeout: 240_000,
})

let has_passed = false
chromium.on("close", () => {
  if (chromium.killed) console.error("The page stopped answering, or never showed its field.")
  server.close()
  rmSync(profile, { recursive: true, force: true, maxRetries: 5 })
  process.exit(has_passed ? 0 : 1)
})

const waiting = new Map()
let sent = 0, unread = "", sessionId

chromium.stdio[4].setEncoding("utf8").on("data", chunk => {
  const messages = (unread + chunk).split("\0")
  unread = messages.pop()
  for (const message of messages.map(JSON.parse)) waiting.get(message.id)?.(message)
})

async function send(method, params = {}) {
  const id = ++sent
  chromium.stdio[3].write(JSON.stringify({ id, method, params, sessionId }) + "\0")
  const { result, error } = await new Promise(resolve => waiting.set(id, resolve))
  if (error) throw new Error(`${method}: ${error.message}`)
  return result
}

const field = `document.getElementById("name")`

// Waits for the page to be drawn first.
async function evaluate(code) {
  const expression = `new Promise(requestAnimationFrame).then(() => ${code})`
  const answer = await send("Runtime.evaluate", { expression, awaitPromise: true, returnByValue: true })
  return answer.result.value
}

async function open_draft() {
  const url = `http://127.0.0.1:${server.address().port}/?forest=draft`
  const { targetId } = await send("Target.createTarget", { url })
  sessionId = (await send("Target.attachToTarget", { targetId, flatten: true })).sessionId
  while (!(await evaluate(`!!${field}`).catch(() => false)));
}

// Names the draft, and selects from one of its characters to another.
async function begin(name, from, to) {
  // A Tab out of the page leaves the stand-in composing, until the field is left once more.
  for (const step of ["focus", "blur", "focus", "select"]) await evaluate(`${field}.${step}()`)
  await send("Input.insertText", { text: name })
  await evaluate(`${field}.setSelectionRange(${units(name, from)}, ${units(name, to)})`)
}

const characters = (text, from, to) => [...text].slice(from, to).join("")
const units = (text, count) => characters(text, 0, count).length

function compose(word, caret) {
  const at = units(word, caret)
  return send("Input.imeSetComposition", { text: word, selectionStart: at, selectionEnd: at })
}

async function press_tab() {
  for (const type of ["rawKeyDown", "keyUp"]) {
    await send("Input.dispatchKeyEvent", { type, key: "Tab", code: "Tab", windowsVirtualKeyCode: 9 })
  }
}

async function expect_equal(code, wanted, situation) {
  const found = await evaluate(code)
  if (found !== wanted) throw new Error(`${situation}: ${code} is “${found}”, and not “${wanted}”`)
}

const saved_name = `JSON.parse(localStorage.draft).name`

async function leaving_a_word_keeps_the_old_name() {
  const name = "The fox who walked before the tiger 12"
  await begin(name, 0, 0)
  await compose("きつねとら", 5)
  await compose("きつねとら", 1)
  await press_tab()
  for (const code of [`${field}.value`, saved_name]) await expect_equal(code, `きつ${name}`, "after Tab")
}

const endings = {
  tab: press_tab,
  blur: () => evaluate(`${field}.blur()`),
  confirm: word => send("Input.insertText", { text: word }),
}

// The words begin or end as their neighbors do, so that the text alone can't show which part is new.
async function only_the_new_word_is_cut() {
  let seed = 1
  const below = count => (seed = (seed * 48271) % 2147483647) % count
  const drawn = count => Array.from({ length: count }, () => ["a", "き", "🦊"][below(3)]).join("")
  for (let round = 0; round < 120; round++) {
    const [name_size, word_size] = [34 + below(7), 1 + below(8)]
    const [name, word] = [drawn(name_size), drawn(word_size)]
    const from = [0, name_size, below(name_size)][below(3)]
    const to = Math.min(name_size, from + [0, 0, 2][below(3)])
    const room = 40 - name_size + (to - from)
    const wanted = characters(name, 0, from) + characters(word, 0, room) + characters(name, to)
    const [caret, ending] = [below(word_size + 1), Object.keys(endings)[below(3)]]
    const situation = `“${word}”, caret ${caret}, at ${from} to ${to} of “${name}”, then ${ending}`

    await begin(name, from, to)
    if (below(2)) await compose("k", 1)
    await compose(word, caret)
    await expect_equal(saved_name, wanted, `${situation}, while composing`)
    await endings[ending](word)
    for (const code of [`${field}.value`, saved_name]) await expect_equal(code, wanted, situation)
  }
}

try {
  await open_draft()

  // A Tab from the field leaves the page, which has the focus afterward only if that's emulated.
  await leaving_a_word_keeps_the_old_name()
  await send("Emulation.setFocusEmulationEnabled", { enabled: true })
  await leaving_a_word_keeps_the_old_name()
  await only_the_new_word_is_cut()
  has_passed = true
} catch (error) {
  console.error(error.message)
} finally {
  sessionId = undefined
  send("Browser.close")
}

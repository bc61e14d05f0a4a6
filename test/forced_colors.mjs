#!/usr/bin/env node
// Looks at the built page with the browser's forced colors on, which Stet's page tests can't do.
import { readFileSync } from "node:fs"
import { setTimeout as sleep } from "node:timers/promises"
import { withTab } from "./support/chromium.mjs"

const everyWord = ".word, .tile, .letters li, .placed, .program li, .story b, .open-rack li, .hope, .row-link"
const everyBar = ".meter, .gauge"

await withTab(process.env.SITE, async (send, address) => {
  async function run(expression) {
    const { result, exceptionDetails } =
      await send("Runtime.evaluate", { expression, awaitPromise: true, returnByValue: true })
    if (exceptionDetails) throw new Error(exceptionDetails.exception.description)
    return result.value
  }

  const count = selector => run(`document.querySelectorAll("${selector}").length`)
  const click = selector => run(`document.querySelector("${selector}").click()`)

  async function open(deal) {
    await send("Page.navigate", { url: `${address}/?deal=${deal}` })
    while (await count(".word") === 0) await sleep(50)
  }

  // With less motion, nothing is caught halfway through a fade.
  const setColors = (forced, theme) => send("Emulation.setEmulatedMedia", { features: [
    { name: "forced-colors", value: forced },
    { name: "prefers-color-scheme", value: theme },
    { name: "prefers-reduced-motion", value: "reduce" },
  ] })

  // Each letter of `words` has to be readable, and each of `bars` as full as it is in color.
  async function check(screen, words, bars) {
    if (await count(words) === 0) throw new Error(`${screen}: there's no ${words}`)
    await setColors("none", "dark")
    const expected = await run(`fullnesses("${bars}")`)
    for (const theme of ["light", "dark"]) {
      await setColors("active", theme)
      const { data } = await send("Page.captureScreenshot", { optimizeForSpeed: true })
      const faults = await run(`faultsIn("${data}", "${words}", "${bars}", [${expected}])`)
      console.log(`${screen}, in a ${theme} theme: ${faults.length} faults`)
      for (const fault of faults.slice(0, 5)) console.log(`  ${fault}`)
      if (faults.length > 0) process.exitCode = 1
    }
  }

  const source = readFileSync(new URL("support/pixels.js", import.meta.url), "utf8")
  await send("Page.enable")
  await send("Page.addScriptToEvaluateOnNewDocument", { source: `{${source}}` })

  // Nothing has to scroll in a window this high.
  await send("Emulation.setDeviceMetricsOverride", { width: 700, height: 1600, deviceScaleFactor: 2, mobile: false })
  await setColors("none", "dark")

  await open(1)
  await click("[aria-label=BEAM]")
  if (await count("[aria-label=BLOOM] .meter, .gauge") !== 4 + 32) throw new Error("bars are missing")
  await check("BEAM is picked", "[aria-label=BEAM][aria-pressed=true]", "[aria-label=BLOOM] .meter, .gauge")

  // Takes the first offer at each turn, until something matches `selector`.
  async function playUntil(selector) {
    while (await count(selector) === 0) {
      if (await count(".choices .word") > 0) await click(".choices .word")
      else if (await count(".hesitation button:enabled") > 0) await click(".hesitation button:last-child")
      else await run("endWaits()")
    }
  }

  const checkAll = screen => check(screen, everyWord, everyBar)
  await checkAll("an opening")
  await open(9)
  await checkAll("an empty board")
  await click(".tile")
  await checkAll("a lifted tile")
  await playUntil(".tile.hoped-for:enabled")
  await checkAll("the tile for a hope")
  await playUntil(".applause")
  await checkAll("a pause")
  await playUntil(".repeat")
  await checkAll("a repeat")
  await click(".repeat")
  await checkAll("a picked repeat")
  await playUntil(".story")
  await checkAll("the curtain call")
  await click(".panel .primary")
  await checkAll("the replay")
})

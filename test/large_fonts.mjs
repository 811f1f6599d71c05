#!/usr/bin/env node
// Tries the clock and the forecast with larger browser fonts, which a page test can't choose.
import { withTab } from "./support/chromium.mjs"

// The next four run in the page.
const nextFrame = () => new Promise(done => requestAnimationFrame(() => requestAnimationFrame(done)))

function clickButton(label) {
  [...document.querySelectorAll("button")].find(button => button.textContent.startsWith(label)).click()
}

function sliderBox() {
  const slider = document.querySelector(".timeline input")
  scrollBy(0, slider.getBoundingClientRect().top)
  return slider.getBoundingClientRect().toJSON()
}

// Whether the text is inside its element, and can be scrolled to where none of it is cut or covered.
function isWhole(selector) {
  const element = document.querySelector(selector)
  scrollBy(0, element.getBoundingClientRect().top)
  const range = document.createRange()
  range.selectNodeContents(element)
  return [...range.getClientRects()].every(line => [line.left + 1, line.right - 1].every(x => {
    return element.contains(document.elementFromPoint(x, line.top + line.height / 2))
  }))
}

async function show(tab, font, [width, height, isPhone = false]) {
  await tab.send("Page.setFontSizes", { fontSizes: { standard: font } })
  await tab.send("Emulation.setTouchEmulationEnabled", { enabled: isPhone })
  await tab.send("Emulation.setScrollbarsHidden", { hidden: isPhone })
  await tab.send("Emulation.setDeviceMetricsOverride", { width, height, deviceScaleFactor: 1, mobile: false })
  await tab.evaluate(nextFrame)
  const rem = await tab.evaluate(() => getComputedStyle(document.documentElement).fontSize)
  if (rem !== `${font}px`) throw new Error(`the font is ${rem}, and not ${font}px`)
}

// Drags the thumb, which is as wide as the font, to the whole pixel that's nearest to each time.
async function countTimes(tab, font) {
  const { left, top, width, height } = await tab.evaluate(sliderBox)
  const mouse = (type, tick) => tab.send("Input.dispatchMouseEvent", {
    type,
    x: Math.round(left + font / 2 + (width - font) * tick / 36),
    y: top + height / 2,
    button: "left",
    clickCount: 1,
  })

  const times = new Set()
  await mouse("mousePressed", 0)
  for (let tick = 0; tick <= 36; tick++) {
    await mouse("mouseMoved", tick)
    times.add(await tab.evaluate(() => document.querySelector("#clock").textContent))
  }

  await mouse("mouseReleased", 36)
  return times.size
}

function fail(font, [width, height], problem) {
  console.log(`With a font of ${font} px, at ${width} by ${height}, ${problem}.`)
  process.exitCode = 1
}

async function expectWhole(tab, font, screen) {
  if (!await tab.evaluate(isWhole, "#forecast")) fail(font, screen, "the forecast is cut off")
  if (!await tab.evaluate(isWhole, "button.next")) fail(font, screen, `"Next dim lamp" is cut off`)
}

async function dragInCommonWindows(tab) {
  for (const font of [20, 24]) {
    for (const screen of [[1100, 700], [1280, 800], [844, 390, true], [390, 664, true]]) {
      await show(tab, font, screen)
      const times = await countTimes(tab, font)
      if (times !== 37) fail(font, screen, `dragging reaches ${times} of the 37 times`)
      await expectWhole(tab, font, screen)
    }
  }
}

// These include the narrowest of each layout.
const screens = [
  ...[641, 768, 1050, 1051, 1200, 1366, 1920].map(width => [width, 700]),
  ...[320, 360, 412, 540, 640].map(width => [width, 640, true]),
  ...[560, 660, 661, 740, 932].flatMap(width => [280, 320, 360, 430].map(height => [width, height, true])),
]

// Dragging is slow, so this only checks that the thumb has a pixel for each time.
async function measureInEveryLayout(tab) {
  // With Asha connected, the forecast has as many digits as it ever does.
  for (const label of ["Asha", "Connect"]) {
    await tab.evaluate(clickButton, label)
    await tab.evaluate(nextFrame)
  }

  for (const font of [12, 16, 18, 20, 24]) {
    for (const screen of screens) {
      await show(tab, font, screen)
      const { width } = await tab.evaluate(sliderBox)
      if (width - font < 37) fail(font, screen, `the slider is only ${Math.round(width)} px wide`)
      await expectWhole(tab, font, screen)
    }
  }
}

await withTab(async tab => {
  await dragInCommonWindows(tab)
  await measureInEveryLayout(tab)
})

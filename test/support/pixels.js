// This runs in the page, before its own script. It judges a picture of the page by its pixels.

// A wait of a second or more ends only when the test says, so a slow machine sees the same screens.
const [startTimer, stopTimer] = [setTimeout, clearTimeout]
const waits = new Map()
window.setTimeout = (run, delay) => {
  if (!(delay >= 1000)) return startTimer(run, delay)
  const id = startTimer(() => {})
  waits.set(id, run)
  return id
}
window.clearTimeout = id => waits.delete(id) || stopTimer(id)
window.endWaits = () => [...waits].forEach(([id, run]) => waits.delete(id) && run())

const all = selector => [...document.querySelectorAll(selector)]
const contrast = (one, other) => (Math.max(one, other) + 0.05) / (Math.min(one, other) + 0.05)
const linear = byte => byte <= 10 ? byte / 3295 : ((byte / 255 + 0.055) / 1.055) ** 2.4

// Gives a function that lists the brightness of each pixel in a rectangle, row by row.
async function readPicture(base64) {
  const bytes = Uint8Array.from(atob(base64), letter => letter.charCodeAt(0))
  const picture = await createImageBitmap(new Blob([bytes]))
  const pen = new OffscreenCanvas(picture.width, picture.height).getContext("2d")
  pen.drawImage(picture, 0, 0)
  return (...place) => {
    const { data } = pen.getImageData(...place.map(size => Math.round(size * devicePixelRatio) || 1))
    return Array.from({ length: data.length / 4 }, (_, at) =>
      0.2126 * linear(data[4 * at]) + 0.7152 * linear(data[4 * at + 1]) + 0.0722 * linear(data[4 * at + 2]))
  }
}

// Only the middle of each letter counts, so a border or a tag can't stand in for it.
function faintLetters(brightness, element) {
  const faults = []
  const texts = document.createTreeWalker(element, NodeFilter.SHOW_TEXT)
  for (let text; text = texts.nextNode();) {
    for (const { 0: letter, index } of text.data.matchAll(/\w/g)) {
      const range = new Range()
      range.setStart(text, index)
      range.setEnd(text, index + 1)
      const { x, y, width, height } = range.getBoundingClientRect()
      const pixels = brightness(x, y + 0.3 * height, width, 0.4 * height)
      const ratio = contrast(Math.min(...pixels), Math.max(...pixels))
      if (ratio < 4.5) faults.push(`the ${letter} of ${element.textContent} has a contrast of ${ratio.toFixed(1)}`)
    }
  }

  return faults
}

// How full a bar or a gauge is by its layout, from 0 to 1.
function fullness(track) {
  const [outer, inner] = [track, track.firstElementChild].map(part => part.getBoundingClientRect())
  return track.matches(".gauge") ? inner.height / outer.height : inner.width / outer.width
}

// A bar has to show even when it's empty, and be filled to within its outline of `expected`.
function misdrawnBar(brightness, track, expected) {
  const { x, y, width, height } = track.getBoundingClientRect()
  const isGauge = track.matches(".gauge")
  const [ground] = isGauge ? brightness(x - 1.5, y + height / 2, 0, 0) : brightness(x + width / 2, y + height + 1, 0, 0)
  const isInked = pixel => contrast(pixel, ground) >= 3
  const name = `the ${track.className} for ${track.parentElement.textContent} in ${track.closest("[aria-label]").ariaLabel}`
  if (!brightness(x, y, width, height).some(isInked)) return [`${name} isn't drawn`]
  const middle = isGauge ? brightness(x + width / 2, y, 0, height) : brightness(x, y + height / 2, width, 0)
  const [filled, wanted] = [middle.filter(isInked).length, expected * middle.length].map(count => count / devicePixelRatio)
  return Math.abs(filled - wanted) <= 2.5 ? [] : [`${name} is filled for ${filled} pixels, and not ${wanted}`]
}

window.fullnesses = bars => all(bars).map(fullness)

window.faultsIn = async (picture, words, bars, expected) => {
  const brightness = await readPicture(picture)
  return [
    ...all(words).flatMap(element => faintLetters(brightness, element)),
    ...all(bars).flatMap((track, at) => misdrawnBar(brightness, track, expected[at])),
  ]
}

// Reads the panorama back, from the page and from the file that's saved.
import assert from "node:assert/strict"
import { mkdtemp, readdir, readFile } from "node:fs/promises"
import { join } from "node:path"
import { outlastDoubleClick, until } from "./chromium.mjs"
import { comeBackTo, onEnding } from "./kept.mjs"

// These put canvases on a GPU that's drawn in software, so that resetting it loses them.
export const onGpu = [
  "--enable-gpu", "--use-angle=swiftshader", "--enable-unsafe-swiftshader", "--ignore-gpu-blocklist",
  "--enable-gpu-rasterization",
]

// Gives the panorama as it's first shown.
export async function openEnding(tab) {
  await comeBackTo(tab, onEnding([16, 40, 100], { rival: { challenger: [16, 100] } }))
  await tab.expect(".verdict", ["You won by 0.76 m"])
  await outlastDoubleClick()
  const shown = await measure(tab)
  assert.deepEqual(shown.size, [6_870, 920])
  assert.ok(shown.cells.every((level, i) => i % 4 < 3 || level > 200), "the panorama is opaque")
  return shown
}

// Returns once the panorama has been lost, which is some time before the browser restores it.
export async function resetGraphics(tab) {
  await tab.run(() => {
    window.isLost = false
    document.querySelector("#panorama").addEventListener("contextlost", () => window.isLost = true)
  })

  await tab.browser.send("Browser.crashGpuProcess")
  await until("the panorama to be lost", () => tab.run(() => window.isLost))
}

// A picture's size, and the color of each of 100 by 20 cells. With no PNG, it's the one on the page.
// That's read through a copy, since Chromium takes a canvas that's often read off the GPU.
export function measure(tab, png) {
  return tab.run(async base64 => {
    const bytes = Uint8Array.from(atob(base64 ?? ""), char => char.charCodeAt(0))
    const picture = base64 ? await createImageBitmap(new Blob([bytes])) : document.querySelector("#panorama")
    const pen = new OffscreenCanvas(100, 20).getContext("2d", { willReadFrequently: true })
    pen.imageSmoothingQuality = "high"
    pen.drawImage(picture, 0, 0, 100, 20)
    return { size: [picture.width, picture.height], cells: [...pen.getImageData(0, 0, 100, 20).data] }
  }, png?.toString("base64"))
}

// A GPU and a processor smooth edges a little differently.
export const isAlike = (one, other) =>
  `${one.size}` == `${other.size}` && one.cells.every((level, i) => Math.abs(level - other.cells[i]) <= 8)

// Presses Save the panorama, and gives the picture that's written or else the page's message.
export async function save(tab) {
  const downloadPath = await mkdtemp(join(tab.browser.folder, "saved-"))
  await tab.browser.send("Browser.setDownloadBehavior", { behavior: "allow", downloadPath })
  await tab.click("Save the panorama")
  return until("a file or a message", async () => {
    const name = (await readdir(downloadPath)).find(each => each.endsWith(".png"))
    if (name) return { picture: await measure(tab, await readFile(join(downloadPath, name))) }
    const [message] = await tab.texts(".toast")
    return message && { message: message.replace(/×$/, "") }
  })
}

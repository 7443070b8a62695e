// These two run inside the page.

// Keeps in `writing` the box of each figure and caption that the canvas's latest frame has.
export function watchWriting() {
  window.writing = []
  const pen = CanvasRenderingContext2D.prototype, { fillText, setTransform } = pen
  pen.setTransform = function (...values) {
    writing = []
    setTransform.apply(this, values)
  }

  pen.fillText = function (name, x, y) {
    const [size, { a, d, e, f }] = [this.measureText(name), this.getTransform()]
    writing.push({
      name,
      left: e + a * (x - size.actualBoundingBoxLeft),
      right: e + a * (x + size.actualBoundingBoxRight),
      top: f + d * (y - size.actualBoundingBoxAscent),
      bottom: f + d * (y + size.actualBoundingBoxDescent),
    })

    fillText.call(this, name, x, y)
  }
}

// Lists all that the player has to judge or press, and that's cut off or has something over it.
export function faultsInView() {
  const all = selector => [...document.querySelectorAll(selector)]
  const boxOf = (it, name = it.ariaLabel ?? it.innerText) => ({ name, ...it.getBoundingClientRect().toJSON() })
  const inkOf = element => {
    const range = new Range()
    range.selectNodeContents(element)
    return boxOf(range, element.innerText)
  }

  const faults = []
  const expectIn = (outer, box) => {
    const beyond = Math.max(
      outer.left - box.left, box.right - outer.right, outer.top - box.top, box.bottom - outer.bottom,
    )

    if (beyond > 0.5) faults.push(`"${box.name}" is outside ${outer.name}`)
  }

  const expectApart = (box, others) => {
    for (const other of others) {
      const across = Math.min(box.right, other.right) - Math.max(box.left, other.left)
      const down = Math.min(box.bottom, other.bottom) - Math.max(box.top, other.top)
      if (across > 0.5 && down > 0.5) faults.push(`"${box.name}" overlaps "${other.name}"`)
    }
  }

  const screen = { name: "the window", left: 0, right: innerWidth, top: 0, bottom: innerHeight }
  const dialog = all("dialog:modal").at(-1)
  for (const button of (dialog ?? document).querySelectorAll("button")) {
    const box = boxOf(button)
    expectIn(screen, box)
    if (dialog) expectIn(boxOf(dialog, "its dialog"), box)
    if (button.scrollWidth > button.clientWidth) faults.push(`"${box.name}" is too narrow`)
    const hit = document.elementFromPoint(box.x + box.width / 2, box.y + box.height / 2)
    if (!button.disabled && !button.contains(hit)) faults.push(`"${box.name}" can't be clicked`)
  }

  if (dialog) return faults

  // The camera keeps the jug and the pile above a bar of the height that it gave.
  const bar = boxOf(all(".bar")[0], "the bar")
  const allowed = parseFloat(all(".game")[0].style.getPropertyValue("--bar-height"))
  if (bar.height > allowed + 0.5) faults.push("the bar covers the picture")

  const titles = all(".game > header :is(h1, p)").map(inkOf)
  const buttons = all(".game > header button").map(it => boxOf(it))
  for (const box of titles) expectIn(screen, box)
  for (const [i, box] of buttons.entries()) expectApart(box, [...titles, ...buttons.slice(0, i)])
  for (const box of [...writing, ...all(".pile button").map(it => boxOf(it))]) {
    expectIn(screen, box)
    expectApart(box, [bar, ...titles, ...buttons])
  }

  // The words begin in view, and end in view once they've been scrolled.
  const status = all(".bar [role=status]")[0], words = boxOf(status, "the bar's words")
  expectIn(bar, words)
  expectApart(words, all(".bar button").map(it => boxOf(it)))
  if (status.scrollWidth > status.clientWidth) faults.push("the words are cut off at the side")
  if (boxOf(status.firstElementChild).top < words.top - 0.5) faults.push("the words begin out of view")
  if (getComputedStyle(status).overflowY === "auto") status.scrollTop = status.scrollHeight
  if (boxOf(status.lastElementChild).bottom > words.bottom + 1) faults.push("the words end out of view")
  status.scrollTop = 0
  return faults
}

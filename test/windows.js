// Runs in the page, for windows.py. It lists what's wrong with the layout, at the window's present size.
async function layoutFaults() {
  const drawn = () => new Promise(done => requestAnimationFrame(() => requestAnimationFrame(done)))
  await drawn()
  const faults = [], page = document.documentElement
  const all = selector => [...document.querySelectorAll(selector)]
  const box = element => element.getBoundingClientRect()
  const name = element => element.ariaLabel ?? (element.textContent.slice(0, 30) || element.className.baseVal)
  const expect = (isTrue, fault) => isTrue || faults.push(fault)
  const overlap = (a, b) => a.left < b.right && b.left < a.right && a.top < b.bottom && b.top < a.bottom

  // A person can scroll up and down, but not sideways, and not where the overflow is hidden.
  function isReachable(element) {
    element.scrollIntoView({ block: "center" })
    const { left, right, top, bottom } = box(element), x = (left + right) / 2, y = (top + bottom) / 2

    // The headline is tilted, so its edges are a little inside its box.
    const edges = [[x, top + 4], [x, bottom - 4], [left + 4, y], [right - 4, y]]
    return left >= 0 && right <= page.clientWidth && top > -1 && bottom < page.clientHeight + 1
      && edges.every(point => element.contains(document.elementFromPoint(...point)))
      && all("body *").every(other => !other.scrollTop || getComputedStyle(other).overflowY == "auto")
  }

  // The result is put aside and brought back, so that it appears in a window of this size.
  if (all(".photo").length) {
    all(".photo button")[0].click()
    faults.push(...await layoutFaults())
    all(".controls button")[0].click()
    await drawn()
    const verdict = box(all("#verdict")[0])
    expect(verdict.top >= 0 && verdict.bottom <= page.clientHeight, "the verdict isn't in view")
    expect(box(all(".wall")[0]).height >= 160, "the lineup is under 160 pixels")
    for (const part of all(".photo > :is(h2, p, svg)")) expect(isReachable(part), `${name(part)} is out of reach`)
  }

  for (const part of all("html, dialog, .notebook, .masthead, .photo")) {
    expect(part.scrollWidth <= part.clientWidth, `${part.className || "the page"} overflows sideways`)
  }

  // A dialog or the result may cover the rest.
  const [cover] = all("dialog, .photo")
  for (const control of (cover ?? page).querySelectorAll("button, input")) {
    expect(isReachable(control), `${name(control)} is out of reach`)
  }
  if (cover) return faults

  const desk = box(all(".desk-top")[0])
  expect(Math.max(desk.width, desk.height) >= 200, "the desk is under 200 pixels")
  expect(desk.left >= 0 && desk.right <= page.clientWidth && desk.height <= page.clientHeight, "the desk doesn't fit")
  expect(desk.bottom + scrollY <= page.scrollHeight, "the desk is cut off")
  for (const line of all(".news > *")) {
    expect(isReachable(line) && line.scrollWidth <= line.clientWidth, `"${name(line)}" is cut off`)
    for (const other of all(".news > *, .masthead > *, .stage > svg, .notebook")) {
      expect(other == line || !overlap(box(line), box(other)), `"${name(line)}" runs over ${name(other)}`)
    }
  }

  return faults
}

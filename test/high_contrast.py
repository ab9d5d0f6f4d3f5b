#!/usr/bin/env python3
"""With forced colors, what's chosen has to be plain to see, in a light theme and a dark one.

Page tests can't force colors or read a picture of the page, so this drives Chromium itself.
"""
from chromium import control, run_cases

# This gives each pixel's relative luminance, as WCAG defines it.
decode = """async picture => {
  const image = Object.assign(new Image(), { src: "data:image/png;base64," + picture })
  await image.decode()
  const pen = new OffscreenCanvas(image.width, image.height).getContext("2d")
  pen.drawImage(image, 0, 0)
  const light = [...pen.getImageData(0, 0, image.width, image.height).data]
    .map(byte => byte <= 10 ? byte / 3294 : ((byte / 255 + 0.055) / 1.055) ** 2.4)
  return light.flatMap((red, at) => at % 4 ? [] : 0.2126 * red + 0.7152 * light[at + 1] + 0.0722 * light[at + 2])
}"""


def pixels(tab, element):
    box = tab.run(f"{element}.getBoundingClientRect().toJSON()")
    clip = {side: round(box[side]) for side in ["x", "y", "width", "height"]}
    picture = tab.call("Page.captureScreenshot", clip={**clip, "scale": 1})["data"]
    return tab.run(f"({decode})('{picture}')")


def contrast(a, b):
    return (max(a, b) + 0.05) / (min(a, b) + 0.05)


def card(label):
    return f"{control(label)}.closest('button, label')"


def is_on(tab, label):
    return tab.run(f"(it => it.checked || it.ariaPressed == 'true')({control(label)})")


def look_at(tab, label):
    """Checks its words and its icon, with the mouse on it and off, and gives its picture."""
    parts = f"{card(label)}.querySelectorAll('b, span, .icon > svg')"
    box = tab.run(f"{card(label)}.getBoundingClientRect().toJSON()")
    for x, y in [(box["x"] + 5, box["y"] + 5), (0, 0)]:
        tab.call("Input.dispatchMouseEvent", type="mouseMoved", x=x, y=y)
        tab.run("document.getAnimations().forEach(it => it.finish())")
        for index in range(tab.run(f"{parts}.length")):
            seen = pixels(tab, f"{parts}[{index}]")
            ratio = contrast(min(seen), max(seen))
            assert ratio >= 4.5, f"part {index} of {label} has a contrast of {ratio:.1f}"
    return pixels(tab, card(label))


def every_switch(tab, theme, dialog, count):
    """Each control that's on or off can be read both ways, and much of it changes between them."""
    media = {"forced-colors": "active", "prefers-color-scheme": theme, "prefers-reduced-motion": "reduce"}
    tab.call("Emulation.setEmulatedMedia", features=[{"name": name, "value": it} for name, it in media.items()])
    tab.call("Emulation.setDeviceMetricsOverride", width=1280, height=800, deviceScaleFactor=1, mobile=False)
    tab.visit()
    tab.wait_for(control("New duel"))
    if dialog:
        tab.press(dialog)
        tab.wait_for(control("Start"))
    switches = f"{'dialog' if dialog else 'main'} :is([type=radio], [type=checkbox], [aria-pressed]):enabled"
    labels = tab.run(f"[...document.querySelectorAll('{switches}')].map(it => it.ariaLabel)")
    assert len(labels) >= count, f"it found only {labels}"

    # One that's on at first is turned off by a later one, and is tried after that.
    for label in sorted(labels, key=lambda label: is_on(tab, label)):
        was_on, before = is_on(tab, label), look_at(tab, label)
        tab.press(label)
        assert is_on(tab, label) != was_on, f"{label} didn't switch"
        share = sum(contrast(a, b) >= 3 for a, b in zip(before, look_at(tab, label))) / len(before)
        assert share >= 0.2, f"only {share:.0%} of {label} changes"


screens = [("New duel", 9), (None, 4)]
run_cases(*[(every_switch, theme, *screen) for theme in ["light", "dark"] for screen in screens])

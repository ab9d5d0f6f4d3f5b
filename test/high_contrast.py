#!/usr/bin/env python3
"""With forced colors, what's chosen has to be plain to see, in a light theme and a dark one.

Page tests can't force colors or read a picture of the page, so this drives Chromium itself.
"""
from chromium import control, run_cases

# This gives each pixel's relative luminance, as WCAG defines it.
decode = """async picture => {
  const image = Object.assign(new Image(), { src: "data:image/png;base64," + picture })
  await image.decode()
  const pen = new OffscreenCanvas(image.width, image.height).getContext("2d")
  pen.drawImage(image, 0, 0)
  const light = [...pen.getImageData(0, 0, image.width, image.height).data]
    .map(byte => byte <= 10 ? byte / 3294 : ((byte / 255 + 0.055) / 1.055) ** 2.4)
  return light.flatMap((red, at) => at % 4 ? [] : 0.2126 * red + 0.7152 * light[at + 1] + 0.0722 * light[at + 2])
}"""


def pixels(tab, element):
    box = tab.run(f"{element}.getBoundingClientRect().toJSON()")
    clip = {side: round(box[side]) for side in ["x", "y", "width", "height"]}
    picture = tab.call("Page.captureScreenshot", clip={**clip, "scale": 1})["data"]
    return tab.run(f"({decode})('{picture}')")


def contrast(a, b):
    return (max(a, b) + 0.05) / (min(a, b) + 0.05)


def expect_legible(tab, label, part):
    seen = pixels(tab, f"{control(label)}.closest('button, label').querySelector('{part}')")
    ratio = contrast(min(seen), max(seen))
    assert ratio >= 4.5, f"{label}'s {part} has a contrast of {ratio:.1f}"


def expect_unlike(label, before, after):
    share = sum(contrast(a, b) >= 3 for a, b in zip(before, after)) / len(before)
    assert share >= 0.2, f"only {share:.0%} of {label} changes"


def open_in(tab, theme):
    media = {"forced-colors": "active", "prefers-color-scheme": theme, "prefers-reduced-motion": "reduce"}
    tab.call("Emulation.setEmulatedMedia", features=[{"name": name, "value": it} for name, it in media.items()])
    tab.call("Emulation.setDeviceMetricsOverride", width=1280, height=800, deviceScaleFactor=1, mobile=False)
    tab.visit()
    tab.wait_for(control("New duel"))


def chosen_cards(tab, theme):
    open_in(tab, theme)
    tab.press("New duel")
    for label in ["Prefect", "Art", "Place your own"]:
        tab.wait_for(control(label))
        before = pixels(tab, control(label))
        tab.press(label)
        expect_unlike(label, before, pixels(tab, control(label)))


def picked_pencil(tab, theme):
    open_in(tab, theme)
    tab.press("Red HB")
    for part in ["b", ".length"]:
        expect_legible(tab, "Red HB", part)


def sound(tab, theme):
    open_in(tab, theme)
    for _ in ["on", "off"]:
        expect_legible(tab, "Sound", "svg")
        tab.press("Sound")


run_cases(*[(case, theme) for case in [chosen_cards, picked_pencil, sound] for theme in ["light", "dark"]])

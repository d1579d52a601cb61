#!/usr/bin/env python3
"""Looks at the page in a high-contrast theme, both light and dark.

A thing is measured by comparing a picture of the page with one in which it's hidden.
"""
import json
import sys

sys.dont_write_bytecode = True
from chromium import open_site

# There's no GPU here, so the canvas is painted the color of the cell's inside.
STYLE = """
canvas { forced-color-adjust: none; background: #10243a !important }
.alert { display: none }
*, ::before { transition: none !important; animation: none !important }
"""

HELPERS = """
window.addStyle = css => document.head.appendChild(Object.assign(document.createElement("style"), { textContent: css }))

window.decode = async png => {
  const bitmap = await createImageBitmap(new Blob([Uint8Array.from(atob(png), c => c.charCodeAt(0))]))
  const pen = new OffscreenCanvas(bitmap.width, bitmap.height).getContext("2d")
  pen.drawImage(bitmap, 0, 0)
  return pen
}

// Marks everything that draws without words, and returns a selector for each kind.
window.findMarks = () => {
  const selectors = new Set()
  for (const element of document.querySelectorAll("aside *, #map *")) {
    const kind = [element.parentElement, element].flatMap(part => [part.localName, ...part.classList]).join(" ")
    element.dataset.kind = kind
    if (!element.textContent && !element.children.length) selectors.add(`[data-kind="${kind}"]`)
    if (getComputedStyle(element, "::before").content != "none") selectors.add(`[data-kind="${kind}"]::before`)
  }
  return [...selectors]
}

// For each match, the contrast between the two pictures at each of its pixels, and the color there.
window.compare = async (selector, shown, hidden) => {
  const pens = [await decode(shown), await decode(hidden)]
  const linear = byte => byte <= 10 ? byte / 3294.6 : ((byte / 255 + 0.055) / 1.055) ** 2.4
  const light = (data, at) => 0.2126 * linear(data[at]) + 0.7152 * linear(data[at + 1]) + 0.0722 * linear(data[at + 2]) + 0.05
  return [...document.querySelectorAll(selector)].flatMap(element => {
    const box = element.getBoundingClientRect()
    if (box.width < 1 || box.bottom > innerHeight) return []
    const [one, other] = pens.map(pen => pen.getImageData(box.x - 3, box.y - 3, box.width + 6, box.height + 6).data)
    const pixels = []
    for (let at = 0; at < one.length; at += 4) {
      const [a, b] = [light(one, at), light(other, at)]
      pixels.push([Math.max(a / b, b / a), ...one.slice(at, at + 3)])
    }
    return [[element.ariaLabel ?? element.textContent, pixels]]
  })
}
"""

failures = []


def expect(holds, message):
    if not holds:
        failures.append(message)


def set_theme(tab, theme):
    features = [] if theme == "ordinary" else [("forced-colors", "active"), ("prefers-color-scheme", theme)]
    tab.send("Emulation.setEmulatedMedia", features=[{"name": name, "value": value} for name, value in features])


def changes(tab, selector, do, undo):
    """Each match's name, with its pixels' contrasts and colors, by what `do` takes away."""
    shown = tab.screenshot()
    tab.run(do)
    hidden = tab.screenshot()
    tab.run(undo)
    return tab.run(f"compare({json.dumps(selector)}, '{shown}', '{hidden}')")


def pixels_of(tab, selector):
    hide = f"void (window.hiding = addStyle({json.dumps(selector + ' { visibility: hidden }')}))"
    return changes(tab, selector.removesuffix("::before"), hide, "hiding.remove()")


def clear_pixels(pixels):
    """Those that have the contrast that WCAG asks of a graphic."""
    return [pixel for pixel in pixels if pixel[0] >= 3]


def is_clear(pixels):
    return len(clear_pixels(pixels)) >= 4


def expect_clear(tab, theme, selector):
    found = pixels_of(tab, selector)
    expect(found and all(is_clear(pixels) for _, pixels in found), f"{theme}: {selector} can't be seen")


def expect_state_clear(tab, theme, selector, attribute):
    """Turning the attribute off has to make a clear difference to each match."""
    tab.run(f"document.querySelectorAll({json.dumps(selector)}).forEach(match => match.toggleAttribute('data-tried'))")
    tried = "document.querySelectorAll('[data-tried]').forEach"
    turn = f"{tried}(match => match.setAttribute('{attribute}', %s))"
    found = changes(tab, "[data-tried]", turn % "false", turn % "true")
    tab.run(f"{tried}(match => match.toggleAttribute('data-tried'))")
    expect(found, f"{theme}: nothing matches {selector}")
    for name, pixels in found:
        expect(len(clear_pixels(pixels)) >= 0.08 * len(pixels), f"{theme}: {name} doesn't look chosen")


def letters_on_map(tab):
    """Each label's words, and which of its pixels stand out from the map."""
    labels = pixels_of(tab, "#map .words :is(b, small), #map .platform .words")
    return [(name, {at for at, pixel in enumerate(pixels) if pixel[0] >= 3}) for name, pixels in labels]


def check_map(tab, theme, ordinary_letters):
    for (name, seen), (_, wanted) in zip(letters_on_map(tab), ordinary_letters, strict=True):
        expect(len(seen & wanted) >= 0.8 * len(seen | wanted) > 0, f"{theme}: \"{name}\" can't be read")

    expect_clear(tab, theme, "#map .behind")
    expect_clear(tab, theme, ":is(#stop-opener, #stop-motor) .ring")
    expect_state_clear(tab, theme, "#stop-furnace .ring", "aria-pressed")


# These are the colors of the beads and diamonds in site/src/colors.stet.
KEY = {"carbon": "f1ede2", "oxygen": "ff5a5f", "nitrogen": "5fb4ff", "charged": "ffcf3d", "spent": "8d8468"}


def check_key(tab, theme):
    expect_clear(tab, theme, ".key li::before")
    for name, pixels in pixels_of(tab, ".key li::before"):
        wanted = bytes.fromhex(KEY[name])
        matching = [pixel for pixel in pixels if pixel[0] > 1 and all(abs(a - b) <= 30 for a, b in zip(pixel[1:], wanted))]
        expect(len(matching) >= 4, f"{theme}: the key's {name} isn't the color that it has on the map")


def check_panel(tab, theme):
    for drawer, selectors in [
        ("Station", [".recipe .carbon", ".recipe .oxygen", ".recipe path"]),
        ("Compare", [".bars .yours", ".bars .control"]),
        ("Ledger", ["polyline.yours", "polyline.control"]),
    ]:
        tab.click(drawer)
        for selector in selectors:
            expect_clear(tab, theme, selector)

    tab.run("document.querySelector('#fates').scrollIntoView()")
    expect_clear(tab, theme, ".beads i")
    tab.run("document.querySelector('aside').scrollTo(0, 0)")


def check_everything(tab):
    """Whatever is clear in the ordinary look is clear in both themes, and so is every choice."""
    marks = set()
    for drawer in ["Station", "Compare", "Ledger", "Experiments"]:
        set_theme(tab, "ordinary")
        tab.click(drawer)
        if drawer == "Experiments":
            tab.click("Sprint")
        new_marks = [selector for selector in tab.run("findMarks()") if selector not in marks]
        marks.update(new_marks)
        ordinary = {selector: pixels_of(tab, selector) for selector in new_marks}
        for theme in ["light", "dark"]:
            set_theme(tab, theme)
            for selector, before in ordinary.items():
                for (_, now), (_, was) in zip(pixels_of(tab, selector), before, strict=True):
                    expect(is_clear(now) or not is_clear(was), f"{theme}: {selector} can't be seen")
            for attribute in ["aria-pressed", "aria-selected"]:
                expect_state_clear(tab, theme, f"[{attribute}=true]", attribute)


def close_the_furnace(tab):
    tab.click("Furnace: Closed")
    while tab.run("runFrames(1).then(() => document.querySelector('time').textContent)") != "0:20":
        pass
    tab.click("Pause")


def main():
    with open_site(1280, 650) as tab:
        tab.run(f"{HELPERS}; void addStyle({json.dumps(STYLE)})")
        close_the_furnace(tab)
        letters = letters_on_map(tab)
        for theme in ["light", "dark"]:
            set_theme(tab, theme)
            check_map(tab, theme, letters)
            check_key(tab, theme)
            check_panel(tab, theme)

        # This window is tall enough for all of the panel, and the meal gets some nitrogen.
        tab.resize(1280, 1200)
        tab.click("Dye aminos")
        check_everything(tab)

    print("\n".join(dict.fromkeys(failures)))
    sys.exit(1 if failures else 0)


if __name__ == "__main__":
    main()

#!/usr/bin/env python3
"""Checks that every button is wholly visible, with its words, on every screen of the page.

It's a script because a page test can't change the browser's default font.
"""
import sys

sys.dont_write_bytecode = True
from chromium import AMARA_THE_REST, ZURIS_GAME, open_tab

# The widths to try with each default font. They include both sides of each change of layout.
WIDTHS = {
    16: [280, 290, 300, 320, 340, 360, 390, 480, 661, 662, 700, 701, 1060, 1061, 1366],
    24: [360, 375, 390, 412, 480, 560, 661, 662, 700, 701, 1060, 1061, 1366],
}

FIND_FAULTS = """width => {
  const faults = []
  const sticksOut = (box, frame, sides) => sides.some(([low, high]) =>
    box[low] < frame[low] - 0.5 || box[high] > frame[high] + 0.5)
  const across = [["left", "right"]], both = [...across, ["top", "bottom"]]
  if (document.documentElement.scrollWidth > width) faults.push("the page scrolls sideways")

  const layer = document.querySelector("dialog[open]") ?? document
  const buttons = [...layer.querySelectorAll("button, summary, [role=menuitem], .setting")]
    .filter(button => button.checkVisibility())
  if (buttons.length == 0) faults.push("there are no buttons")
  for (const button of buttons) {
    const fault = what => faults.push(`${button.ariaLabel ?? button.innerText}: ${what}`)
    button.scrollIntoView({ block: "center", behavior: "instant" })
    for (let it = button; it; it = it.parentElement) it.scrollLeft = 0
    const box = button.getBoundingClientRect()
    if (sticksOut(box, { left: 0, right: width, top: 0, bottom: innerHeight }, both)) {
      fault("it's off the screen")
    }

    for (let it = button.parentElement; it != document.body; it = it.parentElement) {
      const clips = getComputedStyle(it).overflow != "visible"
      if (clips && sticksOut(box, it.getBoundingClientRect(), both)) fault(`.${it.className} cuts it`)
      if (it.matches("dialog, :popover-open")) break
    }

    const words = document.createRange()
    words.selectNodeContents(button)
    if ([...words.getClientRects()].some(it => it.width > 0 && sticksOut(it, box, both))) {
      fault("its words spill out")
    }

    // A menu or a notice may lie over the page's own buttons.
    const isFloating = it => Boolean(it.closest("[popover]"))
    const overlaps = it => Math.min(it.right, box.right) - Math.max(it.left, box.left) > 1.5
      && Math.min(it.bottom, box.bottom) - Math.max(it.top, box.top) > 1.5
    if (buttons.some(it => it != button && isFloating(it) == isFloating(button)
        && overlaps(it.getBoundingClientRect()))) {
      fault("it's under another")
    }
  }

  return faults
}"""


def walk_through_screens(tab):
    """Yields the words that each screen shows, once it has been asked for."""
    tab.visit("/?challenge=0")
    yield "Play this one"
    tab.click("Play this one")
    tab.run("document.querySelector('[aria-label=\"steady, medium\"]').click()")
    yield "Ask for steady, medium"
    tab.click("How to play")
    yield "Back to the braids"

    tab.visit(ZURIS_GAME)
    yield "Who did 1–8?"
    tab.press("ArrowRight")
    tab.settle()
    tap_middle(tab, ".name:last-child")
    tab.wait_for("document.querySelector('.name[aria-pressed=true]')?.innerText == 'Zuri'")
    yield "Who did 9–40?"
    tab.press("ArrowRight", "ArrowRight", "m")
    yield "Remove handover"
    tab.visit(ZURIS_GAME)
    yield "Keep the one here"
    tab.click("Use the link's game")
    tab.run("navigator.clipboard.writeText = () => Promise.reject(new Error())")
    tab.click("Copy my game")
    yield "Copy the link by hand"
    tab.click("Done")
    tab.click("Ask for quick, fine")
    tab.visit(ZURIS_GAME)
    yield "You've ordered samples here"
    tab.visit("/")
    tab.press(*AMARA_THE_REST)
    tab.click("Hand in my answer")
    yield "Another hairstyle"


def tap_middle(tab, selector):
    point = tab.run(f"""{{
      const button = document.querySelector({selector!r})
      button.scrollIntoView({{ block: "center", behavior: "instant" }})
      const box = button.getBoundingClientRect();
      ({{ x: box.x + box.width / 2, y: box.y + box.height / 2 }})
    }}""")
    tab.send("Input.dispatchTouchEvent", type="touchStart", touchPoints=[point])
    tab.send("Input.dispatchTouchEvent", type="touchEnd", touchPoints=[])


def resize(tab, width):
    tab.send(
        "Emulation.setDeviceMetricsOverride", width=width, height=653, deviceScaleFactor=1, mobile=True
    )
    tab.settle()


def find_faults(font, widths):
    with open_tab(f"--blink-settings=defaultFontSize={font}") as tab:
        tab.send("Emulation.setTouchEmulationEnabled", enabled=True)
        resize(tab, widths[0])

        def faults_under(words, width):
            tab.wait_for(f"document.body.innerText.includes({words!r})")
            tab.settle()
            assert tab.run("getComputedStyle(document.documentElement).fontSize") == f"{font}px"
            found = tab.run(f"({FIND_FAULTS})({width})")
            return [f"{fault} (font {font}, {width} wide, at “{words}”)" for fault in found]

        # The narrowest comes last, so that each step is taken there.
        for words in walk_through_screens(tab):
            for width in reversed(widths):
                resize(tab, width)
                yield from faults_under(words, width)

        for width in widths:
            resize(tab, width)
            tab.run("scrollTo(0, 0)")
            tab.click("New challenge")
            yield from faults_under("Well hidden habits", width)
            tab.press("Escape")
            tab.wait_for("!document.body.innerText.includes('Well hidden habits')")


count = 0
for font, widths in WIDTHS.items():
    for fault in find_faults(font, widths):
        print(fault, flush=True)
        count += 1

sys.exit(f"{count} faults" if count else 0)

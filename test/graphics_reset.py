#!/usr/bin/env python3
"""Crashes the browser's GPU process, and checks that the page's pictures come back as they were.

It's a script because a page test can't make a 2D canvas lose its picture.
"""
import sys

sys.dont_write_bytecode = True
from chromium import AMARA_THE_REST, ZURIS_GAME, becomes_true, open_tab

# These give Chromium a GPU in software, and have it keep the canvases there.
ON_A_GPU = [
    "--use-gl=angle",
    "--use-angle=swiftshader",
    "--enable-unsafe-swiftshader",
    "--ignore-gpu-blocklist",
    "--enable-gpu-rasterization",
]

COUNT_LOSSES = """
  window.losses = 0
  window.stillLost = new Set()
  document.addEventListener("contextlost", it => { losses += 1; stillLost.add(it.target) }, true)
  document.addEventListener("contextrestored", it => stillLost.delete(it.target), true)
"""

# Gives each canvas as the sums of the red, green and blue in each of its squares of 8 by 8 pixels.
READ_PICTURES = """[...document.querySelectorAll("canvas")].map(canvas => {
  const { width, height } = canvas, across = Math.ceil(width / 8)
  const pen = new OffscreenCanvas(width, height).getContext("2d", { willReadFrequently: true })
  pen.fillRect(0, 0, width, height)
  pen.drawImage(canvas, 0, 0)
  const sums = Array(across * Math.ceil(height / 8) * 3).fill(0)
  pen.getImageData(0, 0, width, height).data.forEach((level, at) => {
    const x = (at >> 2) % width, y = Math.floor((at >> 2) / width)
    if (at % 4 < 3) sums[((y >> 3) * across + (x >> 3)) * 3 + at % 4] += level
  })
  return sums
})"""

# A new GPU process rounds a little differently, even for the same calls. This is 2 levels in 255.
ROUNDING = 2 * 8 * 8


def open_game(tab):
    # With no animation, a picture is finished as soon as it's painted.
    tab.send("Emulation.setEmulatedMedia", features=[{"name": "prefers-reduced-motion", "value": "reduce"}])
    tab.send("Emulation.setDeviceMetricsOverride", width=1366, height=650, deviceScaleFactor=1, mobile=False)
    tab.visit(ZURIS_GAME)
    tab.run(COUNT_LOSSES)


def hand_in(tab):
    tab.press(*AMARA_THE_REST)
    tab.click("Hand in my answer")


def pictures(tab):
    tab.settle()
    tab.settle()
    return tab.run(READ_PICTURES)


def are_alike(one, other):
    return all(abs(a - b) <= ROUNDING for a, b in zip(one, other, strict=True))


def has_blue(picture):
    return any(blue - red > 60 * 8 * 8 and green - red > 40 * 8 * 8
               for red, green, blue in zip(picture[::3], picture[1::3], picture[2::3]))


def lose_graphics(tab):
    tab.run("losses = 0")
    tab.send("Browser.crashGpuProcess")
    tab.wait_for("losses >= 6")


def expect_pictures(tab, expected, when):
    def count_wrong():
        return sum(not are_alike(*pair) for pair in zip(pictures(tab), expected, strict=True))

    tab.wait_for("stillLost.size == 0")
    if not becomes_true(lambda: count_wrong() == 0, seconds=10):
        sys.exit(f"{when}, {count_wrong()} of {len(expected)} pictures didn't come back")


def pictures_come_back():
    with open_tab(*ON_A_GPU) as tab:
        open_game(tab)
        in_play = pictures(tab)
        assert len(in_play) == 6, "there are the hair, the lens, the chart and three samples"
        assert all(max(picture) > 10 * ROUNDING for picture in in_play), "none of them is blank"
        lose_graphics(tab)
        expect_pictures(tab, in_play, "During play")

        hand_in(tab)
        dyed = pictures(tab)
        assert has_blue(dyed[0]) and not has_blue(in_play[0]), "the verdict dyes Noor's hair blue"
        lose_graphics(tab)
        expect_pictures(tab, dyed, "After the verdict")


MOVES = {
    "a slide": lambda tab: tab.press("End", "ArrowDown"),
    "an order": lambda tab: tab.click("Ask for quick, fine"),
    "the verdict": hand_in,
}


def a_reset_leaves_no_trace():
    """Whatever canvases the page has, they match those of a browser that never lost them."""
    for name, move in MOVES.items():
        with open_tab(*ON_A_GPU) as tab, open_tab(*ON_A_GPU) as unharmed:
            open_game(tab)
            open_game(unharmed)
            move(unharmed)
            expected = pictures(unharmed)

            lose_graphics(tab)
            move(tab)
            expect_pictures(tab, expected, f"With {name} while they were lost")
            lose_graphics(tab)
            expect_pictures(tab, expected, f"At a second reset after {name}")


a_reset_leaves_no_trace()
pictures_come_back()

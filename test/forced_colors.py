#!/usr/bin/env python3
"""Looks at the panel with the browser's forced colors on, which a page test has no step for."""
import itertools, math
from concurrent.futures import ThreadPoolExecutor
import chromium

# Only the panel matters here.
PROBES = 'for (const name of ["draw", "drawIndexed"]) GPURenderPassEncoder.prototype[name] = () => {};'

INKS = {
    "Indigo": lambda r, g, b: b > r + 80 and b > g + 30,
    "Madder": lambda r, g, b: r > g + 80 and r > b + 80,
    "Jade": lambda r, g, b: g > r + 80 and g > b,
    "Violet": lambda r, g, b: r > g + 60 and b > g + 60,
}


def look_at(tab, name):
    """The colors of a button's pixels."""
    box = tab.run(f'button("{name}").getBoundingClientRect().toJSON()')
    left, top, width, height = (round(box[side]) for side in ("x", "y", "width", "height"))
    png = tab.send("Page.captureScreenshot", clip=dict(x=left, y=top, width=width, height=height, scale=1))["data"]
    places = [[x, y] for y in range(height) for x in range(width)]
    return tab.run(f'colors_in(new Blob([Uint8Array.from(atob("{png}"), c => c.charCodeAt())]), {places})')


def share_unlike(colors, others):
    return sum(math.dist(color, other) > 40 for color, other in zip(colors, others)) / len(colors)


def names_of(tab, selector):
    return tab.run(f'[...document.querySelectorAll("{selector}")].map(b => b.ariaLabel ?? b.textContent)')


def choose(tab, name):
    tab.run(f'click("{name}")')
    tab.wait_for(f'button("{name}").ariaPressed == "true" && document.getAnimations().length == 0')


def check_every_button_shows(tab, background):
    for name in names_of(tab, "aside button"):
        colors = look_at(tab, name)
        assert share_unlike(colors, itertools.repeat(background)) > 0.03, f"{name} can't be seen"


def check_every_choice_is_marked(tab):
    for group in range(1, 6):
        names = names_of(tab, f"aside fieldset:nth-of-type({group}) [aria-pressed]")
        for earlier, name in zip(names, names[1:] + names[:1]):
            choose(tab, earlier)
            plain = look_at(tab, name)
            choose(tab, name)
            assert share_unlike(look_at(tab, name), plain) > 0.25, f"{name} isn't plainly marked"


def check_inks(tab, foreground):
    choose(tab, "Jade")
    for name, is_its_color in INKS.items():
        colors = look_at(tab, name)
        assert sum(is_its_color(*color) for color in colors) > len(colors) / 3, f"{name} isn't in its own color"
        assert (colors.count(foreground) > len(colors) / 10) == (name == "Jade"), "Jade alone should be marked"


def check(theme, background, foreground):
    with chromium.open_tab() as tab:
        features = {"forced-colors": "active", "prefers-color-scheme": theme}
        tab.send("Emulation.setEmulatedMedia", features=[dict(name=name, value=value) for name, value in features.items()])
        tab.visit(900, 720, PROBES)
        tab.run('click("Honey")')
        check_every_button_shows(tab, background)
        check_every_choice_is_marked(tab)
        check_inks(tab, foreground)
        print("passed:", theme)


BLACK, WHITE = [0, 0, 0], [255, 255, 255]
with ThreadPoolExecutor() as pool:
    list(pool.map(check, ["light", "dark"], [WHITE, BLACK], [BLACK, WHITE]))

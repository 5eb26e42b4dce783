#!/usr/bin/env python3
"""Looks at the panel with the browser's forced colors on, which a page test has no step for."""
import chromium

# Only the panel matters here.
PROBES = 'for (const name of ["draw", "drawIndexed"]) GPURenderPassEncoder.prototype[name] = () => {};'

INKS = {
    "Indigo": lambda r, g, b: b > r + 80 and b > g + 30,
    "Madder": lambda r, g, b: r > g + 80 and r > b + 80,
    "Jade": lambda r, g, b: g > r + 80 and g > b,
    "Violet": lambda r, g, b: r > g + 60 and b > g + 60,
}


def look_at(tab, name):
    """A button's pixels, as rows of colors."""
    box = tab.run(f'button("{name}").getBoundingClientRect().toJSON()')
    left, top, width, height = (round(box[side]) for side in ("x", "y", "width", "height"))
    png = tab.send("Page.captureScreenshot", clip=dict(x=left, y=top, width=width, height=height, scale=1))["data"]
    places = [[x, y] for y in range(height) for x in range(width)]
    colors = tab.run(f'colors_in(new Blob([Uint8Array.from(atob("{png}"), c => c.charCodeAt())]), {places})')
    return [colors[y * width:(y + 1) * width] for y in range(height)]


def chosen(tab, names):
    return [name for name in names if tab.run(f'button("{name}").ariaPressed') == "true"]


def check_inks(tab):
    tab.run('click("Jade")')
    assert chosen(tab, INKS) == ["Jade"]
    for name, is_its_color in INKS.items():
        colors = sum(look_at(tab, name), [])
        assert sum(is_its_color(*color) for color in colors) > len(colors) / 3, f"{name} isn't in its own color"


for theme in "light", "dark":
    with chromium.open_tab() as tab:
        features = {"forced-colors": "active", "prefers-color-scheme": theme}
        tab.send("Emulation.setEmulatedMedia", features=[dict(name=name, value=value) for name, value in features.items()])
        tab.visit(900, 720, PROBES)
        tab.run('click("Honey")')
        check_inks(tab)
        print("passed:", theme)

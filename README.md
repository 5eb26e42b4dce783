# Fingers Between Glass Plates

Colored water is pumped into syrup between two plates of glass. It advances most where the pressure drops fastest, so it splits into fingers, and its colors and growth rings show when it reached each place. Syrup that's cut off sets into islands. A print takes about a minute, and is finished when nothing has a way out.

    stet run      # serves it at http://127.0.0.1:8080, for a browser that has WebGPU
    stet prove    # proves the rules
    stet test     # runs the tests, some of them in Chromium

Left alone, the studio makes eight designs in turn. Touch one and it's yours, or start on a fresh plate of nectar, honey or treacle, each of which grows fingers of its own shape.

- **Inject** drops of four inks.
- **Press** the glass to narrow the gap, and fingers turn aside.
- **Etch** grooves for them to follow, by hand or in five patterns.
- **Seal** edges with wax to trap the syrup, or **unseal** them to free it.
- **Pause** the pump while you set things up, and **save** the print as a PNG. The last four finished prints stay on a shelf until the page is closed. `?` lists the keys.

## What's proved

Liquid is counted in whole units, a thousand to a cell. Syrup has a *way out* if a chain of cells with syrup in them, side by side, joins it to an open part of the rim. These hold for every plate, wherever the water is pushed:

- **Each unit injected pushes exactly one unit out,** and only at an open part of the rim. Every cell stays exactly full, and no water ever leaves.
- **Syrup that's cut off stays where it is.** Syrup that has a way out gives way to all the water that's pushed at it, until its cell has none left. A stroke of the pump goes by the ways out that were open as it began.
- **Injection stops when nothing has a way out,** and the tally reports a stop just then.
- The search for ways out is exact, and its answer is never stale.
- Sealing or unsealing changes only the chosen cells of the rim, and moves no liquid.

## What's only tested

- Which cells are the rim, and that syrup leaves by its nearest outlet. The plate is also compared with a plain model.
- Where the water goes: that a drop splits into fingers, avoids a dent, follows a groove and keeps its ink.
- That a print does come to an end, which is tested on small plates.
- The page. Tests open it with a GPU, read its figures, and look in the picture for the inks, growth rings, pressure lines, islands, thumbprints, grooves, wax and beads. Of a saved picture, they only check that it's a PNG and isn't blank.

It has only been run on a software GPU.

## Where it departs from real plates

- The edges let out syrup but not water. Otherwise the first finger to reach one would end the print.
- Dents and grooves change how easily liquid flows, and not how much a cell holds. Water never retreats.
- Pressure fades a little with distance, and the water's edge needs a small push before it moves. That fills the plate with fingers, where a real one would grow only a few.
- Syrup is counted out at its nearest outlet, and isn't shared among all of them.

## The code

It's in site/src. Start with print.stet, which joins the parts, and runs as Wasm.

- rules/ has the plate and its proofs. Nothing else can move liquid.
- flow/ works out the pressure, and proposes where to push.
- drawing/ has the shaders, which see only a snapshot of the print.
- app.stet, studio.stet and panel.stet are the page, its state and its controls.

The page uses Stet's look, icons, dialog, toasts, tooltips and shortcuts. It leaves out tabs and menus, since every choice fits in view as a button, and extra/zoomable, since a drag on the plate already belongs to the tool.

# Fingers Between Glass Plates

Colored water is pumped into syrup between two plates of glass. It advances most where the pressure drops fastest, so it splits into fingers, and its colors and growth rings show when it reached each place. Syrup that's cut off sets into islands. A print takes about a minute at the Steady force, and is finished when nothing has a way out.

    stet run      # serves it at http://127.0.0.1:8080, for a browser that has WebGPU
    stet prove    # proves the rules
    stet test     # runs the tests, some of them in Chromium, and with --scripts those in test/ too

Left alone, the studio makes eight designs in turn. Touch one and it's yours, or start on a fresh plate of nectar, honey or treacle, each of which grows fingers of its own shape.

- **Inject** drops of four inks.
- **Press** the glass to narrow the gap, and fingers turn aside. Dents fade as the pump runs, by half in about 40 seconds, and go within seconds once nothing has a way out. They stay while the pump is paused, or the plate is dry.
- **Etch** grooves for them to follow, by hand or in five patterns. Choosing a pattern, even Smooth, replaces only the pattern, and hand scratches stay. Where the two cross, the deeper one counts. **Polish** removes all the hand scratches and changes nothing else, so it doesn't make a design yours. A fresh plate keeps the chosen pattern, and like a new design, has no scratches.
- **Seal** edges with wax to trap the syrup, or **unseal** them to free it.
- **Force** is how hard the pump pushes: Gentle, Steady or Hard.
- **Pause** the pump while you set things up, and **save** the print as a PNG.

Each ink goes from a dark first color toward a light last one, and never comes back. It reaches its middle color after about 17 seconds of pumping, and settles just short of its last at 100. On the way it wavers in bands like an agate's, which are softer after the middle color. Apart from the growth rings and the glow of fresh water, water from the first 90 seconds is darker than all that comes 10 or more seconds after it. Past 100 seconds, only the bands and rings vary. A cell is shaded by the average time of its water, so its shade is fixed once it's full.

Without a mouse, Tab to the plate, aim with the arrows, and press or hold Space. `?` lists the other keys. In high-contrast mode the four inks keep their own colors, and the one in use has a frame and a tick.

## The shelf

A shelf holds pictures of four prints: those that were finished, and your own that you moved on from. When it's full, the studio's designs go first, then your saved prints, then your unsaved unfinished ones, and last your unsaved finished ones, each from the oldest. The new picture is ranked with the rest, so it may be the one that goes. A print counts as saved from when its file comes, by Save or from the shelf, and saving alone removes and reorders nothing.

The shelf's picture of a finished print is taken three seconds after it finishes, or as you go back or move on. However soon that is, its islands are fully set, in the shades that they'd have had if you had waited. Any dents are as they were just then. The Save button gives the moment shown. If the GPU is lost while either kind of picture is being taken, it arrives once the GPU is back.

Nothing outlasts the page, so the browser asks before you leave with a print of yours unsaved, whether it's on the plate, on the shelf or waiting for its picture. A plate counts as a print once it has water in it, and until then it isn't shelved. But the browser also asks while a dry plate has a scratch, a dent or wax on it, even if you've saved its picture. A pattern or a force alone is no reason to ask, though a design that either has made yours is a print of yours like any other.

- A plate that's unsealed and finishes again replaces its own picture, even if there's room. But if you save the second ending before its picture is taken, an unsaved first picture stays, since an unsaved print never loses its place to a saved one.
- Handwork or a pattern after a print's water last moved doesn't renew its picture on the shelf, or make a saved print unsaved. But wax that finishes a print, or is peeled off to free a finished one, makes it another print. And a shelved design that you've made yours gets a new picture, as yours, when you move on.
- Leaving doesn't ask about what only Undo or Redo could bring back.

## The force

**Gentle** moves the leading fingers at about two thirds of **Steady**'s pace, and leaves more syrup between them. **Hard** moves them at about one and a half times that pace, and leaves less. The clock counts seconds of pumping at any force, so the inks shade alike, and the growth rings lie closer at Gentle and further apart at Hard. A drop is the same size at all three.

- The force can be changed at any time, and applies to every bloom from the pump's next stroke. Choosing one moves no liquid, and neither starts nor pauses the pump. Choosing the one in use does nothing at all.
- A fresh plate keeps the force in use. The studio's designs begin at Steady, and choosing another force makes a design yours.
- Changing the force is an act, so Undo takes it back. Going back restores the force of that moment, and a print that's pumped on from there keeps it until you choose another.

With one drop in the middle of a smooth plate, these were measured against Steady, on 72 plates of the three syrups, from a phone's to a wide screen's:

| | The leading fingers' pace | Time to finish | Syrup left in islands |
|-|-|-|-|
| Gentle | 0.58 to 0.71 | 1.41 to 1.64 | 1.16 to 1.54 |
| Hard | 1.38 to 1.66 | 0.63 to 0.72 | 0.55 to 0.81 |

On a plate that's six times as long as it's wide, the islands vary far more, and Gentle doesn't always leave more.

## Going back

An *act* is a touch of any tool from landing to lifting, by pointer or key, and fingers that are down together make one. Choosing a pattern, changing the force, Polish, a fresh plate and Next are acts too. Something that changes nothing on the plate isn't one, though a touch or a pattern still makes a design yours. Nor is the studio's own moving on. A drop that's refused where all that shows is water says "There's only water there."

- **Undo** (Ctrl or Command+Z) returns to the moment just before the last act, for the last 30 acts, across changes of plate. **Redo** (the same with Shift) returns to where that Undo was pressed. A new act forgets what could be redone, and so does the pump, as soon as it moves any water.
- **The Time slider** stops at each whole second that this plate has been pumped, and at its end. A stop shows the plate just before the pump went on from there, with the handwork done by then, and holds quite still, so islands that were setting stay half set. Looking loses nothing. Acting or pumping from an earlier moment drops the later part, and Undo brings it back.
- All three pause the pump and end any touch. They restore the plate, its syrup, pattern, force and title, and leave your tool and ink. So a design that you took over is the studio's again at the stops before you did.
- While the page works its way to a moment, the status says "Working…". What you do meanwhile is done in order, once it's there.

Save gives the moment shown. Undo, Redo and the slider remove no picture from the shelf, however quickly they're used. If a print then ends differently, in its water, inks, times or the grooves that it grew in, it's another print, which is shelved beside the first and has to be saved by itself. No ending is on the shelf twice. A print that has just finished is shelved by the usual ranking, even if you go back at once. One that you only go back to is shelved if it's missing and there's room, or else when you move on from it. If a design had finished before you made it yours, going back shelves it only as the studio's. If you move on while you look at an earlier moment, it's the slider's end that's shelved. Leaving asks about both the moment shown and the slider's end.

### Speed and memory

The page records what's done, and keeps a still of the print every four seconds of pumping and before each act. To go back, it plays on from the nearest still. `slow/measure.py` measured these in Chromium on a shared four-core machine, on a full-size plate of 133,000 cells, with the GPU's draws skipped:

| On a plate that has pumped for two minutes | |
|-|-|
| The first Undo, or its Redo | up to 0.2 s |
| The slider, at the stops furthest from a still | up to 1.7 s |
| The same, after an Undo back to that plate | up to 1.6 s |
| The longest that the page didn't answer | 0.13 s |
| The page's memory, with one such print | 188 MB |
| With fifteen prints, and all 64 stills in use | 329 MB |
| After three million more dabs | 331 MB |

- The 64 stills are enough for this plate and the first Undo's, at two minutes each. Older plates keep fewer, so a deep Undo to one may take about half as long as it was pumped for. Its slider is slower too, until the page has made its stills again, which it does while the pump is paused. A print of over four minutes also has a slower slider.
- The record of handwork is kept to 24 MB. A long stretch of it while the clock stands still is replaced by a still, which loses nothing. If over a million dabs are left even so, the oldest Undos are forgotten, and then the slider's past.

## Films, wax and edges

- **A thin film counts as a way out.** One unit of syrup keeps a cell open, though a cell is drawn as water once it's half full. So a pool that looks surrounded can go on shrinking before it sets. On full-size designs, up to 0.5% of the water went into such pools, and 3% in Tapestry.
- **Wax doesn't steer fingers from afar.** Pressure fades with distance, so wax only matters to fingers near it, or once syrup is cut off. A bloom in the middle grows evenly, to within 1%, whichever side has the only opening.
- **Water never leaves by an edge.** Only syrup does, so a print runs until the water has cut all the syrup that's left off from the outlets. Real plates would drain through the first finger to arrive.

## What's proved

Liquid is counted in whole units, a thousand to a cell. Syrup has a *way out* if a chain of cells with any syrup in them, side by side, joins it to an open part of the rim. These hold for every plate, wherever the water is pushed, and so at any force:

- **Each unit injected pushes exactly one unit out,** at an open outlet that the cell it entered is joined to. Every cell stays exactly full, and no water ever leaves.
- **Syrup that's cut off stays where it is,** and only unsealing can free it. Syrup that has a way out gives way to all the water that's pushed at it, until its cell has none left. A stroke of the pump goes by the ways out that were open as it began.
- **Injection stops when nothing has a way out,** and the tally reports a stop just then.
- The tally's "In islands" is exactly the syrup that's cut off. With the syrup that's loose or has left, it adds up to what the plate began with.
- The search for ways out always returns, it's exact, and its answer is never stale.
- The rim is the outermost ring of cells. Sealing or unsealing changes only the chosen cells of it, and moves no liquid.

Going forward, a print is changed only by a tool, a pattern, Polish, a force or a *step*, which the page takes 30 times a second. Those are proved to push syrup out by its own outlet, to leave cut-off syrup alone and to stop when nothing has a way out, and also:

- Pressing, scratching, choosing a pattern, polishing, waxing and a paused step move no liquid, and change no cell's ink or time. No step changes the dents or grooves of a print that's paused, or has no water.
- **Only polishing removes a hand scratch from a print.** No tool, pattern or step makes one shallower, and a new print has none. Each cell's groove is the deeper of its scratch and the pattern.
- Polishing removes every scratch, leaves just the pattern's grooves, and changes nothing else.
- **Choosing a force changes nothing on the plate,** and leaves the figures alone. Choosing the one that's marked does nothing at all. Choosing another sets it, and makes the print yours. No tool, pattern or step changes the force. Which force a plate begins with, and what the pump does with it, are only tested.
- A drop is refused just when no water went in. A refused drop leaves the plate exactly as it was, and so does any other use of a tool that's reported as changing nothing.
- The pump only adds water beside a cell that's already full. The print's clock ticks just when the pump has moved some.
- **A wet cell keeps its ink, and a full cell keeps its time,** through every later drop and stroke. A drop gives its ink to each cell that it's the first to wet, and the pump gives one the ink of a neighbor that was already full.
- The data that a picture is drawn from has each cell's real water, ink and time, and the real outlets.

Of going back, it's proved that:

- **At every moment that can be reached, the figures are those of the plate that's there,** once the page has stopped working. So water in equals syrup out, and "In islands" is exactly the syrup that's cut off.
- A print that's packed into a still comes back with the same liquid, wax, inks, times, islands, glass, force and clock. That the pump then goes on the same is only tested.
- Undo picks the moment that was recorded for the last act. Redo then picks the one where Undo was pressed, and leaves the same acts to undo and redo as before. That the right moments are recorded, and played again exactly, is only tested.
- A new act forgets what was undone, and keeps the 29 acts before it. Very heavy handwork can drop some of those, as "Speed and memory" says.
- Each time that the page clears out its stills, no more than their limit are left. That doesn't count those that replace handwork, and the memory in all is only tested and measured.

Of the shelf, with the ranking above, it's proved that:

- **An unsaved print of yours never loses its place to a design or a saved print.** A new picture never removes one that ranks higher than itself.
- **A picture that may only fill a free place removes nothing, and reorders nothing.** That going back asks for no more than that, unless the print has just finished, is only tested.
- While there's room, a finished design or a print of yours whose picture arrives is on the shelf afterward.
- A picture that's ranked with the rest is kept, unless the shelf is full of higher ones, or has that ending already. It doesn't add an ending twice, and while there's room, it doesn't remove a different ending from before you went back.
- The data for a finished print's picture has every island fully set, and each cell's real water, ink and time. The islands' shades, and that the shelf is given this picture, are only tested.

**It isn't proved that a print of yours reaches the shelf, or stays there.** When a picture is taken, whose print it's said to be, when it counts as saved, and which of those that rank no higher it removes are only tested. So are telling endings apart, which goes by a 64-bit hash, noticing that you went back between them, and asking before you leave.

The proofs are about calls that return. Indexes and sums are checked at run time wherever the compiler can't prove them, and so is that a finger has a full cell to take its ink from.

## What's only tested

- That syrup leaves by the *nearest* outlet that it's joined to. The plate is also compared with a plain model.
- Which cells a tool touches, and that a drop on loose syrup is accepted. The proofs would allow a tool, a pattern or a pump that did nothing.
- Where the water goes. Two straight fronts advance in proportion to their drops in pressure, to within a tenth once the syrup's grip is allowed for. A bloom's pressure, and where it advances most, are compared with a plain model. A bump races ahead, and a drop splits into fingers, avoids a dent and follows a groove.
- What the force does. Pace, time and islands are compared on a full-size plate of each syrup, and the rings after a change from Gentle to Hard. A drop is compared at each force, at generated places. That a fresh plate keeps the force, and a design begins at Steady, is tested on the page.
- That Steady is the pump as it was before there were forces. The eight designs are compared with hashes of every cell from then, on a small plate. They were also compared once at full size.
- What time a cell gets as it fills. That's compared with a plain model, over generated sessions.
- That the grooves which are drawn are those of the last pattern and of the scratches since the last polish. They're compared with a plain model, over generated sessions.
- Whether a dry plate has a scratch, a dent or wax on it. That's compared with a fresh plate, over generated sessions.
- The shades. Each ink's lightness is checked at every stroke of the first ten minutes, and at generated times up to four years. A full-size print of Indigo is checked on the screen and in its saved picture.
- That a print does come to an end. That's tested on small plates: open all round, with one outlet, under thumbs that never lift, unsealed after finishing, for every design, and after generated sessions. The outlet, the thumbs and the sessions are tried at every force, and so is changing it as often as every stroke.
- **That going back gives exactly the plate that was there, and that it grows on as it did.** Undo, Redo, the slider and what counts as an act are compared with a plain model that copies every moment, cell by cell, over generated sessions. Those run with so few stills that most moments are played again. The limits on memory are tested at small sizes, and measured at full size.
- The page, and what it passes to the print. Tests open it with a GPU, read its figures, and look in the picture for the inks, growth rings, pressure lines, islands, thumbprints, grooves, wax and beads. They also touch the plate after the window has been made wide or tall, and use each tool by both keyboard and mouse. They go back by button, key and slider, and check what's in view at 1200 by 720 and at 390 by 780.
- Saved pictures. Tests decode the PNG, check its size and its border, and compare its colors with the screen's. They also check which prints reach the shelf and stay there, even if the tab is hidden or the GPU is lost, and when leaving the page asks first. A script loses the GPU as a picture is drawn, read and encoded.
- Which picture leaves a full shelf. That's compared with a plain model. Generated sessions, whose pictures arrive at any time, check that going back only fills a free place unless the print has just finished. A finished print's picture is compared with a copy that has really waited.
- High-contrast mode. A script has Chromium force its colors, in a light theme and a dark one, and checks that each button shows and each choice is marked.

It has only been run on a software GPU. There, Chromium 156 now and then freezes the whole tab after losing the GPU with work under way, when it collects the lost device. That's a deadlock in the browser, and the page's code has no handle on the device to keep. The script keeps each lost device, so it doesn't meet that.

## Where it departs from real plates

- The edges let out syrup but not water. Otherwise the first finger to reach one would end the print.
- Dents and grooves change how easily liquid flows, and not how much a cell holds. Water never retreats.
- Pressure fades a little with distance, and the water's edge needs a small push before it moves. That fills the plate with fingers, where a real one would grow only a few.
- The force scales how hard the water's edge is driven, against the syrup's grip. So a harder pump makes fuller fingers, where a real one would make finer ones.
- Syrup is counted out at its nearest outlet, and isn't shared among all of them.

## The code

It's in site/src. Start with print.stet, which joins the parts of one print, and then session.stet, which can take it back, and runs as Wasm.

- rules/ has the plate and its proofs. Nothing else can move liquid. Its changes.stet has the terms that print.stet's claims use.
- flow/ works out the pressure, and proposes where to push.
- film.stet records a print's deeds, keeps stills and plays them again. acts.stet has the lists for Undo and Redo.
- drawing/ has the shaders, which see only a snapshot of the print.
- app.stet, studio.stet and panel.stet are the page, its state and its controls, and aim.stet makes the keyboard a pointer.
- session.stet offers prints to the shelf, shelf.stet takes their pictures, and labels.stet decides which are kept.

The page uses Stet's look, icons, dialog, toasts, tooltips and shortcuts. It leaves out tabs and menus, since every choice fits as a button, and extra/zoomable, since a drag on the plate already belongs to the tool. It also leaves out extra/undo, which would have a second Undo return to wherever the slider was when Redo was pressed, and doesn't list its steps, as the film needs. The slider has one thumb, so it's the browser's own.

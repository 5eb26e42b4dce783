# Fingers Between Glass Plates

This is a web page for making abstract prints. You inject colored water into syrup between two plates of glass. The water advances most where the pressure drops fastest, so it splits into fingers, which you steer by pressing or etching the glass. Its shades and growth rings show when it reached each place, and syrup that it cuts off sets into islands.

## Make a first print

Run this in the project's folder, and open http://127.0.0.1:8080 in a browser that has WebGPU.

    stet run

The page opens on "Three Corals", the first of eight designs that the studio makes while it's left alone. To make your own:

1. Under "Fresh plate of", choose **Honey**. The status says "Waiting for a drop."
2. Under "Grooves in the glass", choose **Frost**.
3. Click the middle of the plate. A red drop lands there, and its fingers begin to follow the grooves.
4. Wait until the status says "Nothing has a way out." That takes up to about a minute, and the print is then finished.
5. Press **Save**. The browser downloads "Your own print.png".

Nothing outlasts the page, so save each print that you want to keep.

## The controls

- **Inject** puts down drops of four inks. Choosing an ink also chooses Inject.
- **Press** dents the glass to narrow the gap, so fingers turn aside.
- **Etch** scratches a groove for them to follow. There are also five patterns of grooves, and **Polish** removes your scratches.
- **Seal** waxes an edge to trap the syrup, and **Unseal** frees it.
- **Force** is how hard the pump pushes: Gentle, Steady or Hard.
- **Nectar, Honey and Treacle** each start a fresh plate, and grow fingers of their own shape.
- **Pause** stops the pump while you set things up, even across a fresh plate, and **Pump** starts it again.
- **Next** shows the studio's next design, and starts the pump.
- **Undo, Redo and the Time slider** go back to earlier moments.
- **Recent prints** is a shelf of four pictures. Click one to save it.

Without a mouse, Tab to the plate, aim with the arrows, and press or hold Space. `?` lists the other keys. In high-contrast mode the four inks keep their own colors, and the one in use has a frame and a tick.

## What's proved

`stet prove` proves what follows, for every input. A few of its terms are explained under "The finer rules".

Liquid is counted in whole units, a thousand to a cell. Syrup has a *way out* if a chain of cells with any syrup in them, side by side, joins it to an open part of the rim. These hold for every plate, wherever the water is pushed, and so at any force:

- **Each unit injected pushes exactly one unit out,** at an open outlet that the cell it entered is joined to. Every cell stays exactly full, and no water ever leaves.
- **Syrup that's cut off stays where it is,** and only unsealing can free it. Syrup that has a way out gives way to all the water that's pushed at it, until its cell has none left. A stroke of the pump goes by the ways out that were open as it began.
- **Injection stops when nothing has a way out,** and the figures report a stop just then.
- "In islands" is exactly the syrup that's cut off. With the syrup that's loose or has left, it adds up to what the plate began with.
- The search for ways out always returns, it's exact, and its answer is never stale.
- The rim is the outermost ring of cells. Sealing or unsealing changes only the chosen cells of it.

Going forward, a print is changed only by a tool, a pattern, Polish, a force or a *step*, which the page takes 30 times a second. Those are proved to push syrup out by its own outlet, to leave cut-off syrup alone and to stop when nothing has a way out, and also:

- Pressing, scratching, choosing a pattern, waxing, unsealing and a paused step move no liquid, and change no cell's ink or time. No step changes the dents or grooves of a print that's paused, or has no water.
- **Only polishing removes a scratch,** and a new print has none. Each cell's groove is the deeper of its scratch and the pattern. Polishing removes every scratch, and changes nothing else.
- **Choosing a force changes nothing on the plate,** and leaves the figures alone. Choosing the one that's marked does nothing at all. Choosing another sets it, and makes the print yours. No tool, pattern or step changes the force.
- A drop is refused just when no water went in. A refused drop leaves the plate exactly as it was, and so does any other use of a tool that's reported as changing nothing.
- The pump only adds water beside a cell that's already full. The print's clock ticks just when the pump has moved some.
- **A wet cell keeps its ink, and a full cell keeps its time.** A drop gives its ink to each cell that it's the first to wet, and the pump gives one the ink of a neighbor that was already full.
- The data that a picture is drawn from has each cell's real water, ink and time, and the real outlets.

Of going back, it's proved that:

- **At every moment that can be reached, the figures are those of the plate that's there,** once the page has stopped working.
- A print that's packed into a still comes back with the same liquid, wax, inks, times, islands, glass, force and clock.
- Undo picks the moment that was recorded for the last act. Redo then picks the one where Undo was pressed, and leaves the same acts to undo and redo as before.
- A new act forgets what was undone, and keeps the 29 acts before it. Very heavy handwork can drop some of those, as "Speed and memory" says.
- Each time that the page clears out its stills, no more than their limit are left. That doesn't count those that replace handwork.

Of the shelf, it's proved that:

- **An unsaved print of yours never loses its place to a design or a saved print.** A new picture never removes one that ranks higher than itself.
- **A picture that may only fill a free place removes nothing, and reorders nothing.**
- While there's room, a finished design or a print of yours whose picture arrives is on the shelf afterward. If that picture is ranked with the rest, it's kept unless the shelf is full of higher ones, or has that ending already.
- A picture doesn't add an ending twice, and while there's room, it doesn't remove a different ending from before you went back.
- The data for a finished print's picture has every island fully set, and each cell's real water, ink and time.

The proofs are about calls that return. Indexes and sums are checked at run time wherever the compiler can't prove them, and so is that a finger has a full cell to take its ink from.

## What's only tested

`stet test` runs the tests, some of them in Chromium, and `--scripts` adds those in test/. The page has only been run on a software GPU.

- **That the tools and the pump do anything** is only tested, since the proofs would allow ones that did nothing. Tests check which cells a tool touches, and that a drop on loose syrup is accepted.
- **Where the liquids go** is only tested. Syrup leaves by the nearest outlet that it's joined to. Two straight fronts advance in proportion to their drops in pressure, to within a tenth once the syrup's grip is allowed for. A bump races ahead, and a drop splits into fingers, avoids a dent and follows a groove. The plate, a bloom's pressure, each cell's time and the grooves are compared with plain models.
- **That a print comes to an end** is tested on small plates: open all round, with one outlet, under thumbs that never lift, unsealed after finishing, for every design, with the force changed at every stroke, and after generated sessions.
- **That each design grows the same from the same seed** is tested on a small plate. Its time, and a hash of every cell as it ends, have to match recorded ones, so any change to how Steady grows is noticed.
- **What the force does** to pace, time, islands and rings is measured on full-size plates. Tests also check a drop's size at each force, and which force a plate begins with.
- **The inks' shades** are checked at every stroke of the first ten minutes, and at generated times up to four years. A full-size print is checked on the screen and in its saved picture.
- **That going back gives exactly the plate that was there, and that it grows on as it did,** is only tested. Undo, Redo, the slider and what counts as an act are compared with a plain model that copies every moment, over generated sessions. The limits on memory are tested at small sizes, and measured at full size.
- **That a print of yours reaches the shelf, and stays there,** is only tested. That covers when its picture is taken, whose it's said to be, when it counts as saved, and that going back only fills a free place. It also covers telling endings apart, which goes by a 64-bit hash, and noticing that you went back between them. Which picture leaves a full shelf is compared with a plain model.
- **What a picture shows** is tested by decoding the PNG, and comparing it with the screen. The shelf's picture of a finished print is compared with a copy that has really waited. Tests also hide the tab, and lose the GPU as a picture is drawn, read and encoded.
- **Asking before you leave** is tested on the page. Whether a dry plate has handwork on it is compared with a fresh plate, over generated sessions.
- **The page itself** is only tested. Tests read its figures, look at what it draws, and use each tool by both keyboard and mouse. They also reshape the window, check what's in view at 1200 by 720 and at 390 by 780, and make the first print above. A script checks the buttons in a light and a dark high-contrast theme.

## The finer rules

### The plate

- A plate counts as a *print* once it has water in it, and is *finished* when nothing has a way out.
- A finished design stays until the pump has been on for eight seconds without a pause, and then the next one begins. A touch, a pattern or another force makes a design yours, and then it stays. Polish doesn't make it yours.
- Dents fade as the pump runs, by half in about 40 seconds, and go within seconds once nothing has a way out. They stay while the pump is paused, or the plate is dry.
- Choosing a pattern, even Smooth, replaces only the pattern. A fresh plate keeps the pattern and the force in use, and the studio's designs begin at Steady.
- A drop that finds no room is refused with a notice, which a drag shows just once. Where all that shows is water, it says "There's only water there."

### The inks

Each ink goes from a dark first color toward a light last one, and never comes back. It reaches its middle color after about 17 seconds of pumping, and settles just short of its last at 100. On the way it wavers in bands like an agate's, which are softer after the middle color. Apart from the growth rings and the glow of fresh water, water from the first 90 seconds is darker than all that comes 10 or more seconds after it. Past 100 seconds, only the bands and rings vary. A cell is shaded by the average time of its water.

### The force

Gentle moves the leading fingers more slowly than Steady, and leaves more syrup between them, and Hard does the opposite. The clock counts seconds of pumping at any force, so the inks shade alike, and the growth rings lie closer at Gentle and further apart at Hard. A drop is the same size at all three. You can change the force at any time. It applies to every bloom from the pump's next stroke, and neither starts nor pauses the pump.

With one drop in the middle of a smooth plate, these were measured against Steady, on 72 plates of the three syrups, from a phone's to a wide screen's:

| | The leading fingers' pace | Time to finish | Syrup left in islands |
|-|-|-|-|
| Gentle | 0.58 to 0.71 | 1.41 to 1.64 | 1.16 to 1.54 |
| Hard | 1.38 to 1.66 | 0.63 to 0.72 | 0.55 to 0.81 |

On a plate that's six times as long as it's wide, the islands vary far more, and Gentle doesn't always leave more.

### Going back

An *act* is a touch of any tool from landing to lifting, by pointer or key, and fingers that are down together make one. Choosing a pattern, changing the force, Polish, a fresh plate and Next are acts too. Something that changes nothing on the plate isn't one, even if it makes a design yours. Nor is the studio's own moving on.

- **Undo** (Ctrl or Command+Z) returns to the moment just before the last act, for the last 30 acts, across changes of plate. **Redo** (the same with Shift) returns to where that Undo was pressed. A new act forgets what could be redone, and so does the pump, as soon as it moves any water.
- **The Time slider** stops at each whole second that this plate has been pumped, and at its end. A stop shows the plate just before the pump went on from there, with the handwork done by then, and holds quite still, so islands that were setting stay half set. Looking loses nothing. Acting or pumping from an earlier moment drops the later part, and Undo brings it back.
- All three pause the pump and end any touch. They restore the plate, its syrup, pattern, force and title, and leave your tool and ink. So a design that you took over is the studio's again at the stops before you did.
- While the page works its way to a moment, the status says "Working…". What you do meanwhile is done in order, once it's there.

### Saving and leaving

- Save gives the moment shown. A print counts as *saved* from when its file comes, by Save or from the shelf.
- If the GPU is lost while a picture is being taken, for Save or for the shelf, the picture arrives once the GPU is back.
- Prints are told apart by their *endings*: their water, inks and times, the grooves that they grew in, and whether they're finished. Each ending has to be saved by itself. So handwork or a pattern after the water last moved doesn't make a print unsaved, or renew its picture on the shelf. But wax that finishes a print, or is peeled off to free a finished one, makes it another print.
- The browser asks before you leave with a print of yours unsaved, whether it's the moment shown, at the slider's end, on the shelf or waiting for its picture. It doesn't ask about what only Undo or Redo could bring back.
- It also asks while a dry plate has a scratch, a dent or wax on it, even if you've saved its picture. A pattern or a force alone is no reason to ask, though a design that either has made yours is a print of yours like any other.

### The shelf

The shelf holds the prints that were finished, and your own that you moved on from, with the newest first.

- **A finished print's picture** is taken three seconds after it finishes, or as you go back or move on. However soon that is, its islands are fully set, in the shades that they'd have had if you had waited. Any dents are as they were just then.
- **When the shelf is full,** the studio's designs go first, then your saved prints, then your unsaved unfinished ones, and last your unsaved finished ones, each from the oldest. The new picture is ranked with the rest, so it may be the one that goes. Saving alone removes and reorders nothing.
- **A plate that's unsealed and finishes again** replaces its own picture, even if there's room. But if the second ending is saved before its picture is taken, an unsaved first picture stays.
- **Going back** removes no picture, however quickly it's done, except that a print that has just finished is still shelved by the usual ranking. One that you only go back to is shelved if it's missing and there's room, or else when you move on from it. If it then ends differently, it's shelved beside the first.
- **Moving on** while you look at an earlier moment shelves the slider's end.
- **A design that had finished before you made it yours** is shelved only as the studio's by going back. It gets a new picture, as yours, when you move on.

## Limits

- **The order of two clicks can decide whether leaving asks.** On a design, choosing Gentle and then Nectar shelves the barely begun design as your own print, and leaving asks about it. With Nectar first, nothing is shelved, and it doesn't ask.
- **Pump and then Undo, during "Working…", undoes the act before,** since nothing has been pumped yet. Redo brings it back. After the wait, the same two undo just the pumping.
- **A phone's panel is tight.** A notice covers the figures while it shows, and a short screen leaves the choices little room.
- **Chromium 156 now and then freezes the whole tab** after losing a software GPU with work under way. It deadlocks as it collects the lost device, which the page's code has no way to keep. The test script keeps each one, so it doesn't meet that.

### Speed and memory

The page records what's done, and keeps a *still* of the print every four seconds of pumping and before each act. To go back, it plays on from the nearest still. `slow/measure.py` measured these in Chromium on a shared four-core machine, on a full-size plate of 133,000 cells, with the GPU's draws skipped:

| On a plate that has pumped for two minutes | |
|-|-|
| The first Undo, or its Redo | up to 0.2 s |
| The slider, at the stops furthest from a still | up to 1.7 s |
| The same, after an Undo back to that plate | up to 1.6 s |
| The longest that the page didn't answer | 0.13 s |
| The page's memory, with one such print | 188 MB |
| With fifteen prints, and all 64 stills in use | 329 MB |
| After three million more dabs | 331 MB |

- The 64 stills are enough for this plate and the first Undo's, at two minutes each. Older plates keep fewer, so a deep Undo to one may take about half as long as it was pumped for. Its slider is slower too, until the page has made its stills again, which it does while the pump is paused. A print of over four minutes also has a slower slider.
- The record of handwork is kept to 24 MB. A long stretch of it while the clock stands still is replaced by a still, which loses nothing. If over a million dabs are left even so, the oldest Undos are forgotten, and then the slider's past.

### Where it departs from real plates

- **The edges let out syrup but not water,** so a print runs until all the syrup that's left is cut off. Real plates would drain through the first finger to arrive. Syrup is counted out at its nearest outlet, and isn't shared among all of them.
- **A thin film counts as a way out.** One unit of syrup keeps a cell open, though a cell is drawn as water once it's half full. So a pool that looks surrounded can go on shrinking before it sets. On full-size designs, up to 0.5% of the water went into such pools, and 3% in Tapestry.
- **Pressure fades a little with distance,** and the water's edge needs a small push before it moves. That fills the plate with fingers, where a real one would grow only a few. So wax only matters to fingers near it, or once syrup is cut off. A bloom in the middle grows evenly, to within 1%, whichever side has the only opening.
- **Dents and grooves change how easily liquid flows,** and not how much a cell holds. Water never retreats.
- **A harder pump makes fuller fingers,** where a real one would make finer ones, since the force scales how hard the water's edge is driven against the syrup's grip.

## The code

It's in site/src. Start with print.stet, which joins the parts of one print, and then session.stet, which can take it back, and runs as Wasm.

- rules/ has the plate and its proofs. Nothing else can move liquid. Its changes.stet has the terms that print.stet's claims use.
- flow/ has the glass and its patterns, works out the pressure, and proposes where to push. arrivals.stet notes which ink reached each cell, and when.
- film.stet records a print's deeds, keeps stills and plays them again. acts.stet has the lists for Undo and Redo.
- caption.stet describes a moment, and labels.stet tells one ending from another.
- keeping/ takes a print to a file or to the shelf. Its rules are in offers.stet, which says when a print is put forward, and ranking.stet, which decides what's kept. orders.stet takes the pictures, png.stet encodes them, and saves.stet and shelf.stet receive them. leaving.stet asks before unsaved work is lost.
- drawing/ has the shaders, which see only a snapshot of the print.
- app.stet, studio.stet and panel.stet are the page, its requests and its controls. hands.stet turns pointers into dabs of a tool, and aim.stet makes the keyboard a pointer.
- The page's tests share the helpers in bench.tests and pictures.tests.

The page uses Stet's look, icons, dialog, toasts, tooltips and shortcuts. It leaves out tabs and menus, since every choice fits as a button, and extra/zoomable, since a drag on the plate already belongs to the tool. It also leaves out extra/undo, which would have a second Undo return to wherever the slider was when Redo was pressed, and doesn't list its steps, as the film needs. The slider has one thumb, so it's the browser's own.

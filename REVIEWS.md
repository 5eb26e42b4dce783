# Reviews

Bugs 1 to 6 below have been fixed, and saved prints no longer crowd out unsaved ones. README.md says what holds today.

## 2027-01-08, of f114709

I ran the built page in Chromium, on a software GPU. I tried the three forces in one print and looked at their rings, going back across plates and forces, the shelf and the question on leaving, a drag that ends off the plate, keys behind "How it works", a window with no room for the plate, and a lost GPU. Over 4,000 random actions gave no panic, and water in always equaled syrup out. Outside the page, every syrup, pattern and force ran to its end, as did 150 random plates with wax, thumbs and changes of force. Gentle left more in islands than Steady on all 18 syrups and patterns, and on 12 Honey plates six times as long as wide.

### Bugs

**1. Going back can push a print of yours off the shelf.**
- Input: finish four prints of your own, and don't save them. Press Next, and let Hoarfrost finish. Wait four seconds, and press Pause. It rightly isn't shelved. Choose Hard, and press Undo.
- Right: the shelf still has your four prints. README.md says "Going back removes nothing from the shelf", and that the studio's designs go first.
- Seen: on Undo, your oldest print goes, with no warning. Hoarfrost takes its place as "Your own print", though the plate is the studio's again. The same happens after one stray touch of Etch in place of Hard, and with the slider in place of Undo.

**2. A picture is lost if the GPU goes while it's being taken.**
- Input: put a drop on fresh Honey, pump for two seconds, and pause. Press Next, and have the GPU lost just afterward. I called the device's `destroy()` 25, 40, 50 and 100 ms later. At 0 and 10 ms, nothing was lost.
- Right: the print reaches the shelf once the GPU is back, and leaving asks. README.md says that your own prints are shelved when you move on, and that the browser asks while one is unsaved.
- Seen: the page recovers, but the shelf stays empty, nothing is said, and leaving doesn't ask. Undo still brings the print back. With Save in place of Next, at 40 ms, no file comes and nothing is said.

**3. A force alone makes a saved design count as unsaved, even after Undo.**
- Input: let Three Corals finish and reach the shelf. Pause, and Save. Choose Hard, and then press Undo.
- Right: leaving doesn't ask at either point. This very picture is saved, and the ticket says "A force alone is no reason to ask before leaving." It doesn't ask after Save and Hard on a print that was yours already.
- Seen: leaving asks after Hard, and still asks after Undo. By then the plate is "Three Corals" again, but its picture on the shelf has become "Your own print".

### For the owner to decide

These look deliberate, but each could hurt. I saw them all.

- **Handwork after a Save is lost without a question.** Pause, put one drop, Save, and then scratch, press and wax the plate. Leaving doesn't ask, though it would on a dry plate. Nor does it after choosing Frost on a saved, finished print, which changes its picture.
- **A second finish replaces the first on the shelf,** even if that's unsaved and there's room. Seal a growing print, let it be shelved, unseal it, and let it finish. Only the second picture is there.
- **Leaving doesn't ask about a print that only Redo has.** Put one drop on a fresh plate, let it grow, and press Undo. The print isn't shelved either.
- **The order of two clicks decides whether leaving asks.** On the opening design, choose Gentle and then a fresh plate of Nectar. The barely begun design is shelved as your print, and leaving asks. In the other order, which is the ticket's case 6, it doesn't.
- **Gentle prints pass the two minutes that the speeds were measured for.** At 1200 by 720, a drop in a corner of Nectar pumps for over 124 seconds. After three of those, each Undo took half a second at most, but the slider took 7 seconds on the oldest.

## 2027-01-08, a second look at the same code

I ran the built page in Chromium, on a software GPU, and looked where the first review didn't. I compared the shelf's pictures with the plate's, and tried quick Undos, input during "Working…", and high-contrast mode.

These showed nothing wrong:
- Over twelve acts on three plates, every Undo and every Redo gave the same saved PNG as before, byte for byte.
- Left alone for a quarter of an hour in a small window, the studio went through over 20 designs, and its memory stayed level.
- Two fingers at once, a cancelled touch, turning a phone during a touch, two mouse buttons, and opening "How it works" during a drag.
- Dragging the slider there and back, shortcuts while it has the focus, a capital letter, and Ctrl+Z on a Russian keyboard.
- Thin films. On four full-size plates at each force, pools that looked surrounded took at most 3.2% of the water, sampled every tenth stroke. That's about what README.md gives for Tapestry.

### Bugs

These are numbered on from the three above, worst first.

**4. Quick Undos can push an unsaved print of yours off the shelf.** Unlike bug 1, this needs no design.
- Input: at 1200 by 720, finish three prints of your own, and don't save them. Put a drop on fresh Honey, let it grow, and seal the whole rim. At once, unseal one spot. Let it grow for two seconds, and seal that spot again. A second later, press Ctrl+Z three times, 0.1 seconds apart.
- Right: the shelf has the three prints and the one that just finished, as it does when the presses are 0.2 seconds apart. README.md says "Going back removes nothing from the shelf", and that a print you only go back to is shelved if "there's room".
- Seen: the shelf gets two new pictures, and your oldest print goes, with no warning.

**5. The shelf can keep a picture that looks nothing like the finished print, and saving it counts as saving the print.**
- Input: put a drop on fresh Honey, pump for eight seconds, and pause. Seal the whole rim, press Ctrl+Z at once, and then Redo. Wait ten seconds, and save the print from the shelf.
- Right: the file shows the finished print that's on the plate, a red bloom on a dark brown island. Or else leaving still asks, since that picture isn't saved. README.md says that the shelf holds pictures of finished prints, and that syrup that's cut off sets into islands.
- Seen: the file has the bloom on pale yellow syrup, with no island, and leaving doesn't ask. The shelf keeps that picture even after Next. With Next in place of Undo, 0.3 seconds after sealing a growing print, the shelf's picture is a half-set tan.

**6. In high-contrast mode, three of the four inks can't be seen.**
- Input: open the page with forced colors, as Windows's contrast themes give. I had Chromium emulate `forced-colors: active`.
- Right: all four inks show, as every other button does. They have no shortcuts, so those buttons are the only way to choose one.
- Seen: only the ink in use shows. The other three have no color, outline or text, so the page seems to have one ink.

### For the owner to decide

These look deliberate, but each could hurt. I saw them all.

- **Saved prints crowd out unsaved ones, and then leaving doesn't ask.** Finish five prints, and save all but the first. The shelf drops the only unsaved one. From then on, an unfinished print that you move on from isn't shelved at all, since four saved ones outrank it. Leaving asks about neither, and nothing can be taken off the shelf by hand.
- **Handwork on a finished print misses the shelf.** Let a print finish and be shelved. Scratch it, choose Web, and press Next. The shelf's picture has neither the scratch nor the pattern, and once it's saved, leaving doesn't ask.
- **Leaving doesn't ask about a set-up that only Undo has.** Scratch a dry plate of Honey, and click Honey again, though it's marked already.
- **Sealing the whole rim for a moment wipes the dents.** Press a dent beside a growing bloom, seal the rim, and unseal one spot four seconds later. The dent is gone, where otherwise half of it lasts 40 seconds. README.md doesn't say that dents fade at all.
- **Pump and then Undo, during "Working…", undoes the act before.** At full size, pump one drop for nine seconds, slide to 7, and press P and Ctrl+Z before the page gets there. The drop is undone, and only Redo has the print. After the wait, the same keys undo just the pumping.
- **A phone's panel is tight.** At 390 by 780, the notice of a refused drop covers most of the status and figures while it shows. At 375 by 553, all the choices scroll in a strip that's under two buttons high.

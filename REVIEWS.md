# Reviews

## 2027-01-08, of f114709

I ran the built page in Chromium, on a software GPU. I tried the three forces in one print and looked at their rings, going back across plates and forces, the shelf and the question on leaving, a drag that ends off the plate, keys behind "How it works", a window with no room for the plate, and a lost GPU. Over 4,000 random actions gave no panic, and water in always equaled syrup out. Outside the page, every syrup, pattern and force ran to its end, as did 150 random plates with wax, thumbs and changes of force. Gentle left more in islands than Steady on all 18 syrups and patterns, and on 12 Honey plates six times as long as wide.

### Bugs

**1. Going back can push a print of yours off the shelf.**
- Input: finish four prints of your own, and don't save them. Press Next, and let Hoarfrost finish. Wait four seconds, and press Pause. It rightly isn't shelved. Choose Hard, and press Undo.
- Right: the shelf still has your four prints. README.md says "Going back removes nothing from the shelf", and that the studio's designs go first.
- Seen: on Undo, your oldest print goes, with no warning. Hoarfrost takes its place as "Your own print", though the plate is the studio's again. The same happens after one stray touch of Etch in place of Hard, and with the slider in place of Undo.

**2. A picture is lost if the GPU goes while it's being taken.**
- Input: put a drop on fresh Honey, pump for two seconds, and pause. Press Next, and have the GPU lost just afterward. I called the device's `destroy()` 25, 40, 50 and 100 ms later. At 0 and 10 ms, nothing was lost.
- Right: the print reaches the shelf once the GPU is back, and leaving asks. README.md says that your own prints are shelved when you move on, and that the browser asks while one is unsaved.
- Seen: the page recovers, but the shelf stays empty, nothing is said, and leaving doesn't ask. Undo still brings the print back. With Save in place of Next, at 40 ms, no file comes and nothing is said.

**3. A force alone makes a saved design count as unsaved, even after Undo.**
- Input: let Three Corals finish and reach the shelf. Pause, and Save. Choose Hard, and then press Undo.
- Right: leaving doesn't ask at either point. This very picture is saved, and the ticket says "A force alone is no reason to ask before leaving." It doesn't ask after Save and Hard on a print that was yours already.
- Seen: leaving asks after Hard, and still asks after Undo. By then the plate is "Three Corals" again, but its picture on the shelf has become "Your own print".

### For the owner to decide

These look deliberate, but each could hurt. I saw them all.

- **Handwork after a Save is lost without a question.** Pause, put one drop, Save, and then scratch, press and wax the plate. Leaving doesn't ask, though it would on a dry plate. Nor does it after choosing Frost on a saved, finished print, which changes its picture.
- **A second finish replaces the first on the shelf,** even if that's unsaved and there's room. Seal a growing print, let it be shelved, unseal it, and let it finish. Only the second picture is there.
- **Leaving doesn't ask about a print that only Redo has.** Put one drop on a fresh plate, let it grow, and press Undo. The print isn't shelved either.
- **The order of two clicks decides whether leaving asks.** On the opening design, choose Gentle and then a fresh plate of Nectar. The barely begun design is shelved as your print, and leaving asks. In the other order, which is the ticket's case 6, it doesn't.
- **Gentle prints pass the two minutes that the speeds were measured for.** At 1200 by 720, a drop in a corner of Nectar pumps for over 124 seconds. After three of those, each Undo took half a second at most, but the slider took 7 seconds on the oldest.

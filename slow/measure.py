#!/usr/bin/env python3
"""Times going back on full-size plates, and weighs what's remembered, in Chromium and in real time.

    stet build && slow/measure.py

It takes about twenty minutes. Draws are skipped, since a software GPU would hide the rest.
"""
import sys, time

sys.path.append("test")
import chromium

# The plate is long, so that a drop at one end pumps for over two minutes.
WIDTH, HEIGHT, PANEL = 6000, 1000, 296

PROBES = """
for (const name of ["draw", "drawIndexed"]) GPURenderPassEncoder.prototype[name] = () => {};
const memories = [];
const keep = instance => {
  for (const part of Object.values(instance.exports))
    if (part instanceof WebAssembly.Memory) memories.push(new WeakRef(part));
  return instance;
};
const { instantiate, Instance, Memory } = WebAssembly;
WebAssembly.instantiate = (...all) => instantiate(...all).then(made => (keep(made.instance ?? made), made));
WebAssembly.Instance = function (...all) { return keep(new Instance(...all)); };
WebAssembly.Memory = Object.assign(function (...all) {
  const made = new Memory(...all);
  memories.push(new WeakRef(made));
  return made;
}, { prototype: Memory.prototype });
const wasm_bytes = () => Math.max(...memories.map(memory => memory.deref()?.buffer.byteLength ?? 0));
const slide = second => {
  const slider = document.querySelector("#time");
  slider.value = second;
  slider.dispatchEvent(new Event("input", { bubbles: true }));
};

// Each move crosses the plate, which takes about 300 dabs.
const rub = async frames => {
  for (let move = 0; move < frames * 40; move++) {
    const at = { clientX: 320 + move % 2 * (innerWidth - 340), clientY: 100 + move * 37 % 800 };
    document.querySelector("canvas").dispatchEvent(new PointerEvent("pointermove", { ...at, pointerId: 1, bubbles: true }));
    if (move % 40 == 0) await new Promise(requestAnimationFrame);
  }
};

const undo_all = async () => {
  let count = 0;
  for (; !button("Undo").disabled; count++) await (click("Undo"), new Promise(requestAnimationFrame));
  return count;
};

// The milliseconds until the moment is drawn, and the longest that the page didn't answer.
const timed = async act => {
  const start = performance.now();
  let last = start, stall = 0;
  act();
  do {
    await new Promise(done => setTimeout(done));
    stall = Math.max(stall, performance.now() - last);
    last = performance.now();
  } while (text("footer p") == "Working…");
  for (let frame = 0; frame < 2; frame++) await new Promise(requestAnimationFrame);
  return [Math.round(performance.now() - start), Math.round(stall)];
};
"""


class Tab(chromium.Tab):
    # The three million dabs are one call.
    patience = 900

    def mouse(self, kind, x, y):
        super().mouse(kind, PANEL + x, y)

    def make_print(self, seconds):
        self.run('click("Nectar")')
        if self.run('text("footer p")') == "The pump is paused.":
            self.run('click("Pump")')
        self.touch(40, 500)
        while self.seconds() < seconds:
            time.sleep(0.05)
            assert self.run('text("footer p")') != "Nothing has a way out.", self.seconds()

    def time(self, name, *acts):
        waits, stalls = zip(*(self.run(f"timed(() => {act})") for act in acts))
        print(f"{name}: up to {max(waits)} ms, answering every {max(stalls)} ms", flush=True)
        assert max(waits) < 3000

    def weigh(self, name):
        self.send("HeapProfiler.collectGarbage")
        heap = self.send("Runtime.getHeapUsage")
        wasm, rest = self.run("wasm_bytes()") / 1e6, (heap["usedSize"] + heap["backingStorageSize"]) / 1e6
        print(f"{name}: {wasm:.0f} MB of Wasm, and {rest:.0f} MB besides", flush=True)
        assert wasm + rest < 400


def measure(tab):
    # These are the stops that are furthest from a still.
    far_stops = [f"slide({second})" for second in range(3, 120, 4)]
    tab.make_print(119.8)
    tab.touch(5600, 500)
    tab.time("Undo and Redo at two minutes", 'click("Undo")', 'click("Redo")')
    tab.time("The slider", *far_stops, "slide(999)")
    tab.weigh("One print")

    for _ in range(13):
        tab.make_print(5)
    tab.make_print(120)
    tab.weigh("Fifteen prints")
    tab.run('click("Next")')
    time.sleep(90)
    tab.time("Undo, after the studio has gone on", 'click("Undo")')
    tab.time("The slider there", *far_stops, "slide(999)")

    # A thumb is rubbed to and fro while the pump runs, which can't be folded.
    tab.make_print(1)
    tab.run('click("Press")')
    tab.mouse("mousePressed", 1500, 500)
    tab.run("rub(250)")
    tab.mouse("mouseReleased", 1500, 500)
    tab.weigh(f"After three million dabs in {tab.seconds()} s")
    print("Undos left:", tab.run("undo_all()"))


if __name__ == "__main__":
    with chromium.open_tab(Tab) as tab:
        tab.visit(WIDTH, HEIGHT, PROBES, pixel_ratio=0.1)
        measure(tab)

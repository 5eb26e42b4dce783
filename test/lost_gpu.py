#!/usr/bin/env python3
"""Loses the GPU while a picture is being taken. A page test can't, since its steps wait for the GPU."""
import time
from concurrent.futures import ThreadPoolExecutor
import chromium

PROBES = """
const trap = { stage: null, is_away: false };

// Lost devices are kept too. Chromium 156 can deadlock if it collects one that still has work under way.
const devices = [];

const wrap = (owner, name, wrapper) => {
  const real = owner[name];
  owner[name] = function (...all) { return wrapper(() => real.apply(this, all), this, ...all); };
};
const pause = ms => new Promise(done => setTimeout(done, ms));
const reach = stage => {
  if (trap.stage != stage) return;
  Object.assign(trap, { stage: null, is_away: true });
  devices.at(-1).destroy();
};
wrap(GPU.prototype, "requestAdapter", async call => trap.is_away ? null : call());
wrap(GPUAdapter.prototype, "requestDevice", async call => {
  devices.push(await call());
  return devices.at(-1);
});
wrap(GPUDevice.prototype, "createTexture", (call, _, { size }) => {
  if ((size.width ?? size[0]) == 624) reach("drawing");
  return call();
});
wrap(GPUBuffer.prototype, "mapAsync", (call, buffer) => {
  const mapped = call();
  if (buffer.size > 1e6) reach("reading");
  return mapped;
});

// The pixels are safe by now. They're encoded at once, or only after the GPU is back.
wrap(OffscreenCanvas.prototype, "convertToBlob", async call => {
  reach("encoding");
  if (trap.stage == "encoding slowly") {
    reach(trap.stage);
    while (trap.is_away) await pause(50);
    await pause(2500);
  }
  return call();
});

const blobs = new Map(), files = [];
wrap(URL, "createObjectURL", (call, _, blob) => {
  const address = call();
  blobs.set(address, blob);
  return address;
});
wrap(HTMLAnchorElement.prototype, "click", (_, link) => files.push(blobs.get(link.href)));
const shelved = () => [...document.querySelectorAll(".shelf img")].map(image => blobs.get(image.src));
const leaving_asks = () => !dispatchEvent(new Event("beforeunload", { cancelable: true }));
const counts = () => [shelved().length, files.length];
const asks_rightly = () => {
  if (leaving_asks() != (files.length == 0)) throw Error("leaving should ask just until there's a file");
  return true;
};
"""


def pause_a_bloom(tab):
    tab.visit(280, 400, PROBES)
    tab.run('click("Honey")')
    tab.wait_for('text("footer p") == "Waiting for a drop."')
    tab.touch(60, 120)
    tab.wait_for('parseFloat(text(".time span")) >= 0.3')
    tab.run('click("Pause")')
    assert tab.run("leaving_asks()")


def is_of_the_bloom(tab, png):
    drop, syrup = tab.run(f"colors_in({png}, [[152, 272], [472, 272]])")
    return drop[0] > drop[1] + 80 and syrup[0] > 200 and syrup[1] > 170


def check(buttons, stages):
    wanted = [buttons.count("Next"), buttons.count("Save")]
    with chromium.open_tab() as tab:
        pause_a_bloom(tab)
        tab.run(f'trap.stage = "{stages[0]}"; {buttons}.forEach(click)')
        for next_stage in stages[1:] + [""]:
            tab.wait_for('trap.is_away && document.querySelector(".no-gpu")')
            tab.run("asks_rightly()")

            # The next design mustn't finish, and be shelved too.
            tab.run('button("Pause")?.click()')
            tab.run(f'Object.assign(trap, {{ stage: "{next_stage}", is_away: false }})')

        tab.wait_for(f"asks_rightly() && String(counts()) == String({wanted})")
        time.sleep(4)
        assert tab.run("counts()") == wanted and tab.run("leaving_asks()") == ("Save" not in buttons)
        assert all(is_of_the_bloom(tab, f"[...shelved(), ...files][{k}]") for k in range(sum(wanted)))
        print("passed:", buttons, stages, flush=True)


# Each case mostly waits, so several run at once, the longest first.
all_stages = ["reading", "reading"], ["encoding slowly"], ["encoding"], ["reading"], ["drawing"]
all_buttons = ["Next"], ["Save"], ["Save", "Next"]
with ThreadPoolExecutor(8) as pool:
    for case in [pool.submit(check, buttons, stages) for stages in all_stages for buttons in all_buttons]:
        case.result()

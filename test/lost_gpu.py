#!/usr/bin/env python3
"""Loses the GPU while a picture is being taken. A page test can't, since its steps wait for the GPU."""
import time
import chromium

PROBES = """
const trap = { stage: null, is_away: false, device: null };
const wrap = (owner, name, wrapper) => {
  const real = owner[name];
  owner[name] = function (...all) { return wrapper(() => real.apply(this, all), this, ...all); };
};
const pause = ms => new Promise(done => setTimeout(done, ms));
const reach = stage => {
  if (trap.stage != stage) return;
  Object.assign(trap, { stage: null, is_away: true });
  trap.device.destroy();
};
wrap(GPU.prototype, "requestAdapter", async call => trap.is_away ? null : call());
wrap(GPUAdapter.prototype, "requestDevice", async call => trap.device = await call());
wrap(GPUBuffer.prototype, "mapAsync", (call, buffer) => {
  const mapped = call();
  if (buffer.size > 1e6) reach("reading");
  return mapped;
});

const blobs = new Map(), files = [];
wrap(URL, "createObjectURL", (call, _, blob) => {
  const address = call();
  blobs.set(address, blob);
  return address;
});
wrap(HTMLAnchorElement.prototype, "click", (_, link) => files.push(blobs.get(link.href)));
const shelved = () => [...document.querySelectorAll(".shelf img")].map(image => blobs.get(image.src));
const leaving_asks = () => !dispatchEvent(new Event("beforeunload", { cancelable: true }));
"""


def pause_a_bloom(tab):
    tab.visit(280, 400, PROBES)
    tab.run('click("Honey")')
    tab.wait_for('text("footer p") == "Waiting for a drop."')
    tab.touch(60, 120)
    tab.wait_for('parseFloat(text(".time span")) >= 0.3')
    tab.run('click("Pause")')
    assert tab.run("leaving_asks()")


def is_of_the_bloom(tab, png):
    drop, syrup = tab.run(f"colors_in({png}, [[152, 272], [472, 272]])")
    return drop[0] > drop[1] + 80 and syrup[0] > 200 and syrup[1] > 170


def check(buttons, stage):
    print(buttons, stage, flush=True)
    counts = f"[{buttons.count('Next')}, {buttons.count('Save')}]"
    with chromium.open_tab() as tab:
        pause_a_bloom(tab)
        tab.run(f'trap.stage = "{stage}"; {buttons}.forEach(click)')
        tab.wait_for('document.querySelector(".no-gpu")')
        assert tab.run("leaving_asks()")

        tab.run("trap.is_away = false")
        tab.wait_for(f'String([shelved().length, files.length]) == String({counts})')
        time.sleep(3)
        assert tab.run(f'String([shelved().length, files.length]) == String({counts})')
        assert is_of_the_bloom(tab, "[...shelved(), ...files][0]")
        assert tab.run("leaving_asks()") == ("Save" not in buttons)


for buttons in ["Next"], ["Save"]:
    check(buttons, "reading")

"""Drives the built page in Chromium, in real time, for what a page test has no step for."""
import contextlib, functools, http.server, json, os, select, shutil, subprocess, tempfile, threading, time

HELPERS = """
const text = selector => document.querySelector(selector)?.textContent ?? "";
const button = name => [...document.querySelectorAll("button")].find(b => (b.ariaLabel ?? b.textContent) == name);
const click = name => button(name).click();
const colors_in = async (png, places) => {
  const picture = await createImageBitmap(png);
  const pen = new OffscreenCanvas(picture.width, picture.height).getContext("2d");
  pen.drawImage(picture, 0, 0);
  return places.map(([x, y]) => [...pen.getImageData(x, y, 1, 1).data.slice(0, 3)]);
};
"""


class Tab:
    # This is how many seconds any one wait may take.
    patience = 120

    def __init__(self, profile, address):
        (its_in, out), (back, its_out) = os.pipe(), os.pipe()
        flags = ("--headless --no-sandbox --remote-debugging-pipe --enable-unsafe-webgpu --enable-features=Vulkan"
                 " --use-vulkan=swiftshader --use-webgpu-adapter=swiftshader --use-angle=swiftshader")
        self.browser = subprocess.Popen(
            ["bash", "-c", f'exec "$0" {flags} --user-data-dir="$1" 3<&{its_in} 4>&{its_out}',
             os.environ.get("CHROME_PATH") or shutil.which("chromium"), profile],
            pass_fds=[its_in, its_out], stderr=subprocess.DEVNULL)
        os.close(its_in)
        os.close(its_out)
        self.out, self.back, self.unread, self.session = out, back, b"", {}
        self.address = address

    def attach(self):
        target = self.send("Target.createTarget", url="about:blank")
        self.session = self.send("Target.attachToTarget", flatten=True, **target)

    def send(self, method, **params):
        os.write(self.out, json.dumps(dict(id=1, method=method, params=params, **self.session)).encode() + b"\0")
        deadline = time.monotonic() + self.patience
        while True:
            while b"\0" not in self.unread:
                is_ready = select.select([self.back], [], [], max(0, deadline - time.monotonic()))[0]
                assert is_ready, f"Chromium never answered: {method} {params}"
                heard = os.read(self.back, 1 << 16)
                assert heard, f"Chromium quit during: {method} {params}"
                self.unread += heard
            line, self.unread = self.unread.split(b"\0", 1)
            if "id" in (reply := json.loads(line)):
                return reply["result"]

    def run(self, script):
        reply = self.send("Runtime.evaluate", expression=script, awaitPromise=True, returnByValue=True)
        assert "exceptionDetails" not in reply, reply
        return reply["result"].get("value")

    def wait_for(self, condition):
        deadline = time.monotonic() + self.patience
        while not self.run(f"Boolean({condition})"):
            assert time.monotonic() < deadline, f"never true: {condition}"
            time.sleep(0.05)

    def visit(self, width, height, probes, pixel_ratio=1):
        self.send("Page.enable")
        self.send("Emulation.setDeviceMetricsOverride", width=width, height=height, deviceScaleFactor=pixel_ratio, mobile=False)
        self.send("Page.addScriptToEvaluateOnNewDocument", source=HELPERS + probes)
        self.send("Page.navigate", url=self.address)
        self.wait_for('document.querySelector("footer p")')

    def mouse(self, kind, x, y):
        self.send("Input.dispatchMouseEvent", type=kind, x=x, y=y, button="left", clickCount=1)

    def touch(self, x, y):
        self.mouse("mousePressed", x, y)
        self.mouse("mouseReleased", x, y)

    def seconds(self):
        return float(self.run('text(".time span")').split()[0])

    def close(self):
        self.browser.terminate()
        try:
            self.browser.wait(self.patience)
        finally:
            self.browser.kill()
            os.close(self.out)
            os.close(self.back)


class Quiet(http.server.SimpleHTTPRequestHandler):
    def log_message(self, *_):
        pass


@contextlib.contextmanager
def open_tab(kind=Tab):
    site = os.environ.get("SITE", "site/tmp/site")
    server = http.server.ThreadingHTTPServer(("127.0.0.1", 0), functools.partial(Quiet, directory=site))
    threading.Thread(target=server.serve_forever, daemon=True).start()
    with tempfile.TemporaryDirectory(ignore_cleanup_errors=True) as profile:
        tab = kind(profile, f"http://127.0.0.1:{server.server_port}/")
        try:
            tab.attach()
            yield tab
        finally:
            tab.close()
            server.shutdown()

"""Opens a page in Chromium for a script, and reads back the pixels that it painted."""
import contextlib
import json
import os
import re
import shutil
import socket
import subprocess
import time
from typing import NamedTuple


class Box(NamedTuple):
    left: float
    top: float
    right: float
    bottom: float

    def x_at(self, share):
        return self.left + (self.right - self.left) * share


class Tab:
    """Speaks the DevTools protocol, in which each message is JSON and ends with a zero byte."""

    def __init__(self, connection):
        self.connection, self.unread, self.last_id, self.session = connection, b"", 0, {}
        target = self.send("Target.createTarget", url="about:blank")
        self.session = self.send("Target.attachToTarget", flatten=True, **target)

    def send(self, method, **params):
        self.last_id += 1
        request = {"id": self.last_id, "method": method, "params": params, **self.session}
        self.connection.sendall(json.dumps(request).encode() + b"\0")
        while True:
            while b"\0" not in self.unread:
                received = self.connection.recv(1 << 20)
                assert received, "Chromium stopped"
                self.unread += received
            message, self.unread = self.unread.split(b"\0", 1)
            reply = json.loads(message)
            if reply.get("id") == self.last_id:
                assert "error" not in reply, reply
                return reply["result"]

    def evaluate(self, script):
        reply = self.send("Runtime.evaluate", expression=script, awaitPromise=True, returnByValue=True)
        assert "exceptionDetails" not in reply, reply
        return reply["result"].get("value")

    def set_cookies(self, cookies, url):
        for cookie in cookies:
            self.send("Network.setCookie", name=cookie.name, value=cookie.value, url=url, secure=cookie.secure)

    def set_device(self, width, height=3000, media="screen", scheme="light", darkens_sites=False, forced_colors="none"):
        # By default the window is tall enough that nothing has to scroll.
        self.send("Emulation.setDeviceMetricsOverride", width=width, height=height, deviceScaleFactor=1, mobile=False)
        features = [{"name": "prefers-color-scheme", "value": scheme}, {"name": "forced-colors", "value": forced_colors}]
        self.send("Emulation.setEmulatedMedia", media=media, features=features)
        self.send("Emulation.setAutoDarkModeOverride", **({"enabled": True} if darkens_sites else {}))

    def open(self, url, selector):
        self.evaluate("document.body.replaceChildren()")  # so that the last page can't pass for this one
        self.send("Page.navigate", url=url)
        self.wait_for(selector)

    def wait_for(self, selector):
        self.wait_until(f"!!document.querySelector({json.dumps(selector)}) && document.readyState == 'complete'")

    def wait_until(self, condition):
        deadline = time.monotonic() + 60
        while not self.evaluate(condition):
            assert time.monotonic() < deadline, f"it never came true that {condition}"
            time.sleep(0.05)

    def click(self, selector, then_shows="body"):
        self.evaluate(f"document.querySelector({json.dumps(selector)}).click()")
        self.wait_for(then_shows)

    def type(self, selector, text):
        """Replaces a field's text in one step, since a form that's still starting can drop a selection."""
        assert self.evaluate(f"""{{
            const field = document.querySelector({json.dumps(selector)})
            field.focus(), field.select(), document.execCommand("insertText", false, {json.dumps(text)})
        }}"""), f"nothing could be typed in {selector}"

    def choose(self, selector, index):
        self.evaluate(f"""{{
            const select = document.querySelector({json.dumps(selector)})
            select.selectedIndex = {index}
            for (const kind of ["input", "change"]) select.dispatchEvent(new Event(kind, {{ bubbles: true }}))
        }}""")

    def photograph(self):
        """Takes the picture that `row` reads."""
        self.evaluate("Promise.allSettled(document.getAnimations().map(it => it.finished))")

        png = self.send("Page.captureScreenshot")["data"]
        self.evaluate(f"""(async () => {{
            const image = await createImageBitmap(new Blob([Uint8Array.from(atob("{png}"), it => it.charCodeAt())]))
            window.picture = new OffscreenCanvas(image.width, image.height).getContext("2d")
            picture.drawImage(image, 0, 0)
        }})()""")

    def row(self, y):
        """The red, green and blue of each pixel in one row of the picture."""
        data = self.evaluate(f"[...picture.getImageData(0, {round(y)}, picture.canvas.width, 1).data]")
        return [tuple(data[at:at + 3]) for at in range(0, len(data), 4)]

    def color_of(self, selector, style):
        text = self.evaluate(f"getComputedStyle(document.querySelector({json.dumps(selector)})).{style}")
        return tuple(int(part) for part in re.findall(r"\d+", text))

    def boxes(self, selector):
        found = self.evaluate(f"""[...document.querySelectorAll({json.dumps(selector)})]
            .map(it => it.getBoundingClientRect()).map(it => [it.left, it.top, it.right, it.bottom])""")
        return [Box(*edges) for edges in found]

    def box(self, selector):
        [only] = self.boxes(selector)
        return only


@contextlib.contextmanager
def open_tab():
    """Like play.sh, this skips the script on a machine that has no Chromium."""
    names = [os.environ.get("CHROME_PATH", ""), "chromium", "chromium-browser", "google-chrome"]
    program = next(filter(None, map(shutil.which, names)), None)
    if program is None:
        with open(os.environ["SKIP_FILE"], "w") as reason:
            reason.write("Chromium isn't on the PATH.")
        raise SystemExit(0)

    flags = ["--headless", "--remote-debugging-pipe", "--no-proxy-server", "--force-color-profile=srgb"]
    flags += ["--disable-background-networking", f"--user-data-dir={os.path.abspath('profile')}"]
    if os.environ.get("STET_NO_BROWSER_SANDBOX") == "1":
        flags.append("--no-sandbox")

    # Chromium reads the protocol from descriptor 3, and writes it to 4.
    ours, theirs = socket.socketpair()
    command = ["sh", "-c", 'exec "$@" 3<&0 4>&0 </dev/null', "sh", program, *flags]
    with open("chromium.log", "w") as log, theirs:
        browser = subprocess.Popen(command, stdin=theirs, stdout=log, stderr=log)
    try:
        ours.settimeout(60)
        yield Tab(ours)
    finally:
        ours.close()  # This tells Chromium to quit.
        try:
            browser.wait(20)
        finally:
            browser.kill()

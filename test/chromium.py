"""Drives Chromium, for what a scene's tabs don't have: forced colors, and sheets of paper."""
import base64
import fcntl
import json
import os
import shutil
import subprocess
import tempfile
import time
from contextlib import contextmanager


class Chromium:
    def __init__(self, requests, replies):
        self.requests, self.replies, self.last_id = requests, replies, 0
        self.unread = b""

    def send(self, method, session=None, **params):
        self.last_id += 1
        request = {"id": self.last_id, "method": method, "params": params}
        if session:
            request["sessionId"] = session
        self.requests.write(json.dumps(request).encode() + b"\0")
        self.requests.flush()
        while (reply := self.next_message()).get("id") != self.last_id:
            pass
        assert "error" not in reply, (method, reply)
        return reply["result"]

    def next_message(self):
        while b"\0" not in self.unread:
            more = self.replies.read1(1 << 20)
            assert more, "Chromium has stopped"
            self.unread += more
        message, self.unread = self.unread.split(b"\0", 1)
        return json.loads(message)


@contextmanager
def chromium():
    program = os.environ.get("CHROME") or os.environ.get("CHROME_PATH")
    program = program or shutil.which("chromium") or shutil.which("google-chrome")
    assert program, "put Chromium on PATH, or name it in CHROME_PATH"
    (its_input, requests), (replies, its_output) = os.pipe(), os.pipe()

    # It reads from file 3, and writes to file 4.
    def connect():
        copies = [fcntl.fcntl(end, fcntl.F_DUPFD_CLOEXEC, 5) for end in (its_input, its_output)]
        for number, end in enumerate(copies, 3):
            os.dup2(end, number)

    with tempfile.TemporaryDirectory(ignore_cleanup_errors=True) as profile:
        flags = ["--headless", "--remote-debugging-pipe", f"--user-data-dir={profile}"]
        if os.environ.get("STET_NO_BROWSER_SANDBOX"):
            flags.append("--no-sandbox")
        process = subprocess.Popen(
            [program, *flags], preexec_fn=connect, close_fds=False, stderr=subprocess.DEVNULL
        )
        os.close(its_input)
        os.close(its_output)
        try:
            yield Chromium(open(requests, "wb"), open(replies, "rb"))
        finally:
            process.terminate()
            process.wait()


class Tab:
    """A window of its own, in which this person is signed in."""

    def __init__(self, browser, person):
        self.browser = browser
        context = browser.send("Target.createBrowserContext")
        target = browser.send("Target.createTarget", url="about:blank", **context)
        self.session = browser.send("Target.attachToTarget", flatten=True, **target)["sessionId"]
        self.send("Emulation.setFocusEmulationEnabled", enabled=True)
        self.resize(1280, 1600)
        for cookie in filter(None, person.cookie.split("; ")):
            name, value = cookie.split("=", 1)
            is_secure = name.startswith("__")
            self.send(
                "Network.setCookie", name=name, value=value, url=os.environ["URL"], secure=is_secure
            )

    def send(self, method, **params):
        return self.browser.send(method, self.session, **params)

    def run(self, script):
        reply = self.send(
            "Runtime.evaluate", expression=script, awaitPromise=True, returnByValue=True
        )
        assert "exceptionDetails" not in reply, (script[:200], reply)
        return reply["result"].get("value")

    def wait_until(self, condition):
        for _ in range(1200):
            if self.run(f"Boolean({condition})"):
                return
            time.sleep(0.05)
        raise TimeoutError(condition)

    def wait_for(self, selector):
        self.wait_until(f"document.querySelector({selector!r})")

    def visit(self, path, showing="h1"):
        self.send("Page.navigate", url=os.environ["URL"] + path)
        self.wait_until("document.readyState == 'complete'")
        self.wait_for(showing)

    def resize(self, width, height):
        size = {"width": width, "height": height, "deviceScaleFactor": 1, "mobile": False}
        self.send("Emulation.setDeviceMetricsOverride", **size)

    def set_theme(self, scheme, is_forced):
        features = {
            "prefers-color-scheme": scheme,
            "forced-colors": "active" if is_forced else "none",
            "prefers-reduced-motion": "reduce",
        }
        listed = [{"name": name, "value": value} for name, value in features.items()]
        self.send("Emulation.setEmulatedMedia", features=listed)

    def boxes(self, selector):
        return self.run(f"""[...document.querySelectorAll({selector!r})].map(element => {{
            const {{ x, y, width, height }} = element.getBoundingClientRect()
            return {{ x, y, width, height }}
        }})""")

    def click(self, selector, position=0):
        box = self.boxes(selector)[position]
        point = {"x": box["x"] + box["width"] / 2, "y": box["y"] + box["height"] / 2}
        for step in ["mousePressed", "mouseReleased"]:
            self.send("Input.dispatchMouseEvent", type=step, button="left", clickCount=1, **point)
        self.send("Input.dispatchMouseEvent", type="mouseMoved", x=0, y=0)

    def picture(self, box):
        """The rows of pixels in this box, each as a gray from 0 to 255."""
        clip = {side: round(size) for side, size in box.items()} | {"scale": 1}
        png = self.send("Page.captureScreenshot", clip=clip)["data"]
        grays = base64.b64decode(self.run(f"""(async () => {{
            const bitmap = await createImageBitmap(new Blob([Uint8Array.fromBase64({png!r})]))
            const pen = new OffscreenCanvas(bitmap.width, bitmap.height).getContext('2d')
            pen.filter = 'grayscale(1)'
            pen.drawImage(bitmap, 0, 0)
            const colors = pen.getImageData(0, 0, bitmap.width, bitmap.height).data
            return Uint8Array.from(colors.filter((_, at) => at % 4 == 0)).toBase64()
        }})()"""))
        return [grays[at : at + clip["width"]] for at in range(0, len(grays), clip["width"])]

    def print(self, is_landscape):
        """Prints on A4, and returns the PDF."""
        paper = {"paperWidth": 8.27, "paperHeight": 11.69, "landscape": is_landscape}
        return base64.b64decode(self.send("Page.printToPDF", **paper)["data"])

"""Drives the built page in Chromium, in real time, for what a Stet test's tab can't do."""
import contextlib
import functools
import http.server
import json
import os
import select
import shutil
import signal
import subprocess
import tempfile
import threading
import time

TALK_LINK = "/#story=AQECALAJkBwAVwAAVDMTFkSaWchDAAFFZiYgRJqZw0MBRZpZKkQz88lDAUUz8zNEzQzXQwBGdyOcJQ"

# In seconds. A GPU that's drawn in software can hold up the page for a long time.
PATIENCE = 120

FLAGS = [
    "--headless",
    "--no-sandbox",
    "--no-first-run",
    "--disable-background-networking",
    "--remote-debugging-pipe",
    "--enable-unsafe-webgpu",
    "--enable-features=Vulkan",
    "--use-vulkan=swiftshader",
    "--use-angle=swiftshader",
    "--use-webgpu-adapter=swiftshader",
    "--disable-gpu-watchdog",
    "--disable-gpu-process-crash-limit",
    "--disable-domain-blocking-for-3d-apis",
]


class QuietHandler(http.server.SimpleHTTPRequestHandler):
    def log_message(self, *_):
        pass


@contextlib.contextmanager
def open_tab():
    handler = functools.partial(QuietHandler, directory=os.environ["SITE"])
    server = http.server.ThreadingHTTPServer(("127.0.0.1", 0), handler)
    threading.Thread(target=server.serve_forever, daemon=True).start()

    # Chromium reads commands from descriptor 3, and answers on 4.
    program = shutil.which("chromium") or shutil.which("google-chrome")
    with tempfile.TemporaryDirectory(ignore_cleanup_errors=True) as folder:
        browser = subprocess.Popen(
            ["sh", "-c", 'exec "$@" 3<&0 4>&1 >/dev/null 2>&1', "sh", program, *FLAGS, f"--user-data-dir={folder}"],
            stdin=subprocess.PIPE, stdout=subprocess.PIPE, bufsize=0, start_new_session=True)
        try:
            yield Tab(browser, f"http://127.0.0.1:{server.server_port}", folder)
        finally:
            os.killpg(browser.pid, signal.SIGKILL)
            browser.wait()


class Tab:
    def __init__(self, browser, origin, folder):
        self.browser, self.origin, self.folder = browser, origin, folder
        self.unread, self.sent, self.session = b"", 0, None
        self.agrees_to_leave, self.times_asked, self.times_loaded = True, 0, 0
        target = self.call("Target.createTarget", url="about:blank")["targetId"]
        self.session = self.call("Target.attachToTarget", targetId=target, flatten=True)["sessionId"]
        self.call("Page.enable")
        self.downloads = []
        self.call("Browser.setDownloadBehavior", behavior="allowAndName", downloadPath=folder, eventsEnabled=True)

    def send(self, method, **params):
        self.sent += 1
        message = {"id": self.sent, "method": method, "params": params}
        if not method.startswith(("Browser.", "Target.")):
            message["sessionId"] = self.session
        self.browser.stdin.write(json.dumps(message).encode() + b"\0")
        return self.sent

    def receive(self):
        while b"\0" not in self.unread:
            assert select.select([self.browser.stdout], [], [], PATIENCE)[0], "Chromium is silent"
            more = self.browser.stdout.read(1 << 20)
            assert more, "Chromium has gone"
            self.unread += more
        message, self.unread = self.unread.split(b"\0", 1)
        return json.loads(message)

    def call(self, method, **params):
        number = self.send(method, **params)
        while (message := self.receive()).get("id") != number:
            event, details = message.get("method"), message.get("params")
            if event == "Page.javascriptDialogOpening":
                self.send("Page.handleJavaScriptDialog", accept=self.agrees_to_leave)
            elif event == "Page.javascriptDialogClosed":
                self.times_asked += 1
            elif event == "Page.frameNavigated" and details["frame"]["url"].startswith(self.origin):
                self.times_loaded += 1
            elif event == "Browser.downloadProgress" and details["state"] == "completed":
                with open(os.path.join(self.folder, details["guid"]), "rb") as file:
                    self.downloads.append(file.read())
        assert "error" not in message, message
        return message["result"]

    def evaluate(self, script):
        answer = self.call("Runtime.evaluate", expression=script, returnByValue=True, awaitPromise=True)
        assert "exceptionDetails" not in answer, answer
        return answer["result"].get("value")

    def wait_until(self, what, condition):
        deadline = time.monotonic() + PATIENCE
        while not condition():
            assert time.monotonic() < deadline, f"gave up waiting until {what}"
            time.sleep(0.1)
            self.call("Browser.getVersion")

    def resize(self, width, height, pixel_ratio=1):
        self.call("Emulation.setDeviceMetricsOverride", width=width, height=height, deviceScaleFactor=pixel_ratio, mobile=False)

    def visit(self, address, how="typed"):
        self.call("Page.navigate", url=self.origin + address, transitionType=how)

    def open(self, address, clock, how="typed"):
        before = self.times_loaded
        self.visit(address, how)
        self.wait_until("the page loads", lambda: self.times_loaded > before)
        self.wait_until("the sheet is counted", lambda: set(self.texts(".census dd")) - {"0"})
        assert self.texts(".clock") == [clock]

    def wait_for_clock(self, clock):
        self.wait_until(f"it's {clock}", lambda: self.texts(".clock") == [clock])

    def texts(self, selector):
        return self.evaluate(f"[...document.querySelectorAll({selector!r})].map(it => it.textContent)")

    def click_at(self, x, y):
        for kind in ["mousePressed", "mouseReleased"]:
            self.call("Input.dispatchMouseEvent", type=kind, x=x, y=y, button="left", clickCount=1)

    def click(self, label):
        box = self.evaluate(f"""[...document.querySelectorAll("button")]
            .find(it => (it.ariaLabel ?? it.textContent) == {label!r}).getBoundingClientRect().toJSON()""")
        self.click_at(box["x"] + box["width"] / 2, box["y"] + box["height"] / 2)

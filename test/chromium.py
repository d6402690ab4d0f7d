"""Opens the built site in Chromium, and drives it over the DevTools pipe."""
import contextlib
import functools
import http.server
import json
import os
import shutil
import subprocess
import tempfile
import threading
import time
import unittest

PATIENCE_SECONDS = 60


class QuietHandler(http.server.SimpleHTTPRequestHandler):
    def log_message(self, *_):
        pass


class Browser:
    def __init__(self, process, origin):
        self.process, self.origin = process, origin
        self.last_id, self.unread = 0, bytearray()

    def call(self, method, session=None, **params):
        self.last_id += 1
        request = {"id": self.last_id, "method": method, "params": params}
        if session:
            request["sessionId"] = session
        self.process.stdin.write(json.dumps(request).encode() + b"\0")
        self.process.stdin.flush()
        while (reply := self.next_message()).get("id") != self.last_id:
            pass
        if "error" in reply:
            raise RuntimeError(f"{method}: {reply['error']}")
        return reply["result"]

    def next_message(self):
        while b"\0" not in self.unread:
            chunk = self.process.stdout.read1(1 << 20)
            if not chunk:
                raise RuntimeError("Chromium has stopped.")
            self.unread += chunk
        message, _, self.unread = self.unread.partition(b"\0")
        return json.loads(message)


class Tab:
    def __init__(self, browser, address, script):
        """Opens an address, and runs `script` there before any of the page's own."""
        self.browser = browser
        self.target = browser.call("Target.createTarget", url="about:blank")["targetId"]
        session = browser.call("Target.attachToTarget", targetId=self.target, flatten=True)
        self.call = functools.partial(browser.call, session=session["sessionId"])
        self.call("Page.enable")
        self.call("Page.addScriptToEvaluateOnNewDocument", source=script)
        self.call("Page.navigate", url=browser.origin + address)
        self.wait_for("document.querySelector('main') !== null")

    def run(self, code):
        reply = self.call("Runtime.evaluate", expression=code, awaitPromise=True, returnByValue=True)
        if "exceptionDetails" in reply:
            raise RuntimeError(f"{code}: {reply['result'].get('description')}")
        return reply["result"].get("value")

    def wait_for(self, code):
        deadline = time.monotonic() + PATIENCE_SECONDS
        while not (value := self.run(code)):
            if time.monotonic() > deadline:
                raise TimeoutError(code)
            time.sleep(0.05)
        return value

    def click(self, selector):
        """Clicks with the mouse, which is what lets a page make sound."""
        x, y = self.run(f"""{{
            const box = document.querySelector({json.dumps(selector)}).getBoundingClientRect();
            [box.x + box.width / 2, box.y + box.height / 2]
        }}""")
        for kind in ("mousePressed", "mouseReleased"):
            self.call("Input.dispatchMouseEvent", type=kind, x=x, y=y, button="left", clickCount=1)

    def choose(self, selector, option):
        self.run(f"""{{
            const select = document.querySelector({json.dumps(selector)});
            select.value = {json.dumps(option)};
            select.dispatchEvent(new Event("change", {{ bubbles: true }}));
        }}""")

    def close(self):
        self.browser.call("Target.closeTarget", targetId=self.target)


def chromium_command(profile, more_flags):
    names = [os.environ.get("CHROME"), os.environ.get("CHROME_PATH")]
    names += ["chromium", "chromium-browser", "google-chrome", "chrome-headless-shell"]
    program = next((name for name in names if name and shutil.which(name)), None)
    if program is None:
        raise RuntimeError("Chromium isn't on the PATH.")
    flags = ["--headless", "--remote-debugging-pipe", f"--user-data-dir={profile}", "--mute-audio"]
    flags += ["--window-size=1400,1000", "--disable-background-networking", "--no-proxy-server"]
    flags += more_flags
    if os.environ.get("STET_NO_BROWSER_SANDBOX") == "1":
        flags.append("--no-sandbox")

    # Chromium takes its requests on descriptor 3, and replies on 4.
    return ["sh", "-c", 'exec "$@" 3<&0 4>&1 </dev/null >/dev/null 2>&1', "sh", program, *flags]


@contextlib.contextmanager
def browsing(*flags):
    handler = functools.partial(QuietHandler, directory=os.environ["SITE"])
    with (
        http.server.ThreadingHTTPServer(("127.0.0.1", 0), handler) as server,
        tempfile.TemporaryDirectory(ignore_cleanup_errors=True) as profile,
        subprocess.Popen(
            chromium_command(profile, flags), stdin=subprocess.PIPE, stdout=subprocess.PIPE
        ) as process,
    ):
        threading.Thread(target=server.serve_forever, daemon=True).start()
        try:
            yield Browser(process, f"http://127.0.0.1:{server.server_port}")
        finally:
            process.terminate()
            server.shutdown()


class PageTest(unittest.TestCase):
    """Its tests share one Chromium, and each closes the tabs that it opened."""

    tab_class = Tab

    @classmethod
    def setUpClass(cls):
        cls.browser = cls.enterClassContext(browsing())

    def open(self, address="/", script="", browser=None):
        tab = self.tab_class(browser or self.browser, address, script)
        self.addCleanup(tab.close)
        return tab

"""The built site in Chromium, for what a test's tab can't emulate."""
import contextlib
import functools
import http.server
import json
import os
import shutil
import subprocess
import tempfile
import threading

# Frames come only when they're asked for, a tenth of a second apart, so every run is the same.
FRAMES = """
let waiting = [], now = 0
window.requestAnimationFrame = callback => waiting.push(callback)
window.runFrames = async count => {
  for (let k = 0; k < count; k++) {
    now += 100
    for (const callback of waiting.splice(0)) callback(now)
    await new Promise(resolve => setTimeout(resolve))
  }
}
"""


class QuietFiles(http.server.SimpleHTTPRequestHandler):
    def log_message(self, *_):
        pass


class Tab:
    def __init__(self, browser):
        self.browser, self.count, self.session = browser, 0, {}
        target = self.send("Target.createTarget", url="about:blank")
        self.session = self.send("Target.attachToTarget", flatten=True, **target)

    def send(self, method, **params):
        self.count += 1
        message = {"id": self.count, "method": method, "params": params, **self.session}
        self.browser.stdin.write(json.dumps(message).encode() + b"\0")
        self.browser.stdin.flush()
        while True:
            text = bytearray()
            while (byte := self.browser.stdout.read(1)) != b"\0":
                assert byte, "Chromium has stopped"
                text += byte
            reply = json.loads(text)
            if reply.get("id") == self.count:
                assert "error" not in reply, reply
                return reply["result"]

    def run(self, script):
        reply = self.send("Runtime.evaluate", expression=script, awaitPromise=True, returnByValue=True)
        assert "exceptionDetails" not in reply, reply
        return reply["result"].get("value")

    def until(self, condition):
        self.run(f"""(async () => {{
          for (let k = 0; !({condition}); k++) {{
            if (k > 6000) throw Error("it never came")
            await new Promise(resolve => setTimeout(resolve, 10))
          }}
        }})()""")

    def click(self, label):
        self.run(f"""[...document.querySelectorAll("button, [role=tab]")]
          .find(button => (button.ariaLabel ?? button.textContent) == {json.dumps(label)}).click()""")

    def resize(self, width, height):
        self.send("Emulation.setDeviceMetricsOverride", width=width, height=height, deviceScaleFactor=1, mobile=False)

    def screenshot(self):
        """A PNG in base 64."""
        return self.send("Page.captureScreenshot")["data"]


@contextlib.contextmanager
def open_site(width, height, flags=()):
    program = os.environ.get("CHROME") or os.environ.get("CHROME_PATH") or shutil.which("chromium")
    files = functools.partial(QuietFiles, directory=os.environ["SITE"])
    server = http.server.ThreadingHTTPServer(("127.0.0.1", 0), files)
    threading.Thread(target=server.serve_forever, daemon=True).start()
    with tempfile.TemporaryDirectory(ignore_cleanup_errors=True) as profile:
        # Chromium takes its commands on descriptor 3, and answers on 4.
        command = ["sh", "-c", 'exec "$@" 3<&0 4>&1 >/dev/null 2>&1', "sh", program, "--headless"]
        command += ["--no-sandbox", "--remote-debugging-pipe", f"--user-data-dir={profile}", *flags]
        browser = subprocess.Popen(command, stdin=subprocess.PIPE, stdout=subprocess.PIPE)
        try:
            tab = Tab(browser)
            tab.send("Page.enable")
            tab.send("Page.setBypassCSP", enabled=True)
            tab.send("Page.addScriptToEvaluateOnNewDocument", source=FRAMES)
            tab.resize(width, height)
            tab.send("Page.navigate", url=f"http://127.0.0.1:{server.server_port}/")
            tab.until("document.querySelector('#map')")
            yield tab
        finally:
            browser.terminate()
            browser.wait()

"""Drives the built page by Chromium's own protocol, for the input that a page test can't send."""
import functools
import http.server
import json
import os
import shutil
import signal
import subprocess
import tempfile
import threading
import unittest

# The page gets frames only when the test asks, so a slow machine plays the same game.
HELPERS = """
let waiting = [], now = 0
window.requestAnimationFrame = callback => waiting.push(callback)
const settle = () => scheduler.postTask(() => {}, { priority: "background" })
const all = selector => document.querySelectorAll(selector)

async function play(tenths) {
  for (let i = 0; i < tenths; i++) {
    now += 100
    for (const callback of waiting.splice(0)) callback(now)
    await settle()
  }
}

async function click(label) {
  while (!all(`[aria-label="${label}"]`).length) await play(1)
  all(`[aria-label="${label}"]`)[0].click()
  await settle()
}
"""


class QuietHandler(http.server.SimpleHTTPRequestHandler):
    def log_message(self, *_):
        pass


class Tab:
    def __init__(self, profile, script):
        program = os.environ.get("CHROME_PATH") or os.environ.get("CHROME") or "chromium"
        flags = ["--headless", "--remote-debugging-pipe", "--disable-background-networking"]
        if os.geteuid() == 0:
            flags.append("--no-sandbox")  # Chromium won't start as root otherwise.

        # It reads commands from file 3, and answers on file 4.
        self.browser = subprocess.Popen(
            ["sh", "-c", 'exec "$@" 3<&0 4>&1 </dev/null >/dev/null 2>&1', "sh", program, *flags,
             f"--user-data-dir={profile}"],
            stdin=subprocess.PIPE, stdout=subprocess.PIPE)
        self.session = {}
        target = self.send("Target.createTarget", url="about:blank")
        self.session = self.send("Target.attachToTarget", **target, flatten=True)
        self.send("Page.enable")
        self.send("Page.addScriptToEvaluateOnNewDocument", source=HELPERS + script)

    def write(self, number, method, params):
        command = {"id": number, "method": method, "params": params, **self.session}
        self.browser.stdin.write(json.dumps(command).encode() + b"\0")
        self.browser.stdin.flush()

    def send(self, method, **params):
        self.write(1, method, params)
        while True:
            message = bytearray()
            while (byte := self.browser.stdout.read(1)) != b"\0":
                assert byte, "Chromium has gone, or isn't on PATH or in CHROME_PATH"
                message += byte
            reply = json.loads(message)
            if reply.get("id") == 1:
                assert "error" not in reply and "exceptionDetails" not in reply["result"], reply
                return reply["result"]

            # A test that loads another page means to leave this one.
            if reply.get("method") == "Page.javascriptDialogOpening":
                self.write(2, "Page.handleJavaScriptDialog", {"accept": True})

    def run(self, code):
        reply = self.send("Runtime.evaluate", expression=code, awaitPromise=True, returnByValue=True)
        return reply["result"].get("value")

    def down(self, typed, place, shift=False):
        self.send("Input.dispatchKeyEvent", type="keyDown", key=typed, code=place, modifiers=8 * shift)

    def up(self, typed, place, shift=False):
        self.send("Input.dispatchKeyEvent", type="keyUp", key=typed, code=place, modifiers=8 * shift)

    def close(self):
        self.session = {}
        self.send("Browser.close")
        self.browser.communicate()


def open_tab(script):
    """Gives a blank tab that runs `script` before each page, and the address of the site in SITE."""
    signal.alarm(600)
    handler = functools.partial(QuietHandler, directory=os.environ["SITE"])
    server = http.server.ThreadingHTTPServer(("127.0.0.1", 0), handler)
    threading.Thread(target=server.serve_forever, daemon=True).start()
    profile = tempfile.mkdtemp()
    unittest.addModuleCleanup(shutil.rmtree, profile, ignore_errors=True)
    tab = Tab(profile, script)
    unittest.addModuleCleanup(tab.close)
    return tab, f"http://127.0.0.1:{server.server_port}/"

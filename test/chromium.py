"""Opens the built site in Chromium, for what a page test can't read back."""
import contextlib
import functools
import http.server
import json
import os
import shutil
import signal
import subprocess
import tempfile
import threading


class QuietHandler(http.server.SimpleHTTPRequestHandler):
    def log_message(self, *_):
        pass


class Tab:
    """Speaks the DevTools protocol, over the browser's pipes."""

    def __init__(self, browser, origin):
        self.browser, self.origin, self.calls, self.session = browser, origin, 0, {}
        target = self.call("Target.createTarget", url="about:blank")
        self.session = self.call("Target.attachToTarget", flatten=True, **target)
        self.call("Page.enable")
        self.call("Emulation.setFocusEmulationEnabled", enabled=True)

    def receive(self, is_wanted):
        while True:
            text = bytearray()
            while (byte := self.browser.stdout.read(1)) != b"\0":
                assert byte, "Chromium has gone"
                text += byte
            if is_wanted(message := json.loads(text)):
                return message

    def call(self, method, **params):
        self.calls += 1
        request = {"id": self.calls, "method": method, "params": params, **self.session}
        self.browser.stdin.write(json.dumps(request).encode() + b"\0")
        self.browser.stdin.flush()
        reply = self.receive(lambda message: message.get("id") == self.calls)
        assert "result" in reply, reply
        return reply["result"]

    def run(self, script):
        reply = self.call("Runtime.evaluate", expression=script, awaitPromise=True, returnByValue=True)
        assert "exceptionDetails" not in reply, reply
        return reply["result"].get("value")

    def wait_until(self, condition):
        """Waits for `condition`, and then for two frames, so that what it led to is painted."""
        self.run(f"""(async () => {{
          const frame = () => new Promise(requestAnimationFrame)
          while (!({condition})) await frame()
          await frame()
          await frame()
        }})()""")

    def visit(self, address):
        self.call("Page.navigate", url=self.origin + address)
        self.receive(lambda message: message.get("method") == "Page.loadEventFired")
        self.wait_until("document.querySelector('canvas[width]')")


@contextlib.contextmanager
def open_tab(*flags):
    signal.signal(signal.SIGALRM, lambda *_: exit("The script took over three minutes."))
    signal.alarm(180)
    handler = functools.partial(QuietHandler, directory=os.environ["SITE"])
    server = http.server.ThreadingHTTPServer(("127.0.0.1", 0), handler)
    threading.Thread(target=server.serve_forever, daemon=True).start()
    chromium = os.environ.get("CHROME") or os.environ.get("CHROME_PATH") or shutil.which("chromium")
    with tempfile.TemporaryDirectory(ignore_cleanup_errors=True) as profile:
        # Chromium reads its commands from file 3, and answers on file 4.
        command = ["sh", "-c", 'exec "$@" 3<&0 4>&1 >/dev/null 2>&1', "sh", chromium, "--headless",
                   "--no-sandbox", "--remote-debugging-pipe", f"--user-data-dir={profile}", *flags]
        with subprocess.Popen(command, stdin=subprocess.PIPE, stdout=subprocess.PIPE) as browser:
            try:
                yield Tab(browser, f"http://127.0.0.1:{server.server_port}")
            finally:
                browser.terminate()

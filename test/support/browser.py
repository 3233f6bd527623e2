"""Drives the built page in Chromium, for what page tests can't see: real time, and sheets of paper."""
import base64
import contextlib
import glob
import http.server
import json
import os
import select
import shutil
import signal
import subprocess
import tempfile
import threading
import time


def eventually(find, what):
    deadline = time.monotonic() + 60
    while not (found := find()):
        assert time.monotonic() < deadline, f"{what} never appeared"
        time.sleep(0.02)
    return found


class Site(http.server.SimpleHTTPRequestHandler):
    def translate_path(self, path):
        file = super().translate_path(path)
        return file if os.path.isfile(file) else os.path.join(self.directory, "index.html")

    def log_message(self, *_):
        pass


class Tab:
    """One tab in a browser of its own, on the site that SITE names."""

    def __enter__(self):
        self.server = http.server.ThreadingHTTPServer(
            ("127.0.0.1", 0), lambda *request: Site(*request, directory=os.environ["SITE"]))
        self.server.handle_error = lambda *_: None  # Leaving a screen drops its downloads.
        threading.Thread(target=self.server.serve_forever, daemon=True).start()

        self.profile = tempfile.mkdtemp()
        program = os.environ.get("CHROME_PATH") or shutil.which("chromium") or "google-chrome"
        flags = ["--headless", "--remote-debugging-pipe", f"--user-data-dir={self.profile}"]
        if os.geteuid() == 0:
            flags.append("--no-sandbox")  # Chromium won't start as root with one.

        # Chromium takes commands on descriptor 3, and answers on 4.
        self.browser = subprocess.Popen(
            ["sh", "-c", 'exec "$@" 3<&0 4>&1 </dev/null >/dev/null', "sh", program, *flags],
            stdin=subprocess.PIPE, stdout=subprocess.PIPE, stderr=subprocess.DEVNULL,
            bufsize=0, start_new_session=True)
        self.last_id, self.unread, self.session = 0, b"", {}
        target = self.send("Target.createTarget", url="about:blank")
        self.session = self.send("Target.attachToTarget", **target, flatten=True)
        return self

    def __exit__(self, *_):
        os.killpg(self.browser.pid, signal.SIGKILL)
        self.browser.wait()
        self.server.shutdown()
        shutil.rmtree(self.profile, ignore_errors=True)

    def send(self, method, **params):
        self.last_id += 1
        command = {"id": self.last_id, "method": method, "params": params, **self.session}
        self.browser.stdin.write(json.dumps(command).encode() + b"\0")
        while True:
            while b"\0" not in self.unread:
                if not select.select([self.browser.stdout], [], [], 60)[0]:
                    raise TimeoutError("the page has been frozen for a minute")
                received = self.browser.stdout.read(1 << 20)
                assert received, "Chromium has stopped"
                self.unread += received
            message, self.unread = self.unread.split(b"\0", 1)
            reply = json.loads(message)
            if reply.get("id") == self.last_id:
                assert "error" not in reply, reply
                return reply["result"]

    def run(self, script):
        reply = self.send("Runtime.evaluate", expression=script, returnByValue=True)
        assert "exceptionDetails" not in reply, reply
        return reply["result"].get("value")

    def wait_for(self, selector):
        eventually(lambda: self.run(f"!!document.querySelector({json.dumps(selector)})"), selector)

    def visit(self, path, selector):
        """Loads a screen, and waits until it shows a match for the selector."""
        self.send("Page.navigate", url=f"http://127.0.0.1:{self.server.server_port}{path}")
        self.wait_for(selector)

    def texts(self, selector):
        return self.run(
            f"[...document.querySelectorAll({json.dumps(selector)})].map(it => it.textContent)")

    def press(self, selector):
        """Works a button by the keyboard, which needn't wait for a menu or a dialog to stop moving."""
        self.wait_for(selector)
        self.run(f"document.querySelector({json.dumps(selector)}).focus()")
        for kind in ["keyDown", "keyUp"]:
            self.send("Input.dispatchKeyEvent", type=kind, key="Enter", text="\r")

    def busy_seconds(self):
        """The processor time that the page has used, which other programs hardly disturb."""
        self.send("Performance.enable")
        metrics = self.send("Performance.getMetrics")["metrics"]
        return next(it["value"] for it in metrics if it["name"] == "ThreadTime")

    def backup(self):
        """The register, as "Download a backup" gives it."""
        self.send("Page.setDownloadBehavior", behavior="allow", downloadPath=self.profile)
        self.visit("/", ".stats")
        self.press("[aria-label=Backup]")
        self.press("[role=menuitem]:nth-child(1)")
        saved = eventually(lambda: glob.glob(f"{self.profile}/retrofit-register-*.json"), "a backup")
        with open(saved[0]) as file:
            return json.load(file)

    def restore(self, register):
        """Replaces the register, as a person would from a backup."""
        backup = os.path.join(self.profile, "backup.json")
        with open(backup, "w") as file:
            json.dump(register, file)

        self.visit("/", ".stats")
        self.press("[aria-label=Backup]")
        self.press("[role=menuitem]:nth-child(2)")
        self.wait_for("input[type=file]")
        field = self.send("Runtime.evaluate", expression="document.querySelector('input[type=file]')")
        self.send("DOM.setFileInputFiles", files=[backup], objectId=field["result"]["objectId"])
        self.press("[role=alertdialog] button.danger")
        self.wait_for("[aria-label=Undo]:enabled")

    @contextlib.contextmanager
    def laid_out_for_a4(self):
        """Gives the page its print styles, in a window the size of what a sheet has room for."""
        self.send("Emulation.setEmulatedMedia", media="print")
        self.send("Emulation.setScrollbarsHidden", hidden=True)
        self.send("Emulation.setDeviceMetricsOverride",
                  width=718, height=1046, deviceScaleFactor=1, mobile=False)
        yield
        self.send("Emulation.setEmulatedMedia", media="")
        self.send("Emulation.clearDeviceMetricsOverride")

    def print_to_a4(self):
        return base64.b64decode(self.send("Page.printToPDF", paperWidth=8.27, paperHeight=11.69)["data"])

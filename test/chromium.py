"""Opens the built server's screens in Chromium, for the scripts that need to see what it draws."""
import json
import os
import shutil
import subprocess
import tempfile

from built_server import wait_for


class Browser:
    """One tab, which is driven through Chromium's debugging pipes."""

    def __enter__(self):
        program = os.environ.get("CHROME_PATH") or shutil.which("chromium") or shutil.which("chromium-browser")
        self.profile = tempfile.TemporaryDirectory(ignore_cleanup_errors=True)

        # It reads commands from descriptor 3 and replies on 4. It only opens this project's own page.
        self.process = subprocess.Popen(
            ["sh", "-c", 'exec "$@" 3<&0 4>&1 >/dev/null 2>&1', "sh", program, "--headless", "--no-sandbox",
             "--remote-debugging-pipe", "--window-size=1280,900", f"--user-data-dir={self.profile.name}"],
            stdin=subprocess.PIPE, stdout=subprocess.PIPE)
        self.unread, self.count, self.session = b"", 0, {}
        tab = self.command("Target.createTarget", url="about:blank")
        self.session = self.command("Target.attachToTarget", flatten=True, **tab)
        return self

    def __exit__(self, *_):
        self.process.terminate()
        self.process.wait()
        self.profile.cleanup()

    def command(self, method, **params):
        self.count += 1
        message = {"id": self.count, "method": method, "params": params} | self.session
        self.process.stdin.write(json.dumps(message).encode() + b"\0")
        self.process.stdin.flush()
        while True:
            while b"\0" not in self.unread:
                more = self.process.stdout.read1()
                assert more, "Chromium has stopped"
                self.unread += more
            text, self.unread = self.unread.split(b"\0", 1)
            reply = json.loads(text)
            if reply.get("id") == self.count:
                assert "result" in reply, reply
                return reply["result"]

    def evaluate(self, script):
        reply = self.command("Runtime.evaluate", expression=script, returnByValue=True)
        assert "exceptionDetails" not in reply, reply
        return reply["result"].get("value")

    def visit(self, client, path, selector):
        """Opens a screen as that client's user, and waits until it shows a match for the selector."""
        address = f"http://127.0.0.1:{os.environ['PORT']}"
        name, value = client.cookie.split("=", 1)
        self.command("Network.setCookie", name=name, value=value, url=address)
        self.command("Page.navigate", url=address + path)
        self.wait_to_show(selector)

    def wait_to_show(self, selector):
        script = f"document.querySelector({json.dumps(selector)})?.checkVisibility({{visibilityProperty: true}})"
        wait_for(selector, lambda: self.evaluate(script))

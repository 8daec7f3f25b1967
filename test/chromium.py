"""One tab of a real Chromium, for what a scene can't measure, such as where a word is drawn."""
import contextlib
import fcntl
import json
import os
import shutil
import subprocess
import time

NAMES = [os.environ.get("CHROME"), os.environ.get("CHROME_PATH"), "chromium", "chromium-browser", "google-chrome"]


class Tab:
    def __init__(self, commands, replies):
        self.commands, self.replies, self.unread, self.count, self.session = commands, replies, b"", 0, {}
        target = self.send("Target.createTarget", url="about:blank")["targetId"]
        self.session = self.send("Target.attachToTarget", targetId=target, flatten=True)

    def send(self, method, **params):
        self.count += 1
        command = {"id": self.count, "method": method, "params": params} | self.session
        os.write(self.commands, json.dumps(command).encode() + b"\0")
        while True:
            while b"\0" not in self.unread:
                more = os.read(self.replies, 1 << 16)
                assert more, "Chromium has stopped"
                self.unread += more
            message, self.unread = self.unread.split(b"\0", 1)
            if (reply := json.loads(message)).get("id") == self.count:
                assert "error" not in reply, reply
                return reply["result"]

    def run(self, code):
        reply = self.send("Runtime.evaluate", expression=code, returnByValue=True)
        assert "exceptionDetails" not in reply, reply
        return reply["result"].get("value")

    def wait_until(self, code, doing=lambda: None):
        deadline = time.monotonic() + 60
        while not self.run(f"Boolean({code})"):
            assert time.monotonic() < deadline, (code, self.run("document.body.innerText"))
            doing()
            time.sleep(0.2)

    def wait_for_text(self, text, doing=lambda: None):
        self.wait_until(f"document.body?.innerText.includes({json.dumps(text)})", doing)

    def visit(self, path):
        self.run("window.isLeaving = true")
        self.send("Page.navigate", url=os.environ["URL"].rstrip("/") + path)
        self.wait_until("!window.isLeaving && document.readyState == 'complete'")

    def click(self, selector):
        self.run(f"document.querySelector({json.dumps(selector)})?.click()")

    def type(self, selector, text):
        self.run(f"{{ const field = document.querySelector({json.dumps(selector)}); field.focus(); field.select() }}")
        self.send("Input.insertText", text=text)


@contextlib.contextmanager
def open_tab(cookies):
    program = next(shutil.which(name) for name in NAMES if name and shutil.which(name))
    flags = ["--headless", "--remote-debugging-pipe", "--user-data-dir=profile", "--window-size=1600,1200"]
    if os.environ.get("STET_NO_BROWSER_SANDBOX"):
        flags.append("--no-sandbox")
    (its_commands, commands), (replies, its_replies) = os.pipe(), os.pipe()

    def give_pipes():  # Chromium reads from descriptor 3, and writes to 4.
        for number, pipe in enumerate([fcntl.fcntl(it, fcntl.F_DUPFD, 5) for it in (its_commands, its_replies)], 3):
            os.dup2(pipe, number)

    browser = subprocess.Popen([program, *flags], preexec_fn=give_pipes, close_fds=False, stderr=subprocess.DEVNULL)
    os.close(its_commands), os.close(its_replies)
    try:
        tab = Tab(commands, replies)
        for name, value in (cookie.split("=", 1) for cookie in cookies.split("; ")):
            tab.send("Network.setCookie", name=name, value=value, url=os.environ["URL"], secure=name.startswith("__"))
        yield tab
    finally:
        browser.terminate()
        browser.wait()

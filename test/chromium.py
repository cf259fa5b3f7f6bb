"""Drives Chromium for a script. A scene's tab can measure an element, but not a word inside one."""
import contextlib, json, os, shutil, subprocess, sys, tempfile, time


class Tab:
    def __init__(self, process, cookie):
        self.process, self.sent, self.unread, self.session = process, 0, b"", {}
        target = self.send("Target.createTarget", url="about:blank")
        self.session = self.send("Target.attachToTarget", flatten=True, **target)
        name, value = cookie.split("=", 1)
        self.send("Network.setCookie", name=name, value=value, url=os.environ["URL"])

    def send(self, method, **params):
        self.sent += 1
        request = {"id": self.sent, "method": method, "params": params} | self.session
        self.process.stdin.write(json.dumps(request).encode() + b"\0")
        self.process.stdin.flush()
        while True:
            while b"\0" not in self.unread:
                self.unread += self.process.stdout.read1() or sys.exit("Chromium has gone")
            message, self.unread = self.unread.split(b"\0", 1)
            if (reply := json.loads(message)).get("id") == self.sent:
                assert "result" in reply, reply
                return reply["result"]

    def run(self, function, *arguments):
        code = f"({function})(...{json.dumps(arguments)})"
        reply = self.send("Runtime.evaluate", expression=code, returnByValue=True)
        assert "exceptionDetails" not in reply, reply
        return reply["result"].get("value")

    def wait_until(self, condition, *arguments):
        for _ in range(1500):
            if self.run(condition, *arguments):
                return
            time.sleep(0.02)
        sys.exit(f"this never came true: {condition}")

    def visit(self, address):
        self.send("Page.navigate", url=os.environ["URL"] + address)
        self.wait_until("() => document.readyState == 'complete' && document.querySelector('h1')?.checkVisibility()")


@contextlib.contextmanager
def browsing(client):
    """Gives a tab that's signed in as the client is."""
    program = shutil.which(os.environ.get("CHROME_PATH", "chromium"))
    if not program:
        with open(os.environ["SKIP_FILE"], "w") as reason:
            reason.write("There's no Chromium on PATH or at CHROME_PATH.")
        sys.exit(0)

    with tempfile.TemporaryDirectory(ignore_cleanup_errors=True) as profile:
        # It opens only our own page. It takes requests on descriptor 3, and replies on 4.
        flags = ["--headless", "--no-sandbox", "--remote-debugging-pipe", "--window-size=1280,900"]
        command = ["sh", "-c", 'exec "$@" 3<&0 4>&1 >/dev/null 2>&1', "sh", program, *flags]
        pipes = {"stdin": subprocess.PIPE, "stdout": subprocess.PIPE}
        process = subprocess.Popen([*command, f"--user-data-dir={profile}"], **pipes)
        try:
            yield Tab(process, client.headers["cookie"])
        finally:
            process.terminate()
            process.wait()

"""Starts the built server for a script, and calls it as the referee."""
import contextlib, http.client, json, os, subprocess, sys, time

EMAIL, PASSWORD = "referee@example.com", "a-long-password"


class Client:
    def __init__(self, port):
        self.connection = http.client.HTTPConnection("127.0.0.1", port, timeout=60)
        self.headers = {"content-type": "application/json", "origin": f"http://127.0.0.1:{port}"}
        self.call("account/sign_in", email=EMAIL, password=PASSWORD)

    def call(self, name, /, **arguments):
        return self.post(name, arguments, 200)

    def refusal(self, name, /, **arguments):
        return self.post(name, arguments, 400)["message"]

    def post(self, name, arguments, status):
        self.connection.request("POST", f"/_calls/{name}", json.dumps(arguments), self.headers)
        reply = self.connection.getresponse()
        body = reply.read()
        assert reply.status == status, (name, reply.status, body)
        if cookie := reply.getheader("set-cookie"):
            self.headers["cookie"] = cookie.split(";")[0]
        return json.loads(body)


@contextlib.contextmanager
def serving(folder):
    settings = {"DATA": folder, "ADMIN_EMAIL": EMAIL, "ADMIN_PASSWORD": PASSWORD}
    server = subprocess.Popen([os.environ["PROGRAM"]], env=os.environ | settings, stderr=subprocess.DEVNULL)
    try:
        yield connect(int(os.environ["PORT"]))
    finally:
        server.kill()
        server.wait()


def connect(port):
    for _ in range(300):
        with contextlib.suppress(ConnectionRefusedError):
            return Client(port)
        time.sleep(0.1)
    sys.exit("the server didn't start")

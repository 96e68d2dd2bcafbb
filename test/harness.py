"""What the scripts here share: running the built server, calling it, and opening old data.
It has no #! line, so `stet test --scripts` doesn't run it as a script."""
import contextlib, http.client, json, os, pathlib, subprocess, time, zipfile

ADMIN = {"name": "ada", "password": "a long password"}
OLD_DATA = pathlib.Path(__file__).parent / "old_data"

# The most seconds that a call of each route has taken.
slowest = {}


@contextlib.contextmanager
def running(admin=None):
    """Runs the server on data/ until the block ends, and then kills it. Its log is server.log."""
    settings = {"ADMIN_NAME": admin["name"], "ADMIN_PASSWORD": admin["password"]} if admin else {}
    with open("server.log", "a") as log:
        server = subprocess.Popen([os.environ["PROGRAM"]], env=os.environ | settings, stdout=subprocess.PIPE, stderr=log)
    try:
        assert server.stdout.readline(), "the server didn't start:\n" + pathlib.Path("server.log").read_text()
        yield server
    finally:
        server.kill()
        server.wait()


class Client:
    def __init__(self, token=None):
        self.headers = {"content-type": "application/json"} | ({"authorization": f"Bearer {token}"} if token else {})

    def call(self, method, path, body=None, status=200):
        """Returns the reply's JSON, if it has any. The reply has to have that status."""
        began = time.monotonic()
        with contextlib.closing(http.client.HTTPConnection("127.0.0.1", int(os.environ["PORT"]), timeout=60)) as connection:
            connection.request(method, path, body and json.dumps(body), self.headers)
            response = connection.getresponse()
            text = response.read()
        route = method + " " + "/".join(":id" if len(part) > 20 else part for part in path.split("?")[0].split("/"))
        slowest[route] = max(slowest.get(route, 0), time.monotonic() - began)
        assert response.status == status, (method, path, response.status, text[:300])
        return json.loads(text) if status != 204 else None


def log_in(name, password):
    return Client(Client().call("POST", "/login", {"name": name, "password": password})["token"])


def unpack_old_data(name):
    """Puts the store that an earlier build wrote in data/, and returns its reply to each read, by path."""
    zipfile.ZipFile(OLD_DATA / f"{name}.zip").extractall("data")
    return json.loads((OLD_DATA / f"{name}.json").read_text())


def expect_replies(client, replies):
    for path, reply in replies.items():
        assert client.call("GET", path) == reply, path


def print_slowest(routes):
    for route in routes:
        print(f"{slowest[route] * 1000:6.0f} ms  {route}")

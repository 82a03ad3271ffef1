"""What the scripts need to start the built server and call it."""
import contextlib, http.client, json, os, pathlib, subprocess, tarfile, time

PASSWORD = "a-password"


class Client:
    def __init__(self, number=0):
        self.number = number
        self.headers = {"content-type": "application/json"}

    def call(self, export, status=200, **arguments):
        port = int(os.environ["PORT"])
        connection = http.client.HTTPConnection("127.0.0.1", port, timeout=30)
        connection.request("POST", f"/_calls/{export}", json.dumps(arguments), self.headers)
        reply = connection.getresponse()
        body = reply.read()
        connection.close()
        assert reply.status == status, (export, reply.status, body)
        if cookies := reply.headers.get_all("set-cookie"):
            self.headers["cookie"] = "; ".join(cookie.split(";")[0] for cookie in cookies)
        return json.loads(body)


def signed_in(name):
    client = Client()
    client.call("account/sign_in", email=f"{name}@example.com", password=PASSWORD)
    return client


def numbered(player, week):
    """The home teams on a player's sheet, from number one up."""
    own = player.call("sheets/mine", week_id=week)
    homes = {game["id"]: game["matchup"]["home"] for game in own["games"]}
    return " ".join(homes[line["game_id"]] for line in own["lines"])


def restore_data(release):
    """Unpacks what an earlier release saved, for the server to start on."""
    with tarfile.open(pathlib.Path(__file__).with_name(f"{release}.tar.gz")) as saved:
        saved.extractall("data")


def wait_until_ready():
    for _ in range(600):
        with open("server.log") as log:
            if "listening on" in log.read():
                return
        time.sleep(0.05)
    raise TimeoutError("the server didn't start")


@contextlib.contextmanager
def running(admin="admin"):
    settings = dict(os.environ, SMTP="log", ADMIN_EMAIL=f"{admin}@example.com", ADMIN_PASSWORD=PASSWORD)
    with open("server.log", "w") as output:
        server = subprocess.Popen([os.environ["PROGRAM"]], env=settings, stdout=output, stderr=output)
        try:
            wait_until_ready()
            yield
        finally:
            server.terminate()
            server.wait()

# Runs the built server for the scripts in this folder, and talks to it.
import itertools
import os
import select
import socket
import subprocess
import time

TOKEN = "a-token-for-this-test"
PORT = int(os.environ["PORT"])


class Connection:
    def __enter__(self):
        self.socket = socket.create_connection(("127.0.0.1", PORT), timeout=300)
        self.replies = self.socket.makefile("r")
        self.send_all([f"LOGIN {TOKEN}"])
        return self

    def __exit__(self, *_):
        self.replies.close()
        self.socket.close()

    def send(self, *requests):
        self.socket.sendall("".join(f"{request}\n" for request in requests).encode())

    def read_reply(self):
        rows = []
        while (line := self.replies.readline()).startswith("* "):
            rows.append(line[2:-1])
        return rows, line

    def send_all(self, requests):
        for at in range(0, len(requests), 500):
            batch = requests[at : at + 500]
            self.send(*batch)
            for _ in batch:
                _, last = self.read_reply()
                assert last.startswith("OK"), last

    def fill(self, requests, at_a_time=1):
        """Sends endless requests until there's no room for one, and returns how many came before it."""
        for accepted in itertools.count(0, at_a_time):
            self.send(*itertools.islice(requests, at_a_time))
            for at, (_, last) in enumerate([self.read_reply() for _ in range(at_a_time)]):
                if not last.startswith("OK"):
                    assert last.startswith("ERR unsaved "), last
                    return accepted + at

    def reply_to(self, request):
        self.send(request)
        return self.read_reply()

    def ask(self, request, expected="OK"):
        """Returns the rows of the reply, whose last line has to contain `expected`."""
        started = time.monotonic()
        rows, last = self.reply_to(request)
        print(f"{time.monotonic() - started:6.2f}s {request.splitlines()[0][:30]}: {last.strip()}")
        assert expected in last, (expected, last)
        return rows

    def ask_beside_writes(self, request, expected, tries=3):
        """Like `ask`, but another connection has to get its writes done before the reply begins.

        A busy disk may hold the writes up for one try. A request that blocks them does so every time.
        """
        with Connection() as other:
            started = time.monotonic()
            self.send(request)
            waits = []
            while not select.select([self.socket], [], [], 0.01)[0]:
                sent = time.monotonic()
                other.send_all(["CLEAR"])
                waits.append(time.monotonic() - sent)
        rows, last = self.read_reply()
        print(f"{time.monotonic() - started:6.2f}s {request}: {last.strip()}")
        print(f"{max(waits, default=0):6.2f}s the slowest of {len(waits)} writes beside it")
        assert expected in last, (expected, last)
        if len(waits) <= 2:
            assert tries > 1, f"{request} holds up other connections"
            return self.ask_beside_writes(request, expected, tries - 1)
        return rows


class Console(Connection):
    """Starts a server, and is a connection to it."""

    def __init__(self, data, log=None, **settings):
        started = time.monotonic()
        self.data = data
        command = [os.environ["PROGRAM"], "--listen", f"127.0.0.1:{PORT}", "--data", data, "--grace", "1s"]
        settings = {"TOKENS": f"ann:{TOKEN}", "STET_MEMORY": "8G", **settings}
        self.server = subprocess.Popen(command, env=settings, stdout=subprocess.PIPE, stderr=log)
        assert self.server.stdout.readline().startswith(b"listening")
        print(f"{time.monotonic() - started:6.2f}s start on {data}")

    def __exit__(self, *_):
        if self.server.returncode is None:
            self.server.terminate()
            assert self.server.wait() == 0

    def kill(self):
        self.server.kill()
        self.server.wait()

    def disk_used(self):
        return sum(entry.stat().st_size for entry in os.scandir(self.data))

    def processor_time(self):
        with open(f"/proc/{self.server.pid}/stat") as stat:
            user, system = stat.read().split()[13:15]
        return (int(user) + int(system)) / os.sysconf("SC_CLK_TCK")


def publish(project, version, date, paths, size):
    return f"PUBLISH {project} {version} {date}\n" + "".join(f"{size} {path}\n" for path in paths) + "END"


def attach(project, version, paths, size):
    return f"ATTACH {project} {version}\n" + "".join(f"{size} {path}\n" for path in paths) + "END"


def pool(folder, count, length=80):
    """Returns that many paths of that length, which no other folder's pool has."""
    return [f"pool/{folder}/{number}/".ljust(length, "x") for number in range(count)]


def publish_os(version, paths, size=1_000):
    return publish("os", version, "2020-01-01", paths, size)


def os_releases(first=0, files=1_000, length=80, size=1_000, users=1):
    """Gives endless PUBLISH requests for the project os. Each file is in `users` of them."""
    for version in itertools.count(first):
        yield publish_os(version, pool(version // users, files, length), size)


def figure(line, name):
    return int(line.split(f" {name}=")[1].split()[0])

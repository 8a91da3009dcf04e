# Runs the built server for the scripts in this folder, and talks to it.
import itertools
import os
import select
import socket
import subprocess
import time

TOKEN = "a-token-for-this-test"
PORT = int(os.environ["PORT"])


class Connection:
    def __enter__(self):
        self.socket = socket.create_connection(("127.0.0.1", PORT), timeout=300)
        self.replies = self.socket.makefile("r")
        self.send_all([f"LOGIN {TOKEN}"])
        return self

    def __exit__(self, *_):
        self.replies.close()
        self.socket.close()

    def read_reply(self):
        rows = []
        while (line := self.replies.readline()).startswith("* "):
            rows.append(line[2:-1])
        return rows, line

    def send_all(self, requests):
        for at in range(0, len(requests), 500):
            batch = requests[at : at + 500]
            self.socket.sendall("".join(f"{request}\n" for request in batch).encode())
            for _ in batch:
                _, last = self.read_reply()
                assert last.startswith("OK"), last

    def reply_to(self, request):
        self.socket.sendall(f"{request}\n".encode())
        return self.read_reply()

    def ask(self, request, expected="OK"):
        """Returns the rows of the reply, whose last line has to contain `expected`."""
        started = time.monotonic()
        rows, last = self.reply_to(request)
        print(f"{time.monotonic() - started:6.2f}s {request.splitlines()[0][:30]}: {last.strip()}")
        assert expected in last, (expected, last)
        return rows

    def ask_beside_writes(self, request, expected, tries=3):
        """Like `ask`, but another connection has to get its writes done before the reply begins.

        A busy disk may hold the writes up for one try. A request that blocks them does so every time.
        """
        with socket.create_connection(("127.0.0.1", PORT), timeout=300) as other:
            replies = other.makefile("r")

            def wait_for(line):
                sent = time.monotonic()
                other.sendall(f"{line}\n".encode())
                assert replies.readline().startswith("OK")
                return time.monotonic() - sent

            wait_for(f"LOGIN {TOKEN}")
            started = time.monotonic()
            self.socket.sendall(f"{request}\n".encode())
            waits = []
            while not select.select([self.socket], [], [], 0.01)[0]:
                waits.append(wait_for("CLEAR"))
        rows, last = self.read_reply()
        print(f"{time.monotonic() - started:6.2f}s {request}: {last.strip()}")
        print(f"{max(waits, default=0):6.2f}s the slowest of {len(waits)} writes beside it")
        assert expected in last, (expected, last)
        if len(waits) <= 2:
            assert tries > 1, f"{request} holds up other connections"
            return self.ask_beside_writes(request, expected, tries - 1)
        return rows


class Console(Connection):
    """Starts a server, and is a connection to it."""

    def __init__(self, data, log=None, **settings):
        started = time.monotonic()
        self.data = data
        command = [os.environ["PROGRAM"], "--listen", f"127.0.0.1:{PORT}", "--data", data, "--grace", "1s"]
        settings = {"TOKENS": f"ann:{TOKEN}", "STET_MEMORY": "8G", **settings}
        self.server = subprocess.Popen(command, env=settings, stdout=subprocess.PIPE, stderr=log)
        assert self.server.stdout.readline().startswith(b"listening")
        print(f"{time.monotonic() - started:6.2f}s start on {data}")

    def __exit__(self, *_):
        if self.server.returncode is None:
            self.server.terminate()
            assert self.server.wait() == 0

    def kill(self):
        self.server.kill()
        self.server.wait()

    def disk_used(self):
        return sum(entry.stat().st_size for entry in os.scandir(self.data))

    def processor_time(self):
        with open(f"/proc/{self.server.pid}/stat") as stat:
            user, system = stat.read().split()[13:15]
        return (int(user) + int(system)) / os.sysconf("SC_CLK_TCK")


def publish(project, version, date, paths, size):
    return f"PUBLISH {project} {version} {date}\n" + "".join(f"{size} {path}\n" for path in paths) + "END"


def attach(project, version, paths, size):
    return f"ATTACH {project} {version}\n" + "".join(f"{size} {path}\n" for path in paths) + "END"


def pool(version, count, length=80):
    return [f"pool/{version}/{number}/".ljust(length, "x") for number in range(count)]


def publish_os(version, paths):
    return publish("os", version, "2020-01-01", paths, 1_000)


def os_releases(first):
    return (publish_os(version, pool(version, 1_000)) for version in itertools.count(first))


def figure(line, name):
    return int(line.split(f" {name}=")[1].split()[0])


def fill(console, requests):
    """Sends the requests until there's no room for one, and returns how many were accepted."""
    for accepted, request in enumerate(requests):
        _, last = console.reply_to(request)
        if not last.startswith("OK"):
            assert last.startswith("ERR unsaved "), last
            return accepted

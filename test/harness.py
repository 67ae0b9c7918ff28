"""What the scripts here share. They drive the built server over real sockets, for what only that
shows. Tests of behavior and races go in src."""
import contextlib
import os
import resource
import socket
import subprocess
import time
import timeit

PORT = int(os.environ["PORT"])


@contextlib.contextmanager
def server(*flags, memory=None, files=None):
    def limit_files():
        if files:
            resource.setrlimit(resource.RLIMIT_NOFILE, (files, files))

    command = [os.environ["PROGRAM"], "--listen", f"127.0.0.1:{PORT}", *flags]
    limit = {"STET_MEMORY": memory} if memory else {}
    process = subprocess.Popen(
        command, stdout=subprocess.PIPE, env=os.environ | limit, preexec_fn=limit_files
    )
    try:
        assert process.stdout.readline().startswith(b"listening"), "the server didn't start"
        yield
        process.terminate()
        assert process.wait(10) == 0, "the server didn't stop cleanly"
    finally:
        process.kill()


class Client:
    def __init__(self):
        self.stream = socket.create_connection(("127.0.0.1", PORT), timeout=30).makefile("rw")

    def send(self, line):
        self.stream.write(line + "\n")
        self.stream.flush()

    def receive(self):
        return self.stream.readline().rstrip("\n")

    def ask(self, line):
        self.send(line)
        return self.receive()

    def do(self, *lines):
        """Runs commands that have to succeed, and returns the fields of the last reply."""
        for line in lines:
            reply = self.ask(line)
            assert reply.startswith("OK"), (line, reply)
        return fields(reply)

    def do_at_once(self, lines):
        """Like `do`, but sends all of the commands before it reads a reply."""
        self.send("\n".join(lines))
        for line in lines:
            reply = self.receive()
            assert reply.startswith("OK"), (line, reply)

    def list(self, line):
        count = int(self.ask(line).removeprefix("OK "))
        return [self.receive() for _ in range(count)]


def fields(line):
    return dict(word.split("=", 1) for word in line.split() if "=" in word)


def check_pieces_meet(lines):
    take = fields(lines[0])
    position = take["from"], take["in"]
    for piece in (fields(line) for line in lines[1:] if not line.startswith("marked")):
        assert (piece["from"], piece["in"]) == position, piece
        position = piece["to"], piece["out"]
    assert position == (take["to"], take["out"])


def check_answers_quickly(client):
    """It goes by the best of many tries, so that a busy machine doesn't matter."""
    best = min(timeit.repeat(lambda: client.do("STATUS"), number=1, repeat=20))
    assert best < 0.005, f"STATUS takes {best * 1000:.1f} ms"


def run(*checks):
    for check in checks:
        started = time.monotonic()
        check()
        print(f"{check.__name__}: {time.monotonic() - started:.1f} s")

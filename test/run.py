#!/usr/bin/env python3
"""Drives the built server over real sockets. Tests of behavior and races go in src/main.tests."""
import contextlib
import os
import socket
import subprocess

PORT = int(os.environ["PORT"])


@contextlib.contextmanager
def server(*flags):
    command = [os.environ["PROGRAM"], "--listen", f"127.0.0.1:{PORT}", *flags]
    process = subprocess.Popen(command, stdout=subprocess.PIPE)
    try:
        assert process.stdout.readline().startswith(b"listening"), "the server didn't start"
        yield
        process.terminate()
        assert process.wait(10) == 0, "the server didn't stop cleanly"
    finally:
        process.kill()


class Client:
    def __init__(self):
        self.stream = socket.create_connection(("127.0.0.1", PORT), timeout=30).makefile("rw")

    def send(self, line):
        self.stream.write(line + "\n")
        self.stream.flush()

    def receive(self):
        return self.stream.readline().rstrip("\n")

    def ask(self, line):
        self.send(line)
        return self.receive()

    def do(self, *lines):
        """Runs commands that have to succeed, and returns the fields of the last reply."""
        for line in lines:
            reply = self.ask(line)
            assert reply.startswith("OK"), (line, reply)
        return fields(reply)


def fields(line):
    return dict(word.split("=", 1) for word in line.split() if "=" in word)


def many_clients_share_one_recorder():
    with server():
        clients = [Client() for _ in range(100)]
        clients[0].do("ARM 1,2")
        assert all(client.do("STATUS")["tracks"] == "1,2" for client in clients)


many_clients_share_one_recorder()

#!/usr/bin/env python3
"""Drives the built server over real sockets. Tests of behavior and races go in src/main.tests."""
import contextlib
import os
import resource
import socket
import subprocess
import time
import timeit

PORT = int(os.environ["PORT"])


@contextlib.contextmanager
def server(*flags, memory=None, files=None):
    def limit_files():
        if files:
            resource.setrlimit(resource.RLIMIT_NOFILE, (files, files))

    command = [os.environ["PROGRAM"], "--listen", f"127.0.0.1:{PORT}", *flags]
    limit = {"STET_MEMORY": memory} if memory else {}
    process = subprocess.Popen(
        command, stdout=subprocess.PIPE, env=os.environ | limit, preexec_fn=limit_files
    )
    try:
        assert process.stdout.readline().startswith(b"listening"), "the server didn't start"
        yield
        process.terminate()
        assert process.wait(10) == 0, "the server didn't stop cleanly"
    finally:
        process.kill()


class Client:
    def __init__(self):
        self.stream = socket.create_connection(("127.0.0.1", PORT), timeout=30).makefile("rw")

    def send(self, line):
        self.stream.write(line + "\n")
        self.stream.flush()

    def receive(self):
        return self.stream.readline().rstrip("\n")

    def ask(self, line):
        self.send(line)
        return self.receive()

    def do(self, *lines):
        """Runs commands that have to succeed, and returns the fields of the last reply."""
        for line in lines:
            reply = self.ask(line)
            assert reply.startswith("OK"), (line, reply)
        return fields(reply)

    def do_at_once(self, lines):
        """Like `do`, but sends all of the commands before it reads a reply."""
        self.send("\n".join(lines))
        for line in lines:
            reply = self.receive()
            assert reply.startswith("OK"), (line, reply)

    def list(self, line):
        count = int(self.ask(line).removeprefix("OK "))
        return [self.receive() for _ in range(count)]


def fields(line):
    return dict(word.split("=", 1) for word in line.split() if "=" in word)


def many_clients_share_one_recorder():
    with server():
        clients = [Client() for _ in range(100)]
        clients[0].do("ARM 1,2")
        assert all(client.do("STATUS")["tracks"] == "1,2" for client in clients)


def a_full_server_keeps_quiet_apps_but_not_stuck_ones():
    with server("--manual-time", files=64):
        stuck = Client()
        stuck.stream.write("STO")
        stuck.stream.flush()

        # More apps connect than there are places, and send nothing. After 5 s, the listener would
        # count them as unused.
        apps = [Client() for _ in range(64)]
        time.sleep(6)
        newcomers = [Client() for _ in range(3)]
        assert newcomers[-1].receive() == "ERR server_full"
        assert stuck.receive() == "ERR server_full"
        assert all(app.ask("STOP") == "ERR not_rolling" for app in apps[:30])


def check_pieces_meet(lines):
    take = fields(lines[0])
    position = take["from"], take["in"]
    for piece in (fields(line) for line in lines[1:] if not line.startswith("marked")):
        assert (piece["from"], piece["in"]) == position, piece
        position = piece["to"], piece["out"]
    assert position == (take["to"], take["out"])


def a_take_fills_a_card_in_real_time():
    with server():
        client = Client()
        client.do("ARM 1", "INSERT A NEW 14400", "INSERT B NEW 1GB", "ROLL")
        time.sleep(0.5)
        client.do("STOP")
        time.sleep(0.2)
        lines = client.list("TAKE 1")
        assert [fields(line)["card"] for line in lines[1:]] == ["1", "2"], lines
        check_pieces_meet(lines)


def the_largest_take_is_listed():
    with server("--manual-time"):
        client = Client()
        client.do("ARM 1,2,3,4,5,6,7,8", "INSERT A NEW 1000TB", "SIM SPEED A 1kB", "ROLL")
        client.do(*["MARK " + "x" * 200] * 999, "SIM WAIT 24h", "SIM WAIT 24h")
        assert client.do("STATUS")["state"] == "idle"

        readers = [Client() for _ in range(10)]
        for reader in readers:
            reader.send("TAKE 1")
        lines = client.list("TAKE 1")
        assert len(lines) == 1 + 50_001 + 999, len(lines)
        check_pieces_meet(lines)
        for reader in readers:
            assert [reader.receive() for _ in range(len(lines) + 1)][1:] == lines


def the_largest_mirrored_take_survives_losing_a_card():
    with server("--manual-time", memory="128M"):
        client = Client()
        client.do("ARM 1,2,3,4,5,6,7,8", "MIRROR on", "INSERT A NEW 1000TB", "INSERT B NEW 1000TB")
        client.do("SIM SPEED A 1GB", "SIM SPEED B 1kB", "ROLL", *["SIM WAIT 24h"] * 7)
        assert client.do("STATUS")["state"] == "rolling"
        check_answers_quickly(client)

        client.do("STOP", "SIM DESTROY 2")
        lines = client.list("TAKE 1")
        assert len(lines) == 1 + 49_000, len(lines)
        check_pieces_meet(lines)
        assert all(line.startswith("saved ") and line.endswith(" card=1") for line in lines[1:])


def the_longest_prerecord_is_mirrored_for_a_day():
    with server("--manual-time"):
        client = Client()
        client.do("ARM 1,2,3,4,5,6,7,8", "MIRROR on", "INSERT A NEW 1000TB", "INSERT B NEW 1000TB")
        client.do("SIM SPEED B 1152kB", "PRERECORD 30", "SIM WAIT 1m")
        client.do(*["ROLL", "SIM WAIT 10ms", "STOP"] * 99, "ROLL", "SIM WAIT 24h", "STOP")
        assert client.do("SIM WAIT 31s", "STATUS")["state"] == "idle"

        takes = [fields(line) for line in client.list("TAKES")]
        assert len(takes) == 100 and takes[0]["from"] == "1440000", takes[0]
        assert all(int(take["mirrored"]) == int(take["to"]) - int(take["from"]) for take in takes)


def the_longest_wait_passes_with_the_most_takes_stuck():
    with server("--manual-time"):
        client = Client()
        client.do("ARM 1", "INSERT A NEW 1GB", "SIM SPEED A 0")
        client.do(*["ROLL", "SIM WAIT 10ms", "STOP"] * 100, "SIM WAIT 24h")
        assert client.do("STATUS")["buffered"] == "48000"


def the_fullest_buffer_stalls_for_a_day_on_both_cards():
    with server("--manual-time"):
        client = Client()
        client.do("ARM 1,2,3,4,5,6,7,8", "MIRROR on", "INSERT A NEW 1000TB", "INSERT B NEW 1000TB")
        client.do("SIM SPEED A 0", "SIM SPEED B 0", "PRERECORD 30")
        client.do(*["ROLL", "SIM WAIT 300ms", "STOP"] * 99, "SIM WAIT 1m", "ROLL")
        buffered = client.do("STATUS")["buffered"]
        assert client.do("SIM WAIT 24h", "STATUS")["buffered"] == buffered == str(597 * 4800)
        assert sum(int(fields(line)["lost"]) for line in client.list("TAKES")) == 24 * 3600 * 48_000


def the_most_takes_and_cards_are_listed():
    with server("--manual-time"):
        client = Client()
        client.do(*["INSERT A NEW 1GB", "EJECT A"] * 999, "INSERT A 1", "ARM 1")
        assert len(client.list("CARDS")) == 999

        for _ in range(200):
            client.do_at_once(["ROLL", "STOP"] * 1000)
        assert client.ask("ROLL") == "ERR log_full"
        assert len(client.list("TAKES")) == 1000
        assert fields(client.list("TAKES 199000")[-1])["take"] == "200000"


TAKE_FULL_OF_MARKS = ["ROLL", *["MARK " + "x" * 200] * 999, "SIM WAIT 10ms", "STOP"]


def marked_takes_wait_for_a_card_in_little_memory():
    with server("--manual-time", memory="32M"):
        client = Client()
        client.do("ARM 1", "INSERT A NEW 1GB", "SIM SPEED A 0")
        for _ in range(30):
            client.do_at_once(TAKE_FULL_OF_MARKS)
        assert client.do("SIM SPEED A 20MB", "SIM WAIT 1s", "STATUS")["state"] == "idle"
        assert len(client.list("TAKE 30")) == 1 + 1 + 999


def check_answers_quickly(client):
    """It goes by the best of many tries, so that a busy machine doesn't matter."""
    best = min(timeit.repeat(lambda: client.do("STATUS"), number=1, repeat=20))
    assert best < 0.005, f"STATUS takes {best * 1000:.1f} ms"


def commands_stay_quick_as_every_quota_fills():
    with server("--manual-time", memory="128M"):
        client = Client()
        client.do_at_once(["INSERT A NEW 1000TB", "EJECT A"] * 999)
        check_answers_quickly(client)

        # A rolling take has nearly all the pieces that it may.
        client.do("INSERT A 1", "ARM 1", "SIM SPEED A 1kB", "ROLL", "SIM WAIT 24h", "SIM WAIT 10h")
        check_answers_quickly(client)
        client.do("STOP", "SIM SPEED A 20MB", "SIM WAIT 1s", "PRERECORD 0", "SIM SPEED A 0")

        # The most takes wait in the buffer, each with the most marks.
        for _ in range(100):
            client.do_at_once(TAKE_FULL_OF_MARKS)
            check_answers_quickly(client)
        assert client.ask("ROLL") == "ERR too_many_draining"

        # They're written out, and more of them fill the log.
        client.do("SIM SPEED A 20MB", "SIM WAIT 1s")
        replies = [client.ask(line) for line in TAKE_FULL_OF_MARKS * 60]
        assert {reply for reply in replies if not reply.startswith("OK")} == {
            "ERR log_full",
            "ERR not_rolling",
        }
        check_answers_quickly(client)
        check_pieces_meet(client.list("TAKE 1"))


@contextlib.contextmanager
def stalled_readers(line):
    """These clients ask for long listings and never read them, which leaves memory short."""
    with contextlib.ExitStack() as readers:
        for _ in range(100):
            reader = readers.enter_context(socket.socket())
            reader.setsockopt(socket.SOL_SOCKET, socket.SO_RCVBUF, 4096)
            reader.connect(("127.0.0.1", PORT))
            reader.sendall(f"{line}\n".encode() * 3)
        time.sleep(1)
        yield


def stalled_readers_dont_hold_up_a_short_reply():
    with server("--manual-time", memory="128M"):
        client = Client()
        client.do("ARM 1", "INSERT A NEW 1000TB", "SIM SPEED A 1kB", "ROLL")
        client.do("SIM WAIT 24h", "SIM WAIT 24h", "SIM SPEED A 20MB", "ROLL", "SIM WAIT 1s")
        with stalled_readers("TAKE 1"):
            for line, count in [("TAKE 2", 2), ("TAKES", 2), ("CARDS", 1)]:
                assert len(client.list(line)) == count
            assert client.ask("TAKE 3") == "ERR no_such_take"

            # Nor does any other command wait for memory.
            client.do("MARK", "STOP", "ARM 2", "PRERECORD 1", "CLOCK 10:00:00:00 25", "STATUS")
            client.do("INSERT B NEW 1GB", "EJECT B", "INSERT B 2", "ERASE 2", "ROLL")
            client.do("SIM SPEED B 1MB", "SIM FAIL A", "SIM WAIT 1s")
            client.do("STOP", "SIM WAIT 1s", "MIRROR on", "SIM DESTROY 1")


def stop_is_answered_while_the_listing_behind_it_waits():
    with server("--manual-time", memory="128M"):
        client = Client()
        client.do("ARM 1", "INSERT A NEW 1TB", "SIM SPEED A 1kB", "ROLL")
        client.do("SIM WAIT 24h", "SIM WAIT 10h")
        with stalled_readers("TAKE 1"):
            sent = time.monotonic()
            client.send("STOP\nTAKE 1")
            assert client.receive() == "OK take=1"
            assert time.monotonic() - sent < 5, "the reply to STOP waited for the listing"


def no_kind_of_reply_waits_for_slow_commands_behind_it():
    days = 50
    for line, reply in [("STOP", "OK take=1"), ("ROLL", "ERR rolling"), ("TAKES 1", "OK 0")]:
        with server("--manual-time"):
            client, watcher = Client(), Client()
            client.do("ARM 1", "INSERT A NEW 1GB", "SIM SPEED A 0", "ROLL", "SIM WAIT 1s")
            client.send("\n".join([line] + ["SIM WAIT 24h"] * days))
            assert client.receive() == reply
            assert int(watcher.do("STATUS")["sample"]) < days * 24 * 3600 * 48_000, line


def send_and_hang_up(commands):
    with socket.create_connection(("127.0.0.1", PORT)) as hasty:
        hasty.sendall(commands)


def wait_for_stop(client):
    deadline = time.monotonic() + 10
    while client.do("STATUS")["state"] == "rolling":
        assert time.monotonic() < deadline, "the STOP was dropped"


def commands_still_run_if_their_sender_hangs_up_without_reading():
    # As on any connection, nothing runs after a bad line, and nor does a line that hasn't ended.
    longest = b"STOP".ljust(256)
    for ending in [b"HELO\nROLL\n", b" " * 257 + b"\nROLL\n", b"ROLL"]:
        with server("--manual-time"):
            client = Client()
            client.do("ARM 1", "INSERT A NEW 1GB", "ROLL")
            send_and_hang_up(b"MARK\nROLL\n\nTAKE 1\n" * 20 + longest + b"\r\n" + ending)
            wait_for_stop(client)
            time.sleep(0.1)
            assert len(client.list("TAKE 1")) == 1 + 20 and len(client.list("TAKES")) == 1


def a_sender_that_hangs_up_still_marks_and_stops_behind_its_listings():
    with server("--manual-time"):
        client = Client()
        client.do("ARM 1", "INSERT A NEW 1GB", "ROLL")
        send_and_hang_up(b"STATUS\nTAKES\nCARDS\nARM 9\nSIM WAIT 1s\nMARK\tcut\nSTOP\n")
        wait_for_stop(client)

        take, *rest = client.list("TAKE 1")
        assert fields(take)["state"] == "done", take
        assert rest == [
            "saved from=0 to=48000 in=00:00:00:00 out=00:00:01:00 card=1",
            "marked mark=1 sample=48000 timecode=00:00:01:00 note=cut",
        ], rest


for check in [
    many_clients_share_one_recorder,
    a_full_server_keeps_quiet_apps_but_not_stuck_ones,
    a_take_fills_a_card_in_real_time,
    the_largest_take_is_listed,
    the_largest_mirrored_take_survives_losing_a_card,
    the_longest_prerecord_is_mirrored_for_a_day,
    the_longest_wait_passes_with_the_most_takes_stuck,
    the_fullest_buffer_stalls_for_a_day_on_both_cards,
    the_most_takes_and_cards_are_listed,
    stalled_readers_dont_hold_up_a_short_reply,
    stop_is_answered_while_the_listing_behind_it_waits,
    no_kind_of_reply_waits_for_slow_commands_behind_it,
    commands_still_run_if_their_sender_hangs_up_without_reading,
    a_sender_that_hangs_up_still_marks_and_stops_behind_its_listings,
    marked_takes_wait_for_a_card_in_little_memory,
    commands_stay_quick_as_every_quota_fills,
]:
    started = time.monotonic()
    check()
    print(f"{check.__name__}: {time.monotonic() - started:.1f} s")

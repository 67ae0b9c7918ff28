#!/usr/bin/env python3
"""The server stays quick and keeps answering when its memory is limited."""
import contextlib
import socket
import time

from harness import PORT, Client, check_answers_quickly, check_pieces_meet, run, server

TAKE_FULL_OF_MARKS = ["ROLL", *["MARK " + "x" * 200] * 999, "SIM WAIT 10ms", "STOP"]


@contextlib.contextmanager
def stalled_readers(line):
    """These clients ask for long listings and never read them, which leaves memory short."""
    with contextlib.ExitStack() as readers:
        for _ in range(100):
            reader = readers.enter_context(socket.socket())
            reader.setsockopt(socket.SOL_SOCKET, socket.SO_RCVBUF, 4096)
            reader.connect(("127.0.0.1", PORT))
            reader.sendall(f"{line}\n".encode() * 3)
        time.sleep(1)
        yield


def marked_takes_wait_for_a_card_in_little_memory():
    with server("--manual-time", memory="32M"):
        client = Client()
        client.do("ARM 1", "INSERT A NEW 1GB", "SIM SPEED A 0")
        for _ in range(30):
            client.do_at_once(TAKE_FULL_OF_MARKS)
        assert client.do("SIM SPEED A 20MB", "SIM WAIT 1s", "STATUS")["state"] == "idle"
        assert len(client.list("TAKE 30")) == 1 + 1 + 999


def commands_stay_quick_as_every_quota_fills():
    with server("--manual-time", memory="128M"):
        client = Client()
        client.do_at_once(["INSERT A NEW 1000TB", "EJECT A"] * 999)
        check_answers_quickly(client)

        # A rolling take has nearly all the pieces that it may.
        client.do("INSERT A 1", "ARM 1", "SIM SPEED A 1kB", "ROLL", "SIM WAIT 24h", "SIM WAIT 10h")
        check_answers_quickly(client)
        client.do("STOP", "SIM SPEED A 20MB", "SIM WAIT 1s", "PRERECORD 0", "SIM SPEED A 0")

        # The most takes wait in the buffer, each with the most marks.
        for _ in range(100):
            client.do_at_once(TAKE_FULL_OF_MARKS)
            check_answers_quickly(client)
        assert client.ask("ROLL") == "ERR too_many_draining"

        # They're written out, and more of them fill the log.
        client.do("SIM SPEED A 20MB", "SIM WAIT 1s")
        replies = [client.ask(line) for line in TAKE_FULL_OF_MARKS * 60]
        assert {reply for reply in replies if not reply.startswith("OK")} == {
            "ERR log_full",
            "ERR not_rolling",
        }
        check_answers_quickly(client)
        check_pieces_meet(client.list("TAKE 1"))


def stalled_readers_dont_hold_up_a_short_reply():
    with server("--manual-time", memory="128M"):
        client = Client()
        client.do("ARM 1", "INSERT A NEW 1000TB", "SIM SPEED A 1kB", "ROLL")
        client.do("SIM WAIT 24h", "SIM WAIT 24h", "SIM SPEED A 20MB", "ROLL", "SIM WAIT 1s")
        with stalled_readers("TAKE 1"):
            for line, count in [("TAKE 2", 2), ("TAKES", 2), ("CARDS", 1)]:
                assert len(client.list(line)) == count
            assert client.ask("TAKE 3") == "ERR no_such_take"

            # Nor does any other command wait for memory.
            client.do("MARK", "STOP", "ARM 2", "PRERECORD 1", "CLOCK 10:00:00:00 25", "STATUS")
            client.do("INSERT B NEW 1GB", "EJECT B", "INSERT B 2", "ERASE 2", "ROLL")
            client.do("SIM SPEED B 1MB", "SIM FAIL A", "SIM WAIT 1s")
            client.do("STOP", "SIM WAIT 1s", "MIRROR on", "SIM DESTROY 1")


def stop_is_answered_while_the_listing_behind_it_waits():
    with server("--manual-time", memory="128M"):
        client = Client()
        client.do("ARM 1", "INSERT A NEW 1TB", "SIM SPEED A 1kB", "ROLL")
        client.do("SIM WAIT 24h", "SIM WAIT 10h")
        with stalled_readers("TAKE 1"):
            sent = time.monotonic()
            client.send("STOP\nTAKE 1")
            assert client.receive() == "OK take=1"
            assert time.monotonic() - sent < 5, "the reply to STOP waited for the listing"


run(
    marked_takes_wait_for_a_card_in_little_memory,
    commands_stay_quick_as_every_quota_fills,
    stalled_readers_dont_hold_up_a_short_reply,
    stop_is_answered_while_the_listing_behind_it_waits,
)

#!/usr/bin/env python3
"""Clients that share the server, fill it, send many commands at once or hang up."""
import socket
import time

from harness import PORT, Client, check_pieces_meet, fields, run, server


def send_and_hang_up(commands):
    with socket.create_connection(("127.0.0.1", PORT)) as hasty:
        hasty.sendall(commands)


def wait_for_stop(client):
    deadline = time.monotonic() + 10
    while client.do("STATUS")["state"] == "rolling":
        assert time.monotonic() < deadline, "the STOP was dropped"


def many_clients_share_one_recorder():
    with server():
        clients = [Client() for _ in range(100)]
        clients[0].do("ARM 1,2")
        assert all(client.do("STATUS")["tracks"] == "1,2" for client in clients)


def a_take_fills_a_card_in_real_time():
    with server():
        client = Client()
        client.do("ARM 1", "INSERT A NEW 14400", "INSERT B NEW 1GB", "ROLL")
        time.sleep(0.5)
        client.do("STOP")
        time.sleep(0.2)
        lines = client.list("TAKE 1")
        assert [fields(line)["card"] for line in lines[1:]] == ["1", "2"], lines
        check_pieces_meet(lines)


def a_full_server_keeps_quiet_apps_but_not_stuck_ones():
    with server("--manual-time", files=64):
        stuck = Client()
        stuck.stream.write("STO")
        stuck.stream.flush()

        # More apps connect than there are places, and send nothing. After 5 s, the listener would
        # count them as unused.
        apps = [Client() for _ in range(64)]
        time.sleep(6)
        newcomers = [Client() for _ in range(3)]
        assert newcomers[-1].receive() == "ERR server_full"
        assert stuck.receive() == "ERR server_full"
        assert all(app.ask("STOP") == "ERR not_rolling" for app in apps[:30])


def no_kind_of_reply_waits_for_slow_commands_behind_it():
    days = 50
    for line, reply in [("STOP", "OK take=1"), ("ROLL", "ERR rolling"), ("TAKES 1", "OK 0")]:
        with server("--manual-time"):
            client, watcher = Client(), Client()
            client.do("ARM 1", "INSERT A NEW 1GB", "SIM SPEED A 0", "ROLL", "SIM WAIT 1s")
            client.send("\n".join([line] + ["SIM WAIT 24h"] * days))
            assert client.receive() == reply
            assert int(watcher.do("STATUS")["sample"]) < days * 24 * 3600 * 48_000, line


def commands_still_run_if_their_sender_hangs_up_without_reading():
    # As on any connection, nothing runs after a bad line, and nor does a line that hasn't ended.
    longest = b"STOP".ljust(256)
    for ending in [b"HELO\nROLL\n", b" " * 257 + b"\nROLL\n", b"ROLL"]:
        with server("--manual-time"):
            client = Client()
            client.do("ARM 1", "INSERT A NEW 1GB", "ROLL")
            send_and_hang_up(b"MARK\nROLL\n\nTAKE 1\n" * 20 + longest + b"\r\n" + ending)
            wait_for_stop(client)
            time.sleep(0.1)
            assert len(client.list("TAKE 1")) == 1 + 20 and len(client.list("TAKES")) == 1


def a_sender_that_hangs_up_still_marks_and_stops_behind_its_listings():
    with server("--manual-time"):
        client = Client()
        client.do("ARM 1", "INSERT A NEW 1GB", "ROLL")
        send_and_hang_up(b"STATUS\nTAKES\nCARDS\nARM 9\nSIM WAIT 1s\nMARK\tcut\nSTOP\n")
        wait_for_stop(client)

        take, *rest = client.list("TAKE 1")
        assert fields(take)["state"] == "done", take
        assert rest == [
            "saved from=0 to=48000 in=00:00:00:00 out=00:00:01:00 card=1",
            "marked mark=1 sample=48000 timecode=00:00:01:00 note=cut",
        ], rest


run(
    many_clients_share_one_recorder,
    a_take_fills_a_card_in_real_time,
    a_full_server_keeps_quiet_apps_but_not_stuck_ones,
    no_kind_of_reply_waits_for_slow_commands_behind_it,
    commands_still_run_if_their_sender_hangs_up_without_reading,
    a_sender_that_hangs_up_still_marks_and_stops_behind_its_listings,
)

#!/usr/bin/env python3
"""The largest takes, waits and listings that the quotas allow."""
from harness import Client, check_answers_quickly, check_pieces_meet, fields, run, server


def the_largest_take_is_listed():
    with server("--manual-time"):
        client = Client()
        client.do("ARM 1,2,3,4,5,6,7,8", "INSERT A NEW 1000TB", "SIM SPEED A 1kB", "ROLL")
        client.do(*["MARK " + "x" * 200] * 999, "SIM WAIT 24h", "SIM WAIT 24h")
        assert client.do("STATUS")["state"] == "idle"

        readers = [Client() for _ in range(10)]
        for reader in readers:
            reader.send("TAKE 1")
        lines = client.list("TAKE 1")
        assert len(lines) == 1 + 50_001 + 999, len(lines)
        check_pieces_meet(lines)
        for reader in readers:
            assert [reader.receive() for _ in range(len(lines) + 1)][1:] == lines


def the_largest_mirrored_take_survives_losing_a_card():
    with server("--manual-time", memory="128M"):
        client = Client()
        client.do("ARM 1,2,3,4,5,6,7,8", "MIRROR on", "INSERT A NEW 1000TB", "INSERT B NEW 1000TB")
        client.do("SIM SPEED A 1GB", "SIM SPEED B 1kB", "ROLL", *["SIM WAIT 24h"] * 7)
        assert client.do("STATUS")["state"] == "rolling"
        check_answers_quickly(client)

        client.do("STOP", "SIM DESTROY 2")
        lines = client.list("TAKE 1")
        assert len(lines) == 1 + 49_000, len(lines)
        check_pieces_meet(lines)
        assert all(line.startswith("saved ") and line.endswith(" card=1") for line in lines[1:])


def the_longest_prerecord_is_mirrored_for_a_day():
    with server("--manual-time"):
        client = Client()
        client.do("ARM 1,2,3,4,5,6,7,8", "MIRROR on", "INSERT A NEW 1000TB", "INSERT B NEW 1000TB")
        client.do("SIM SPEED B 1152kB", "PRERECORD 30", "SIM WAIT 1m")
        client.do(*["ROLL", "SIM WAIT 10ms", "STOP"] * 99, "ROLL", "SIM WAIT 24h", "STOP")
        assert client.do("SIM WAIT 31s", "STATUS")["state"] == "idle"

        takes = [fields(line) for line in client.list("TAKES")]
        assert len(takes) == 100 and takes[0]["from"] == "1440000", takes[0]
        assert all(int(take["mirrored"]) == int(take["to"]) - int(take["from"]) for take in takes)


def the_longest_wait_passes_with_the_most_takes_stuck():
    with server("--manual-time"):
        client = Client()
        client.do("ARM 1", "INSERT A NEW 1GB", "SIM SPEED A 0")
        client.do(*["ROLL", "SIM WAIT 10ms", "STOP"] * 100, "SIM WAIT 24h")
        assert client.do("STATUS")["buffered"] == "48000"


def the_fullest_buffer_stalls_for_a_day_on_both_cards():
    with server("--manual-time"):
        client = Client()
        client.do("ARM 1,2,3,4,5,6,7,8", "MIRROR on", "INSERT A NEW 1000TB", "INSERT B NEW 1000TB")
        client.do("SIM SPEED A 0", "SIM SPEED B 0", "PRERECORD 30")
        client.do(*["ROLL", "SIM WAIT 300ms", "STOP"] * 99, "SIM WAIT 1m", "ROLL")
        buffered = client.do("STATUS")["buffered"]
        assert client.do("SIM WAIT 24h", "STATUS")["buffered"] == buffered == str(597 * 4800)
        assert sum(int(fields(line)["lost"]) for line in client.list("TAKES")) == 24 * 3600 * 48_000


def the_most_takes_and_cards_are_listed():
    with server("--manual-time"):
        client = Client()
        client.do(*["INSERT A NEW 1GB", "EJECT A"] * 999, "INSERT A 1", "ARM 1")
        assert len(client.list("CARDS")) == 999

        for _ in range(200):
            client.do_at_once(["ROLL", "STOP"] * 1000)
        assert client.ask("ROLL") == "ERR log_full"
        assert len(client.list("TAKES")) == 1000
        assert fields(client.list("TAKES 199000")[-1])["take"] == "200000"


run(
    the_largest_take_is_listed,
    the_largest_mirrored_take_survives_losing_a_card,
    the_longest_prerecord_is_mirrored_for_a_day,
    the_longest_wait_passes_with_the_most_takes_stuck,
    the_fullest_buffer_stalls_for_a_day_on_both_cards,
    the_most_takes_and_cards_are_listed,
)

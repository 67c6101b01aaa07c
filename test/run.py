#!/usr/bin/env python3
"""Runs the built collector on real sockets: a full site, the largest traps, garbage, a crash
and a damaged file.

The test runner sets PROGRAM and PORT, and starts this in an empty folder.
"""
import datetime
import os
import pathlib
import random
import re
import signal
import socket
import subprocess
import time

PROGRAM = os.environ["PROGRAM"]
PORT = int(os.environ["PORT"])
MAX_DATAGRAM = 65_507
MAX_INVERTERS = 10_000

# The machine's own zone has to make no difference, to the collector or to the commands.
os.environ["TZ"] = "JST-9"

udp = socket.socket(socket.AF_INET, socket.SOCK_DGRAM)


def element(tag, content):
    size = len(content)
    length = bytes([size]) if size < 128 else b"\x82" + size.to_bytes(2, "big")
    return bytes([tag]) + length + content


def number(tag, value):
    return element(tag, value.to_bytes(value.bit_length() // 8 + 1, "big"))


def trap(agent, generic, ticks, bindings=b"", specific=0):
    fields = (element(6, b"\x2b\x06") + element(0x40, socket.inet_aton(agent)) + number(2, generic)
              + number(2, specific) + number(0x43, ticks) + element(0x30, bindings))
    return element(0x30, number(2, 0) + element(4, b"public") + element(0xA4, fields))


def send(datagram):
    udp.sendto(datagram, ("127.0.0.1", PORT))


def start():
    server = subprocess.Popen(
        [PROGRAM, "serve", "--listen", f"127.0.0.1:{PORT}", "--data", "data", "--port", str(PORT)],
        stdout=subprocess.PIPE)
    assert server.stdout.readline().startswith(b"ready")
    return server


def ask(*words):
    command = [PROGRAM, *words, "--port", str(PORT)]
    return subprocess.run(command, check=True, stdout=subprocess.PIPE, text=True).stdout.splitlines()


def total(word):
    """Adds up one of the counts in the list of inverters."""
    return sum(int(line.split(f"{word} ")[1].split()[0]) for line in ask("inverters"))


def handled():
    return total("traps") + sum(int(line.split()[0]) for line in ask("discarded"))


def send_all(datagrams, at_once):
    """Sends them in bursts that fit the socket's buffer, and waits for each to be dealt with."""
    expected = handled()
    for at in range(0, len(datagrams), at_once):
        for datagram in datagrams[at:at + at_once]:
            send(datagram)
            expected += 1
        wait_until_handled(expected)


def wait_until_handled(expected):
    deadline = time.monotonic() + 60
    while handled() < expected:
        assert time.monotonic() < deadline, "some datagrams were never dealt with"


def check_restarts():
    # These all arrive at once, so the announcement's copy can't seem late on a slow machine.
    send_all([trap("10.0.0.1", 6, 360_000), trap("10.0.0.1", 0, 5), trap("10.0.0.1", 0, 5),
              trap("10.0.0.1", 6, 359_900),
              trap("10.0.0.2", 6, 360_000), trap("10.0.0.2", 6, 5),
              trap("10.0.0.3", 6, 2**32 - 2), trap("10.0.0.3", 6, 1)], 8)
    assert [line[22:] for line in ask("history", "10.0.0.1")[1:]] == ["restart 1: cold start"]
    assert "restart 1: its timestamp reset" in ask("history", "10.0.0.2")[1]
    assert "rolled over" in ask("history", "10.0.0.3")[1]
    assert total("restarts") == 2


def check_largest_traps():
    # An identifier's one-byte arcs are what takes the most text to show.
    def with_arcs(count):
        return trap("10.0.0.4", 6, 0, element(0x30, element(6, b"\x7f" * count) + b"\x05\x00"))

    count = MAX_DATAGRAM - (len(with_arcs(1000)) - 1000)
    assert len(with_arcs(count)) == MAX_DATAGRAM
    send_all([with_arcs(count)] * 40, 1)
    lines = ask("traps", "10.0.0.4")
    assert len(lines) == 40 and all(line.count(".127") == count - 1 for line in lines)

    def with_tag(size):
        value = b"\x5f" + b"\xff" * (size - 2) + b"\x01\x00"
        return trap("10.0.0.4", 6, 0, element(0x30, element(6, b"\x2b") + value))

    size = MAX_DATAGRAM - (len(with_tag(1000)) - 1000)
    send_all([with_tag(size)], 1)
    assert ask("traps", "10.0.0.4")[-1].endswith("=tag5f" + "ff" * (size - 2) + "01:")


def check_garbage():
    rng = random.Random(1157)
    sample = trap("10.0.0.5", 6, 77, element(0x30, element(6, b"\x2b\x01") + element(4, b"x" * 200)))
    agent = sample.index(socket.inet_aton("10.0.0.5"))
    datagrams = [b"", b"\x30\x80" * 30_000] + [sample[:size] for size in range(len(sample))]
    for _ in range(3_000):
        damaged = bytearray(sample)
        for _ in range(rng.randint(1, 3)):
            damaged[rng.randrange(70)] = rng.choice([0, 0x7F, 0x80, 0x84, 0xFF, rng.randrange(256)])
        damaged[agent:agent + 4] = sample[agent:agent + 4]
        datagrams.append(bytes(damaged))
    send_all(datagrams, 100)
    assert len(ask("inverters")) == 5


def check_full_site():
    before = total("restarts")
    addresses = [f"10.1.{n // 250}.{n % 250}" for n in range(MAX_INVERTERS - 5 + 1)]
    send_all([trap(address, 0, 0) for address in addresses], 200)
    assert len(ask("inverters")) == MAX_INVERTERS
    assert total("restarts") == before + MAX_INVERTERS - 5
    assert "1  there's no room for another inverter" in ask("discarded")

    last = ask("report", "2000-01-01")[-1]
    assert last.startswith(f"total  restarts {total('restarts')}  doubts {total('doubts')}  ")
    assert last.endswith(f" of {MAX_INVERTERS}")


def with_text(agent, text):
    return trap(agent, 6, 0, element(0x30, element(6, b"\x2b\x01") + element(4, text)))


def in_kolkata(line):
    """Converts a line's times from UTC, apart from one that a trap has in quotes."""
    ahead = datetime.timedelta(hours=5, minutes=30)
    return re.sub(r'(?<!")(\d{4}-..-..T..:..:..)Z',
                  lambda utc: (datetime.datetime.fromisoformat(utc[1]) + ahead).isoformat(), line)


def check_zones():
    send_all([with_text("10.0.0.4", b"2027-03-01T10:00:00Z")], 1)
    last = ask("traps", "10.0.0.4")[-1]
    assert last.endswith('="2027-03-01T10:00:00Z"') and last[19] == "Z"
    arrived = datetime.datetime.fromisoformat(last[:19] + "+00:00")
    assert abs(arrived.timestamp() - time.time()) < 600

    for words in ["inverters"], ["history", "10.0.0.5"], ["traps", "10.0.0.4"], ["report", "2000-01-01"]:
        assert ask(*words, "--zone", "Asia/Kolkata") == [in_kolkata(line) for line in ask(*words)]


def damage_a_saved_trap(server):
    """Stops the collector, damages a trap in its files, and returns that trap's datagram."""
    rng = random.Random(162)
    text = rng.randbytes(500).hex().encode()
    send_all([with_text("10.0.0.1", text)], 1)

    # More traps push it out of memory. The file may be compressed, so any piece of it will do.
    def find():
        for path in pathlib.Path("data").rglob("*.table"):
            contents = path.read_bytes()
            for at in range(0, len(text), 20):
                if (found := contents.find(text[at:at + 20])) >= 0:
                    return path, found

    for _ in range(100):
        send_all([with_text("10.0.0.2", rng.randbytes(60_000)) for _ in range(16)], 2)
        if find():
            break
    server.terminate()
    assert server.wait(30) == 0

    path, at = find()
    with path.open("r+b") as file:
        file.seek(at)
        file.write(b"!")
    return with_text("10.0.0.1", text)


def send_together(server, datagrams):
    """Has them all waiting at once, so that they're saved as a batch."""
    expected = handled() + len(datagrams)
    server.send_signal(signal.SIGSTOP)
    for datagram in datagrams:
        send(datagram)
    server.send_signal(signal.SIGCONT)
    wait_until_handled(expected)


def specifics(agent):
    return [int(line.split("(")[1].split(")")[0]) for line in ask("traps", agent)]


def check_damage(server, bad):
    # A copy of the damaged trap has to be compared with it, and so can't be saved.
    before = total("traps")
    send_together(server, [trap("10.1.20.1", 6, 1), bad, trap("10.1.20.2", 6, 1)])
    assert total("traps") == before + 2
    assert ask("discarded") == ["1  saving it failed, as the log explains"]

    # Wherever such traps come in a batch, each of the others is saved once, and in order.
    rng = random.Random(3)
    expected = specifics("10.1.20.3")
    failures = 1
    for size in [1, 2, 5, 20, 140]:
        batch = []
        for _ in range(size):
            if rng.random() < 0.2:
                batch.append(bad)
                failures += 1
            else:
                batch.append(trap("10.1.20.3", 6, 1, specific=len(expected)))
                expected.append(len(expected))
        send_together(server, batch)
    assert specifics("10.1.20.3") == expected
    assert ask("discarded") == [f"{failures}  saving it failed, as the log explains"]


def check_unreadable_report():
    # The collector hasn't read these histories since it started, so it has to go to the files.
    for path in pathlib.Path("data").rglob("*.table"):
        with path.open("r+b") as file:
            file.write(bytes(path.stat().st_size))
    report = subprocess.run([PROGRAM, "report", "2000-01-01", "--port", str(PORT)],
                            capture_output=True, text=True)
    assert (report.returncode, report.stdout) == (1, "")
    assert "the saved data can't be read" in report.stderr
    assert len(ask("inverters")) == MAX_INVERTERS


server = start()
try:
    check_restarts()
    check_largest_traps()
    check_garbage()
    check_full_site()
    check_zones()

    shown = ask("inverters"), ask("history", "10.0.0.5"), ask("traps", "10.0.0.5")
    server.kill()
    server.wait()
    server = start()
    assert shown == (ask("inverters"), ask("history", "10.0.0.5"), ask("traps", "10.0.0.5"))

    bad = damage_a_saved_trap(server)
    server = start()
    check_damage(server, bad)

    server.terminate()
    assert server.wait(30) == 0

    server = start()
    check_unreadable_report()
finally:
    server.kill()

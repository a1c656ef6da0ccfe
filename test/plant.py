#!/usr/bin/env python3
"""Plays the plant's software against the built server, over real sockets."""
import contextlib
import os
import random
import socket
import struct
import subprocess
import time

PROGRAM = os.environ["PROGRAM"]
PORT = int(os.environ["PORT"])
COMMAND = [PROGRAM, "--listen", f"127.0.0.1:{PORT}"]

# The coils that stage these faults.
HEATER, GAS_SUPPLY, OIL_LEVEL = 0, 1, 4


class Client:
    def __init__(self):
        self.stream = socket.create_connection(("127.0.0.1", PORT), timeout=30).makefile("rwb")

    def exchange(self, function, fields):
        self.stream.write(struct.pack(">HHHBB", 1, 0, len(fields) + 2, 1, function) + fields)
        self.stream.flush()
        _, _, length, _ = struct.unpack(">HHHB", self.stream.read(7))
        return self.stream.read(length - 1)

    def call(self, function, fields):
        body = self.exchange(function, fields)
        assert body[0] == function, f"exception {body[1]}"
        return body[1:]

    def read(self, function, first, count):
        reply = self.call(function, struct.pack(">HH", first, count))
        return list(struct.unpack(f">{count}H", reply[1:]))

    def write(self, first, values):
        count = len(values)
        self.call(16, struct.pack(f">HHB{count}H", first, count, 2 * count, *values))

    def set_coil(self, address, is_on):
        self.call(5, struct.pack(">HH", address, 0xFF00 if is_on else 0))

    def wait_for_phase(self, phase):
        deadline = time.monotonic() + 30
        while self.read(4, 0, 1) != [phase]:
            assert time.monotonic() < deadline, f"phase {phase} never came"
            time.sleep(0.02)


@contextlib.contextmanager
def server(*options):
    process = subprocess.Popen([*COMMAND, *options], stdout=subprocess.PIPE)
    try:
        assert process.stdout.readline().startswith(b"listening on")
        yield
        process.terminate()
        assert process.wait(10) == 0
    finally:
        process.kill()


def repair_and_finish(plant, coil, depth):
    """Clears a fault, and checks that the load then meets its order just when it was expected to."""
    plant.set_coil(coil, False)
    left_high, left_low, done_high, done_low = plant.read(4, 2, 4)
    total = ((left_high + done_high) << 16) + left_low + done_low

    plant.wait_for_phase(7)
    assert plant.read(4, 1, 8) == [1, 0, 0, *divmod(total, 1 << 16), 0, 0, depth]


def an_order_survives_a_restart():
    with server("--data", "restart"):
        Client().write(0, [200, 800, 100])
    with server("--data", "restart"):
        clients = [Client() for _ in range(100)]
        assert all(client.read(3, 0, 3) == [200, 800, 100] for client in clients)


def the_slowest_order_is_met_after_losing_heat():
    with server("--data", "slowest", "--speed", "50000"):
        plant = Client()
        plant.write(0, [50, 3000, 10, 1])
        plant.wait_for_phase(2)
        plant.set_coil(HEATER, True)
        assert plant.read(4, 19, 1) == [0]
        time.sleep(1)
        repair_and_finish(plant, HEATER, depth=3000)
        profile = plant.read(4, 100, 120)
        assert profile == sorted(profile, reverse=True) and profile[59] > 400 > profile[60]


def the_slowest_soaked_order_is_met_after_parking():
    with server("--data", "soaked", "--speed", "50000"):
        plant = Client()
        plant.write(0, [50, 3000, 10, 1, 8300, 7200, 36000])
        plant.wait_for_phase(2)
        plant.set_coil(GAS_SUPPLY, True)
        plant.wait_for_phase(11)

    refused = subprocess.run(
        [*COMMAND, "--data", "soaked", "--safe-temperature", "830"], capture_output=True, timeout=30
    )
    assert refused.returncode == 2 and b"quench temperature" in refused.stderr

    with server("--data", "soaked", "--speed", "50000", "--safe-temperature", "829"):
        plant = Client()
        assert plant.read(4, 0, 1) == [11] and plant.read(4, 21, 4) == [8300, 7200, 36000, 7200]
        repair_and_finish(plant, GAS_SUPPLY, depth=3000)


def the_slowest_order_is_met_when_it_comes_as_an_amendment():
    with server("--data", "amended", "--speed", "50000"):
        plant = Client()
        plant.set_coil(OIL_LEVEL, True)
        plant.write(0, [50, 200, 10, 1, 9000, 7200, 36000])
        plant.wait_for_phase(11)
        plant.write(0, [0, 3000, 10, 4, 8300, 7200, 0])
        assert plant.read(4, 0, 1) != [11]

    with server("--data", "amended", "--speed", "50000"):
        plant = Client()
        assert plant.read(4, 13, 3) + plant.read(4, 21, 3) == [50, 3000, 10, 8300, 7200, 36000]
        repair_and_finish(plant, OIL_LEVEL, depth=3000)


def the_slowest_order_waits_past_its_limit_until_it_is_too_deep():
    with server("--data", "spared", "--speed", "100000", "--safe-temperature", "829"):
        plant = Client()
        plant.set_coil(OIL_LEVEL, True)
        plant.write(0, [50, 3000, 10, 1, 8300, 7200, 60])
        plant.wait_for_phase(11)
        assert plant.read(4, 8, 1)[0] > 3010

    with server("--data", "spared"):
        assert Client().read(4, 17, 1) == [8290]


def every_function_is_answered_at_every_size():
    rng = random.Random(1)
    with server("--data", "sizes"):
        plant = Client()
        for function in range(18):
            for size in range(253):
                assert plant.exchange(function, rng.randbytes(size))[0] & 0x7F == function

        # The largest requests are well formed, but they run past the last address.
        for function, count in [(1, 2000), (2, 2000), (3, 125), (4, 125)]:
            assert plant.exchange(function, struct.pack(">HH", 0, count)) == bytes([function | 0x80, 2])
        for function, count in [(15, 1968), (16, 123)]:
            fields = struct.pack(">HHB", 0, count, 246) + bytes(246)
            assert plant.exchange(function, fields) == bytes([function | 0x80, 2])


def unsafe_settings_are_refused():
    for option in [["--safe-temperature", "749"], ["--safe-temperature", "925"], ["--speed", "0"]]:
        assert subprocess.run([*COMMAND, *option], capture_output=True, timeout=30).returncode == 2


an_order_survives_a_restart()
the_slowest_order_is_met_after_losing_heat()
the_slowest_soaked_order_is_met_after_parking()
the_slowest_order_is_met_when_it_comes_as_an_amendment()
the_slowest_order_waits_past_its_limit_until_it_is_too_deep()
every_function_is_answered_at_every_size()
unsafe_settings_are_refused()

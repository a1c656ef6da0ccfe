#!/usr/bin/env python3
"""Plays the plant's software against the built server, over real sockets."""
import contextlib
import os
import socket
import struct
import subprocess

PROGRAM = os.environ["PROGRAM"]
PORT = int(os.environ["PORT"])
COMMAND = [PROGRAM, "--listen", f"127.0.0.1:{PORT}"]


class Client:
    def __init__(self):
        self.stream = socket.create_connection(("127.0.0.1", PORT), timeout=30).makefile("rwb")

    def call(self, function, fields):
        self.stream.write(struct.pack(">HHHBB", 1, 0, len(fields) + 2, 1, function) + fields)
        self.stream.flush()
        _, _, length, _ = struct.unpack(">HHHB", self.stream.read(7))
        body = self.stream.read(length - 1)
        assert body[0] == function, f"exception {body[1]}"
        return body[1:]

    def read(self, function, first, count):
        reply = self.call(function, struct.pack(">HH", first, count))
        return list(struct.unpack(f">{count}H", reply[1:]))

    def write(self, first, values):
        count = len(values)
        self.call(16, struct.pack(f">HHB{count}H", first, count, 2 * count, *values))


@contextlib.contextmanager
def server(*options):
    process = subprocess.Popen([*COMMAND, *options], stdout=subprocess.PIPE)
    try:
        assert process.stdout.readline().startswith(b"listening on")
        yield
        process.terminate()
        assert process.wait(10) == 0
    finally:
        process.kill()


def an_order_survives_a_restart():
    with server("--data", "restart"):
        Client().write(0, [200, 800, 100])
    with server("--data", "restart"):
        clients = [Client() for _ in range(100)]
        assert all(client.read(3, 0, 3) == [200, 800, 100] for client in clients)


an_order_survives_a_restart()

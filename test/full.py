#!/usr/bin/env python3
"""Fills the built server, to check the limit that README.md gives and what a guest's code does then."""
import os
import resource
import socket
import subprocess
import time

PORT = int(os.environ["PORT"])
FULL = "The server is full. Try again later.\n"


class Player:
    def __init__(self, line):
        self.socket = socket.create_connection(("127.0.0.1", PORT), timeout=60)
        self.lines = self.socket.makefile()
        self.send(line)

    def send(self, line):
        self.socket.sendall(f"{line}\n".encode())

    def read_until(self, *starts):
        text = ""
        for line in self.lines:
            text += line
            if line.startswith(starts):
                return text
        raise AssertionError(f"disconnected after: {text[-400:]}")

    def close(self):
        self.lines.close()
        self.socket.close()


def check(descriptors, connections):
    server = subprocess.Popen(
        [os.environ["PROGRAM"], "--listen", f"127.0.0.1:{PORT}"],
        stdout=subprocess.PIPE,
        preexec_fn=lambda: resource.setrlimit(resource.RLIMIT_NOFILE, (descriptors, descriptors)),
    )
    try:
        assert server.stdout.readline().startswith(b"listening")
        ann = Player("join smith ann")
        ann.read_until("Waiting for more guests")
        bob = Player("join smith bob")
        way_back = bob.read_until("To get this seat back").split("type: ")[1].strip()
        ann.send("start")
        ann.read_until("Slots left")

        others = []
        for _ in range(connections - 2):
            others.append(Player("look"))
            others[-1].read_until("Join a party first")

        phone = Player(way_back)
        assert phone.lines.read() == FULL
        phone.close()

        # The server may take a moment to notice that a connection has closed.
        others[0].send("quit")
        assert others[0].lines.read() == ""
        others[0].close()
        for _ in range(100):
            phone = Player(way_back)
            seen = phone.read_until("Slots left", FULL)
            if seen != FULL:
                break
            phone.close()
            time.sleep(0.1)

        assert "  bob (you)  " in seen, seen
        assert bob.lines.read().endswith("Your seat was taken back from another connection. Goodbye.\n")
        ann.send("oops")
        assert ann.lines.readline().startswith("That isn't a command."), "ann was sent something"
    finally:
        server.kill()
        server.wait()


_, most = resource.getrlimit(resource.RLIMIT_NOFILE)
resource.setrlimit(resource.RLIMIT_NOFILE, (most, most))
check(descriptors=1024, connections=704)
if most >= 2048:
    check(descriptors=2048, connections=1472)

#!/usr/bin/env python3
"""A crowd takes and drops one empty seat, all at once. The guests who are playing must not be cut
off by the news of it. The simulated network doesn't schedule the connections in the order that
shows this, so it needs the built server."""
import os
import signal
import socket
import subprocess

PORT = int(os.environ["PORT"])
CROWD = 200


class Player:
    def __init__(self):
        self.socket = socket.create_connection(("127.0.0.1", PORT), timeout=60)
        self.lines = self.socket.makefile()
        self.read_until("Type help")

    def send(self, line):
        self.socket.sendall(f"{line}\n".encode())

    def read_until(self, start):
        text = ""
        for line in self.lines:
            text += line
            if line.startswith(start):
                return text
        raise AssertionError(f"disconnected after: {text[-400:]}")


server = subprocess.Popen([os.environ["PROGRAM"], "--listen", f"127.0.0.1:{PORT}"], stdout=subprocess.PIPE)
try:
    assert server.stdout.readline().startswith(b"listening")
    guests = {name: Player() for name in ["ann", "bob", "cy", "di", "ed"]}
    for name, guest in guests.items():
        guest.send(f"join smith {name}")
        guest.way_back = guest.read_until("To get this seat back").split("type: ")[1].strip()
    guests["ann"].send("start")
    guests["ed"].read_until("Slots left")
    ed = guests.pop("ed")
    ed.send("quit")
    for guest in guests.values():
        guest.read_until("ed has left")

    # The server is paused, as if busy with a deal, so that it finds the whole crowd waiting.
    crowd = [Player() for _ in range(CROWD)]
    server.send_signal(signal.SIGSTOP)
    for player in crowd:
        player.send(ed.way_back)
        player.socket.shutdown(socket.SHUT_WR)
    server.send_signal(signal.SIGCONT)
    for player in crowd:
        player.lines.read()

    # Everyone is still connected, and sees nothing of the other four stories.
    for guest in guests.values():
        guest.send("help")
        guest.read_until("Each guest has")
        guest.send("look")
        board = guest.read_until("Slots left")
        assert board.count("  ?") == 4 * 6, board
finally:
    server.kill()

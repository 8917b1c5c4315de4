#!/usr/bin/env python3
"""A crowd takes and drops one empty seat, all at once. The guests who are playing must not be cut
off by the news of it. The simulated network doesn't schedule the connections in the order that
shows this, so it needs the built server."""
import signal
import socket

from client import Client, new_server

CROWD = 200

with new_server() as server:
    guests, ways_back = {}, {}
    for name in ["ann", "bob", "cy", "di", "ed"]:
        guests[name] = Client(f"join smith {name}")
        ways_back[name] = guests[name].read_way_back()
    guests["ann"].send("start")
    guests["ed"].read_until("Slots left")
    ed = guests.pop("ed")
    ed.send("quit")
    for guest in guests.values():
        guest.read_until("ed has left")

    # The server is paused, as if busy with a deal, so that it finds the whole crowd waiting.
    crowd = []
    for _ in range(CROWD):
        crowd.append(Client())
        crowd[-1].read_until("Type help")
    server.send_signal(signal.SIGSTOP)
    for player in crowd:
        player.send(ways_back["ed"])
        player.socket.shutdown(socket.SHUT_WR)
    server.send_signal(signal.SIGCONT)
    for player in crowd:
        player.lines.read()

    # Everyone is still connected, and sees nothing of the other four stories.
    for guest in guests.values():
        guest.send("help")
        guest.read_until("Each guest has")
        guest.send("look")
        board = guest.read_until("Slots left")
        assert board.count("  ?") == 4 * 6, board

#!/usr/bin/env python3
"""Fills the built server, to check the limit that README.md gives and what a guest's code does then."""
import resource
import time

from client import Client, new_server

FULL = "The server is full. Try again later.\n"


def check(descriptors, connections):
    limit = (descriptors, descriptors)
    with new_server(preexec_fn=lambda: resource.setrlimit(resource.RLIMIT_NOFILE, limit)):
        ann = Client("join smith ann")
        ann.read_until("Waiting for more guests")
        bob = Client("join smith bob")
        way_back = bob.read_way_back()
        ann.send("start")
        ann.read_until("Slots left")

        others = []
        for _ in range(connections - 2):
            others.append(Client("look"))
            others[-1].read_until("Join a party first")

        phone = Client(way_back)
        assert phone.lines.read() == FULL
        phone.close()

        # The server may take a moment to notice that a connection has closed.
        others[0].send("quit")
        assert others[0].lines.read() == ""
        others[0].close()
        for _ in range(100):
            phone = Client(way_back)
            seen = phone.read_until("Slots left", FULL)
            if seen != FULL:
                break
            phone.close()
            time.sleep(0.1)

        assert "  bob (you)  " in seen, seen
        assert bob.lines.read().endswith("Your seat was taken back from another connection. Goodbye.\n")
        ann.send("oops")
        assert ann.lines.readline().startswith("That isn't a command."), "ann was sent something"


_, most = resource.getrlimit(resource.RLIMIT_NOFILE)
resource.setrlimit(resource.RLIMIT_NOFILE, (most, most))
check(descriptors=1024, connections=704)
if most >= 2048:
    check(descriptors=2048, connections=1472)

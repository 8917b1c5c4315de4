"""Starts the built server and talks to it, for the scripts in this folder. It isn't one itself."""
import contextlib
import os
import socket
import subprocess

PROGRAM = os.environ["PROGRAM"]
PORT = int(os.environ["PORT"])
COMMAND = [PROGRAM, "--listen", f"127.0.0.1:{PORT}"]


@contextlib.contextmanager
def new_server(**options):
    """Gives the server's process once it's listening. The options are subprocess.Popen's."""
    with subprocess.Popen(COMMAND, stdout=subprocess.PIPE, **options) as server:
        try:
            assert server.stdout.readline().startswith(b"listening")
            yield server
        finally:
            server.kill()


class Client:
    def __init__(self, first_line=None, line_end="\n"):
        self.socket = socket.create_connection(("127.0.0.1", PORT), timeout=60)
        self.lines = self.socket.makefile()
        self.line_end = line_end
        if first_line:
            self.send(first_line)

    def send(self, line):
        self.socket.sendall(f"{line}{self.line_end}".encode())

    def read_until(self, *starts):
        text = ""
        for line in self.lines:
            text += line
            if line.startswith(starts):
                return text
        raise AssertionError(f"disconnected after: {text[-2000:]}")

    def read_way_back(self):
        """The line that gets a guest who has just joined their seat back."""
        return self.read_until("To get this seat back").split("type: ")[1].strip()

    def close(self):
        self.lines.close()
        self.socket.close()

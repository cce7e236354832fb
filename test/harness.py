"""Starts the built server and talks to it, for the scripts in test/ and slow/."""
import contextlib
import hmac
import os
import socket
import subprocess
import tempfile

DEMO_MAP = os.path.join(os.path.dirname(os.path.abspath(__file__)), "..", "demo", "lisbon")
KEY = "a key that is only for tests"
PORT = int(os.environ["PORT"])
CHAIR = "slope_up=5 slope_down=8 curb_up=20 curb_down=50 width=800 cobbles=flat"
POWER_CHAIR = "slope_up=15 slope_down=15 curb_up=50 curb_down=50 width=900 cobbles=rough"


@contextlib.contextmanager
def started(map_folder, data_folder, *options, port=PORT, stderr=subprocess.PIPE):
    """Gives the server and whether it listens, and kills it afterward."""
    command = [os.environ["PROGRAM"], "--listen", f"127.0.0.1:{port}", "--map", map_folder, "--data", data_folder]
    environment = {**os.environ, "OPERATOR_KEY": KEY}
    with subprocess.Popen([*command, *options], env=environment, stdout=subprocess.PIPE, stderr=stderr) as server:
        try:
            yield server, server.stdout.readline().startswith(b"listening")
        finally:
            server.kill()


@contextlib.contextmanager
def serving(map_folder, data_folder, *options):
    """Expects the server to start, and to stop cleanly afterward."""
    with started(map_folder, data_folder, *options, stderr=None) as (server, is_listening):
        assert is_listening
        yield
        server.terminate()
        assert server.wait(10) == 0


def serving_afresh(map_folder):
    """Makes a first start in a new folder, so that no earlier scenario's marks count."""
    return serving(map_folder, tempfile.mkdtemp(prefix="data-", dir="."), "--first-start")


def connect(source="127.0.0.1"):
    client = socket.socket(type=socket.SOCK_DGRAM)
    client.bind((source, 0))
    client.connect(("127.0.0.1", PORT))
    client.settimeout(20)
    return client


def ask(request, size=2048, source="127.0.0.1"):
    with connect(source) as client:
        client.send(f"t {request}".encode().ljust(size))
        reply = client.recv(65536)
    assert len(reply) <= min(size, 1200), len(reply)
    return reply.decode().removeprefix("t ")


def signed(mark):
    return f"{mark} {hmac.new(KEY.encode(), mark.encode(), 'sha256').hexdigest()}"

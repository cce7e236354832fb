#!/usr/bin/env python3
"""Sends one request and prints the reply. A MARK is signed with the key in OPERATOR_KEY."""
import argparse
import hmac
import os
import secrets
import socket
import sys

parser = argparse.ArgumentParser(description=__doc__)
parser.add_argument("--host", default="127.0.0.1")
parser.add_argument("--port", type=int, default=7070)
parser.add_argument("--size", type=int, default=1200, help="the packet size, in bytes")
parser.add_argument("words", nargs="+", help="the request, without its tag")
options = parser.parse_args()

request = " ".join(options.words)
if request.startswith("MARK "):
    key = os.environb.get(b"OPERATOR_KEY") or sys.exit("OPERATOR_KEY isn't set")
    request += " " + hmac.new(key, request.encode(), "sha256").hexdigest()

tag = secrets.token_hex(8)
family, kind, _, _, address = socket.getaddrinfo(options.host, options.port, type=socket.SOCK_DGRAM)[0]
with socket.socket(family, kind) as server:
    server.connect(address)
    server.settimeout(3)
    for _ in range(3):
        try:
            server.send(f"{tag} {request}".encode().ljust(options.size))
            reply_tag, _, reply = server.recv(1200).decode().partition(" ")
        except OSError:
            continue
        if reply_tag == tag:
            print(reply, end="")
            sys.exit(0)

sys.exit("the server didn't reply")

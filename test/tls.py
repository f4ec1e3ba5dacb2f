#!/usr/bin/env python3
"""The built server speaks TLS when it has a certificate, and then doesn't speak plain text."""
import json, os, shutil, socket, ssl, subprocess, sys
from harness import ADDRESS, encode, hello, server

if not shutil.which("openssl"):
    with open(os.environ["SKIP_FILE"], "w") as reason:
        reason.write("it needs openssl to make a certificate")
    sys.exit(0)

subprocess.run(
    "openssl req -x509 -newkey rsa:2048 -nodes -days 1 -keyout key.pem -out cert.pem"
    " -subj /CN=localhost -addext subjectAltName=DNS:localhost".split(),
    check=True, capture_output=True)

greeting = encode([hello("ann.example")])
with server(["ann.example"], options=["--cert", "cert.pem", "--key", "key.pem"]) as process:
    context = ssl.create_default_context(cafile="cert.pem")
    with context.wrap_socket(socket.create_connection(ADDRESS, 30), server_hostname="localhost") as secure:
        secure.sendall(greeting)
        assert json.loads(secure.makefile().readline()) == {"type": "welcome", "name": "ann.example"}

    with socket.create_connection(ADDRESS, 30) as plain:
        plain.sendall(greeting)
        try:
            assert b"welcome" not in plain.recv(4096)
        except ConnectionResetError:
            pass

    process.terminate()
    assert process.wait(30) == 0

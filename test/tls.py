#!/usr/bin/env python3
"""The built server speaks TLS when it has a certificate, and then doesn't speak plain text."""
import json, os, shutil, socket, ssl, subprocess, sys

if not shutil.which("openssl"):
    with open(os.environ["SKIP_FILE"], "w") as reason:
        reason.write("it needs openssl to make a certificate")
    sys.exit(0)

subprocess.run(
    "openssl req -x509 -newkey rsa:2048 -nodes -days 1 -keyout key.pem -out cert.pem"
    " -subj /CN=localhost -addext subjectAltName=DNS:localhost".split(),
    check=True, capture_output=True)
with open("tokens", "w") as tokens:
    tokens.write("ann.example 1 secret-token-of-ann\n")

address = ("127.0.0.1", int(os.environ["PORT"]))
hello = b'{"type":"hello","token":"secret-token-of-ann"}\n'
server = subprocess.Popen(
    [os.environ["PROGRAM"], "--listen", "%s:%d" % address, "--tokens", "tokens",
     "--cert", "cert.pem", "--key", "key.pem"],
    stdout=subprocess.PIPE)
try:
    assert server.stdout.readline().startswith(b"listening on")

    context = ssl.create_default_context(cafile="cert.pem")
    with context.wrap_socket(socket.create_connection(address, 30), server_hostname="localhost") as secure:
        secure.sendall(hello)
        assert json.loads(secure.makefile().readline()) == {"type": "welcome", "name": "ann.example"}

    with socket.create_connection(address, 30) as plain:
        plain.sendall(hello)
        try:
            assert b"welcome" not in plain.recv(4096)
        except ConnectionResetError:
            pass

    server.terminate()
    assert server.wait(30) == 0
finally:
    server.kill()

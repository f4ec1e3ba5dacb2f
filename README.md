# Federated comment threads

A blog's federation peer, which assembles comment threads from what other sites send it.

    stet build
    tmp/main --listen 127.0.0.1:7700 --tokens tokens.txt

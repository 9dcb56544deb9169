# Repeating Calendar Streams

A TCP server that expands endless repeating events only as far as its callers grant credit. It speaks lines of JSON.

    stet build
    tmp/main --listen 127.0.0.1:7070

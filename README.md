# Remote Field Recorder

A TCP server that stands in for a sound recorder, so that a logging app has something to talk to.

    stet build
    tmp/main --listen 127.0.0.1:9000

# Burn-in verdict collector

A TCP server that collects burn-in results from test nodes.

    stet build
    tmp/main --listen 127.0.0.1:7070 --data data --tests memory,disk,thermal

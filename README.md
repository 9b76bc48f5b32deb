# Sensor reading digest server

A TCP server that summarizes weather stations' integer readings.

    stet build
    tmp/main --listen 127.0.0.1:9000

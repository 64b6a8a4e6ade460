# Academy ratings over time

A TCP server that rates a go academy's students from their handicap games.

    stet build
    TEACHERS=sato:a-long-random-token tmp/main --listen 127.0.0.1:7000 --data data

# Mirror Pruning Console

A TCP console where the maintainers of a software mirror choose releases to remove.

    stet build
    TOKENS=ann:a-long-random-token tmp/main --listen 127.0.0.1:7070 --data data

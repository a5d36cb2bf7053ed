# Knitting Rows in Every Size

A TCP server that takes a knitting pattern row by row, and checks its stitch counts in all sizes at once.

    stet build
    tmp/main --listen 127.0.0.1:7070 --data data

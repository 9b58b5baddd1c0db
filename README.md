# Deep Rack Stacker Crane

A simulated warehouse crane for racks two pallets deep, driven by fixed-length messages over TCP.

    stet build
    tmp/main --listen 127.0.0.1:7000

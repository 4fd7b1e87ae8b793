# Hotel stay quotes
A server that prices hotel stays, and streams the offers over TCP.

    stet build
    tmp/main --listen 127.0.0.1:7000 --hotels hotels.json


3707255555 28345 59 3 5836

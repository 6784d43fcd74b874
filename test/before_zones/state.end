
3946440723 6516 8 2 5080

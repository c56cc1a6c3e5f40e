
244395254 11317 22 2 4746


3100667053 9115 16 2 4479


1236033706 12856 28 2 4460

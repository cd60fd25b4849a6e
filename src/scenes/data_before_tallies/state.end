
1480684377 6457 15 2 2911

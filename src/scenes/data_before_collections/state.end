
2474825702 4157 14 2 2375


1216855265 10394 26 2 4859

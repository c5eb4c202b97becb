
2298592497 8175 17 2 4622


3547156699 54292 266 2 5470

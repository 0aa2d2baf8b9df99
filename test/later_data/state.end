
4054098267 12370 33 2 4858

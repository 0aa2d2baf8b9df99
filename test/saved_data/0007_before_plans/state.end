
2578898635 14397 38 2 4967

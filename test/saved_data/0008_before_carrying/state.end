
696153802 11477 29 2 5407

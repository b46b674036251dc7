
80022769 7035 17 2 3839

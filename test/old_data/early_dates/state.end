
2327808225 5966 20 2 3958

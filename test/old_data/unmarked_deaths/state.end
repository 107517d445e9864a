
3812055348 19803 260 2 3825

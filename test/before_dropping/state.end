
3919234313 3306 9 2 2823

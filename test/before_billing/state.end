
3884359049 2625 7 2 2364

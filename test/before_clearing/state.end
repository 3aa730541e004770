
3931822396 3386 10 2 2824

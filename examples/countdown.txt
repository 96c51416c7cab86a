algorithm Count down
    read n
    while n > 0
        if n is even
            print n
        n = n - 1

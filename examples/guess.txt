algorithm Guess the number
    pick a secret number from 1 to 100
    tries = 0
    repeat
        ask the player for a guess
        tries = tries + 1
        if guess < secret
            print "Too low, try a larger number"
        else if guess > secret
            print "Too high"
    until guess = secret
    switch tries
        case 1
            print "What luck!"
        case 2 to 7
            print "Well played"
            if this is the best score so far
                save it with the player's name
        otherwise
            print "Try halving the range each time"

procedure Bubble sort
    for each pass from 1 to n - 1
        for each position i from 1 to n - pass
            if list[i] > list[i + 1]
                swap list[i] and list[i + 1]
    print the list

# deadends
Finds the screens of an online form from which a person can never finish, and the shortest way there.

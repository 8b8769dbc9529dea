// Finds the states of an online form from which a person can never finish.

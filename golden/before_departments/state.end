
449450591 10534 20 2 4722

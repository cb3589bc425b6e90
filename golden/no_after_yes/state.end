
3600195772 12658 25 2 4722

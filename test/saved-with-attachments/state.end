
2902229713 3933 9 2 3157

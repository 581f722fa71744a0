
1733659408 22530 36 2 4156

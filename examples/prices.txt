# SITE SITE PRICE
1 2 3
3 4 2
2 3 6
1 4 6  # ties with 2-3, and wins by its lower endpoint
4 5 7
2 5 9

8 9 4  # a separate part

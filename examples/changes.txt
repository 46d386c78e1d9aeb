# Site 4 dies and is retired, and then the network is changed to suit
20 crash 4
150 retire 4
400 link 3 5 5
400 price 1 2 4

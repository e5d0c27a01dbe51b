Buying mangoes
start n = 3, cost = 50, cash = 200
cost = 10 + n * 20
cash = cash - cost
n = n + 1
cost = 10 + n * 20

A broken swap
start x = 4, y = 9
x = y
y = x
x = x + y

A real swap
start x = 4, y = 9, spare = 0
spare = x
x = y
y = spare

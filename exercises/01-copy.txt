Copy a value
start a = 3, b = 8
a = b
b = 5
a = a + b

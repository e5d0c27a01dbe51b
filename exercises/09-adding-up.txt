Adding up
start i = 0, total = 0
while i < 3
  i = i + 1
  total = total + i
total = total * 10

Odd and even
start n = 3, score = 0
while n > 0
  if n mod 2 == 0
    score = score + n
  else
    score = score - n
  n = n - 1

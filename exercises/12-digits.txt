Sum of digits
start n = 254, digit = 0, sum = 0
while n != 0
  digit = n mod 10
  sum = sum + digit
  n = n div 10

Countdown
start n = 3, done = 0
while n > 0
  n = n - 1
done = 1

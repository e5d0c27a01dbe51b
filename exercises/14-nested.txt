A loop in a loop
start row = 0, seat = 0, count = 0
while row < 2
  row = row + 1
  seat = 0
  while seat < row
    seat = seat + 1
    count = count + row

Matatu fare
start hour = 7, fare = 50, cash = 120
if hour < 9
  fare = fare + 30
else
  fare = fare - 10
if hour == 22
  fare = 100
cash = cash - fare

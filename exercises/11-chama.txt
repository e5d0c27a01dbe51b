Chama savings
start pot = 100, weeks = 0
while pot <= 400
  pot = pot * 2
  weeks = weeks + 1

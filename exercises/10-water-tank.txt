The water tank
start tank = 40, trips = 0
tank = tank + 20
while tank < 60
  tank = tank + 20
  trips = trips + 1
tank = tank - 5

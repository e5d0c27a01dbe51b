Airtime bonus
start paid = 100, bonus = 5
if paid > 100
  bonus = 20
if paid >= 50
  bonus = bonus + 10
paid = paid + bonus

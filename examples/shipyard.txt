# Three engineers size a propeller shaft. The formulas are toys.
laptops minji junho seoyeon
network loss 30% duplicates 10% crashes 5%

minji: speed = 7.5                                        # m/s
minji: resistance = 9.8 * speed^2                         # kN
junho: diameter = 0.26 * sqrt(resistance)                 # m
seoyeon: shaft_load = resistance * speed / (0.11 * diameter)  # kW
sync

# Two laptops do the same calculations apart, and the results merge.
minji: recalc
junho: recalc
sync
seoyeon: history diameter

# The speed changes, and Seoyeon recalculates only her own figure.
minji: speed = 8
sync
seoyeon: calc shaft_load
seoyeon: status

# Junho is at sea trials, and changes the speed while Minji does too.
offline junho
junho: speed = 7.8
junho: recalc
crash junho
minji: speed = 8.2
restart junho
online junho
sync
minji: status

minji: speed = 7.8
minji: recalc
sync
junho: status

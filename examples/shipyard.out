> laptops minji junho seoyeon
> network loss 30% duplicates 10% crashes 5%
> minji: speed = 7.5
> minji: resistance = 9.8 * speed^2
> junho: diameter = 0.26 * sqrt(resistance)
> seoyeon: shaft_load = resistance * speed / (0.11 * diameter)
> sync
  minji, junho, seoyeon caught up in 19 ticks: 47 messages, 14 lost, 2 duplicated, 1 crash
> minji: recalc
  resistance = 551.25, current
  diameter = 6.10447, current
  shaft_load = 6157.01, current
> junho: recalc
  resistance = 551.25, current
  diameter = 6.10447, current
  shaft_load = 6157.01, current
> sync
  minji, junho, seoyeon caught up in 6 ticks: 16 messages, 5 lost, 1 duplicated, 1 crash
> seoyeon: history diameter
  #e201850b  accepted  by junho         0.26 * sqrt(resistance)
  #4bbbadee  current   by junho, minji  6.10447 from formula #e201850b, resistance #39aea447
> minji: speed = 8
> sync
  minji, junho, seoyeon caught up in 29 ticks: 49 messages, 17 lost, 6 duplicated, 1 crash
> seoyeon: calc shaft_load
  shaft_load = 6567.47, mixed (different versions of speed)
> seoyeon: status
  diameter    6.10447  stale  a change to speed
  resistance   551.25  stale  a change to speed
  shaft_load  6567.47  mixed  different versions of speed
  speed             8  input
  recalculate in this order:
    1. resistance
    2. diameter
    3. shaft_load
> offline junho
> junho: speed = 7.8
> junho: recalc
  resistance = 596.232, current
  diameter = 6.34864, current
  shaft_load = 6659.42, current
> crash junho
> minji: speed = 8.2
> restart junho
> online junho
> sync
  minji, junho, seoyeon caught up in 13 ticks: 43 messages, 16 lost, 5 duplicated, 2 crashes
> minji: status
  diameter    6.34864  stale     a dispute over speed
  resistance  596.232  stale     a dispute over speed
  shaft_load  6659.42  stale     a dispute over speed
  speed             -  disputed
  settle speed: 7.8 (by junho) or 8.2 (by minji)
  can't recalculate yet:
    resistance, because speed is disputed
    diameter, because speed is disputed
    shaft_load, because speed is disputed
> minji: speed = 7.8
  this settles the dispute over speed
> minji: recalc
  resistance = 596.232, current
  diameter = 6.34864, current
  shaft_load = 6659.42, current
> sync
  minji, junho, seoyeon caught up in 16 ticks: 29 messages, 11 lost, 1 duplicated, 3 crashes
> junho: status
  diameter    6.34864  current
  resistance  596.232  current
  shaft_load  6659.42  current
  speed           7.8  input
  nothing to recalculate

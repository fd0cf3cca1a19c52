# Each route's times are at the stop where the passenger gets on.

route Bus 12
  vehicle bus
  first 6:00
  every 20 until 9:00
  every 10 until 16:00
  every 15 until 19:00
  every 30 until 23:30

route Harbour Ferry
  vehicle ferry
  first 6:35
  every 30 until 12:05
  # The crew has lunch, so there's no 12:35.
  then 13:05
  every 30 until 19:05
  every 60 until 22:05
  then 23:15

route Coast Train
  vehicle train
  first 6:12
  every 40 until 24:15

connect Bus 12 -> Harbour Ferry
  ride 14
  walk 4
  margin 2

connect Bus 12 -> Coast Train
  ride 8
  walk 2
  margin 2

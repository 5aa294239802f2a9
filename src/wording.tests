expect pieces([3, 3, 3]) == "three separate chains of three rings each"
expect pieces([12]) == "one chain of 12 rings"
expect pieces([1, 2]) == "one chain of two rings and one loose ring"

expect pieces([2, 1, 5, 2, 1])
  == "one chain of five rings, two separate chains of two rings each and two loose rings"

expect [0, 25, 26, 27, 701, 702].map(index => letter(index)) == ["A", "Z", "AA", "AB", "ZZ", "AAA"]

expect wrap("cut one ring enormously now", 7) == ["cut one", "ring", "enormously", "now"]

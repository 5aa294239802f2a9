expect pieces([3, 3, 3]) == "three separate chains of three rings each"
expect pieces([12]) == "one chain of 12 rings"
expect pieces([1, 2]) == "one chain of two rings and one loose ring"

expect pieces([2, 1, 5, 2, 1])
  == "one chain of five rings, two separate chains of two rings each and two loose rings"

expect wrap("cut one ring enormously now", 7) == ["cut one", "ring", "enormously", "now"]
expect wrap_evenly("no fork and no loop", 16) == ["no fork and", "no loop"]
expect wrap_evenly("no fork", 16) == ["no fork"]
expect wrap_evenly("", 16).is_empty()

test "even lines keep the words, and take no more room" (sizes: List<u8>, width: u8) {
  text = sizes.map(size => "x".repeat(1 + size % 9)).join(" ")
  (even, plain) = (wrap_evenly(text, width), wrap(text, width))
  expect even.join(" ") == text and even.size == plain.size
  expect even.all(line => plain.any(other => line.size <= other.size))
}

expect [1, 2, 3, 4, 11, 22, 113].map(number => ordinal(number)).join(" ")
  == "1st 2nd 3rd 4th 11th 22nd 113th"

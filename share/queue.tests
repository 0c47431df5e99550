fn queue_of(places: Int, names: Str) -> Queue {
  Queue { places, children: names.words().list().map(name => Text(name)) }
}

test "the first in the queue have the places, and the rest are numbered" {
  queue = queue_of(2, "ivy jon maya theo")
  expect queue.children.map(id => queue.spot_of(id)) == [:placed, :placed, :reserve(1), :reserve(2)]
}

expect ["", "ivy", "ivy jon", "ivy jon maya"].map(it => queue_of(2, it).places_left())
  == [2, 1, 0, 0]

// A child who is missing from the queue gets no place.
expect queue_of(2, "ivy").spot_of("jon") == :reserve(1)
expect queue_of(1, "ivy jon").spot_of("maya") == :reserve(2)

test "those who stay keep their order, and those who join go to the back" {
  expect queue_of(1, "ivy jon maya").updated(2, leaving: ["ivy"], ready: ["theo", "maya", "abe"])
    == queue_of(2, "jon maya theo abe")
}

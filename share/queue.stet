// The queue for one session that has limited places.
pub type Places = Int where 1 <= it <= 500, "Choose a number of places from 1 to 500."

// The ids of the children who are on the register with complete consent and no skip, from the
// front to the back.
pub data Queue { places: Places, children: List<Text> = [] }

// What a session's places mean for one child. It's all that their family learns about the others.
pub type Spot = unlimited | placed | reserve(number: Int) | outside(places_left: Int)

pub fn Spot.reserve_number(self) -> Int? {
  if self is :reserve(number) { number } else { none }
}

pub fn Queue.holders(self) -> [Text] { @children[..min(@places, @children.size)] }
pub fn Queue.reserves(self) -> [Text] { @children[min(@places, @children.size)..] }
pub fn Queue.places_left(self) -> Int { max(@places - @children.size, 0) }

// For a child who has complete consent and no skip.
pub fn Queue.spot_of(self, child_id: Str) -> Spot {
  claim result is :placed | :reserve(_)
  claim (result is :placed) == @holders().has(child_id)
  claim if result is :reserve(number) and @children.has(child_id) {
    1 <= number <= @reserves().size and @reserves()[number - 1] == child_id
  }

  // Only a clock that was set back could leave them out of the queue, and that wins no place.
  at = @children.find(child_id) else max(@children.size, @places)
  if at < @places { :placed } else { :reserve(at - @places + 1) }
}

// Whoever is `ready` and isn't in the queue yet joins the back, in that order.
pub fn Queue.updated(self, places: Places, leaving: [Text], ready: [Text]) -> Queue {
  claim result.places == places
  claim every id: Text {
    result.children.has(id) == if @children.has(id) { not leaving.has(id) } else { ready.has(id) }
  }

  claim if @children.all_distinct(id => id) and ready.all_distinct(id => id) {
    result.children.all_distinct(id => id)
  }

  claim every id: Text { result.keeps_turn_of(self, id) }

  staying = @children.filter(id => not leaving.has(id))
  next = Queue { places, children: staying + ready.filter(id => not @children.has(id)) }
  prove every id: Text { next.keeps_turn_of(self, id) } by { only_moves_up(@children, leaving, id) }

  next
}

proof fn only_moves_up(children: [Text], leaving: [Text], id: Text) {
  spec staying = children.filter(it => not leaving.has(it))
  claim if children.find(id) is some(was) and not leaving.has(id) {
    staying.find(id) is some(at)
      and at <= was
      and every other in staying[..at] { children[..was].has(other) }
  }

  was = children.find(id) else return
  if leaving.has(id) { return }
  ahead = children[..was].filter(it => not leaving.has(it))
  prove identical(children, children[..was] + ([id] + children[was + 1..]))
  filter_join(children[..was], [id] + children[was + 1..], it => not leaving.has(it))
  filter_join([id], children[was + 1..], it => not leaving.has(it))
  prove staying[ahead.size] == id and identical(staying[..ahead.size], ahead)
  prove staying.find(id) == ahead.size
}

// If this child stays in the queue, they don't move back, and nobody passes them.
pub spec fn Queue.keeps_turn_of(self, former: Queue, id: Text) -> Bool {
  if former.children.find(id) is some(was) and @children.find(id) is some(at) {
    at <= was and every other in @children[..at] { former.children[..was].has(other) }
  } else {
    true
  }
}

// While there's a reserve, every place is held, each by a different child.
pub proof fn no_place_is_empty(queue: Queue, reserve: Text) {
  require queue.children.all_distinct(id => id), queue.children.has(reserve)
  require queue.spot_of(reserve) is :reserve(_)
  claim queue.children.size > queue.places and queue.places_left() == 0
  claim every id in queue.children[..queue.places] { queue.spot_of(id) is :placed }
}

// If nobody joins, leaves or is passed, nobody moves.
pub proof fn same_children_keep_their_order(was: Queue, now: Queue) {
  require has_same_children_in_turn(was, now)
  claim now.children == was.children

  front_stays(was, now, was.children.size)
  if now.children.get(was.children.size) is some(extra) { prove was.children.has(extra) }
}

spec fn has_same_children_in_turn(was: Queue, now: Queue) -> Bool {
  was.children.all_distinct(id => id) and now.children.all_distinct(id => id) and every id: Text {
    now.children.has(id) == was.children.has(id) and now.keeps_turn_of(was, id)
  }
}

proof fn front_stays(was: Queue, now: Queue, count: Int) {
  require has_same_children_in_turn(was, now), 0 <= count <= was.children.size
  claim count <= now.children.size and every at in 0..count { now.children[at] == was.children[at] }

  if count == 0 { return }
  front_stays(was, now, count - 1)
  id = was.children[count - 1]
  prove was.children.find(id) == count - 1 and now.keeps_turn_of(was, id)
  prove now.children.find(id) == count - 1
}

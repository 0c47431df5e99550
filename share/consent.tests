// Maya turns 12 on 2027-03-17, and 16 on 2031-03-17.
fn maya(day: Str, parents: [Choice?], own: Choice?, agree: Int = 12) -> Status {
  var voices = parents.map(choice => Voice { name: "A parent", seat: :parent, choice })
  voices.push(Voice { name: "Maya", seat: :young_person, choice: own })
  born = Date.parse("2015-03-17") else never
  decide(Ages { agree, alone: 16 }, born, Date.parse(day) else never, voices).status
}

test "until the first birthday, only a parent's answer counts" {
  own: Choice? = each(none, some(:yes), some(:no))
  expect maya("2027-03-16", [:yes], own) == :allowed
  expect maya("2027-03-16", [:no], own) == :blocked
  expect maya("2027-03-16", [none], own) == :waiting
}

test "between the two birthdays, both have to agree" {
  day = each("2027-03-17", "2031-03-16")
  expect maya(day, [:yes], :yes) == :allowed
  expect maya(day, [:yes], none) == :waiting and maya(day, [none], :yes) == :waiting
  expect maya(day, [:yes], :no) == :blocked and maya(day, [:no], :yes) == :blocked
  expect maya(day, [none], :no) == :blocked and maya(day, [:no], none) == :blocked
}

test "from the second birthday, only the young person's answer counts" {
  parent: Choice? = each(none, some(:yes), some(:no))
  expect maya("2031-03-17", [parent], :yes) == :allowed
  expect maya("2031-03-17", [parent], :no) == :blocked
  expect maya("2031-03-17", [parent], none) == :waiting
}

test "one parent's yes is enough, unless another says no" {
  expect maya("2027-03-16", [none, :yes], none) == :allowed
  expect maya("2027-03-16", [:yes, :no], none) == :blocked
  expect maya("2027-03-16", [:no, :yes], none) == :blocked
  expect maya("2027-03-16", [], :yes) == :waiting
}

test "with equal ages, the decision passes straight to the child" {
  expect maya("2031-03-16", [:yes], none, agree: 16) == :allowed
  expect maya("2031-03-17", [:yes], none, agree: 16) == :waiting
}

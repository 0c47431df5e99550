// Maya is 12 on the day.
fn reason(agree: Int, alone: Int, voices: [Voice]) -> Text {
  (born, day) = (Date.parse("2015-03-17") else never, Date.parse("2027-03-17") else never)
  Standing(Ages { agree, alone }, "Maya", born, day, voices).reason
}

fn ann(choice: Choice?) -> Voice { Voice { name: "Ann", seat: :parent, choice } }
fn bo(choice: Choice?) -> Voice { Voice { name: "Bo", seat: :parent, choice } }
fn maya(choice: Choice?) -> Voice { Voice { name: "Maya", seat: :young_person, choice } }

expect reason(12, 16, [ann(none), bo(none), maya(none)]) == "Waiting for Ann or Bo, and for Maya"
expect reason(12, 16, [ann(:yes), bo(none)]) == "Waiting for Maya, who has no account yet"
expect reason(12, 16, [maya(:yes)]) == "Waiting for a parent"
expect reason(12, 16, [ann(:yes), bo(none), maya(:yes)]) == "Ann and Maya said yes"
expect reason(12, 16, [ann(:yes), bo(:no), maya(none)]) == "Bo said no"

// An answer that doesn't count isn't given as the reason.
expect reason(13, 16, [ann(:yes), maya(:yes)]) == "Ann said yes"
expect reason(10, 12, [ann(:no), maya(:no)]) == "Maya said no"

// The clubs that scenes start from.
import ../../share/child { Details }
import ../../share/queue { Places }
import ../../share/terms { Terms }
import ../account { joined, signed_in }
import ./actions { enrolled, link_parent, linked, listed, registered, say }
import ./samples { climbing, day, ivy, jon, maya, theo }

// Ann and Bo are the parents of Maya and Theo, who have accounts in their own names. Cy is the
// parent of Ivy, and Di of Jon.
pub type SampleChild = maya | theo | ivy | jon

// The id of a child who wasn't asked for is "".
pub data Ids { activity: Text, maya: Text = "", theo: Text = "", ivy: Text = "", jon: Text = "" }

// Lists one activity, and puts these children in the club with their families. Nobody has answered.
pub fn set_up(
  children: [SampleChild] = [:maya, :theo, :ivy, :jon],
  terms: Terms = climbing(),
  places: Places? = none,
) -> Ids {
  var ids = Ids { activity: listed(terms, places: places) }
  if children.has(:maya) or children.has(:theo) { _ = (joined("ann"), joined("bo")) }
  for child in children {
    match child {
      :maya => ids.maya = child_of_ann_and_bo(maya(), "maya")
      :theo => ids.theo = child_of_ann_and_bo(theo(), "theo")
      :ivy => ids.ivy = enrolled(joined("cy"), ivy())
      :jon => ids.jon = enrolled(joined("di"), jon())
    }
  }

  ids
}

fn child_of_ann_and_bo(details: Details, own_account: Str) -> Text {
  ann = signed_in("ann")
  id = enrolled(ann, details)
  link_parent(id, "bo")
  _ = linked(ann, id, :young_person, own_account)
  id
}

// ## Clubs in which people have answered

// Ivy and Jon have both places. Maya and Theo are reserves, in an order that depends on the date.
pub fn full_club() -> Ids {
  ids = set_up(places: 2)
  for (name, child_id) in [
    ("cy", ids.ivy),
    ("di", ids.jon),
    ("ann", ids.maya),
    ("ann", ids.theo),
    ("theo", ids.theo),
    ("maya", ids.maya),
  ] {
    say(name, child_id, :yes)
  }

  ids
}

// Ivy has the only place, and Jon is the reserve.
pub fn ivy_before_jon() -> Ids {
  ids = set_up(places: 1)
  say("cy", ids.ivy, :yes)
  say("di", ids.jon, :yes)
  ids
}

// For climbing, Maya has a parent's yes. Theo, who is Cy's child here, wants to go, but Cy has said
// no. Nobody has answered for Di's child Zoe, and the registration of Pip is pending.
pub fn mixed_answers() -> Ids {
  (ids, cy, di) = (set_up([:maya]), joined("cy"), joined("di"))
  say("ann", ids.maya, :yes)
  theo_id = enrolled(cy, theo())
  _ = linked(cy, theo_id, :young_person, "theo")
  say("theo", theo_id, :yes)
  say("cy", theo_id, :no)
  _ = enrolled(di, Details { name: "Zoe", born: day("2013-01-01") })
  _ = registered(di, Details { name: "Pip", born: day("2015-03-20") })
  Ids { ..ids, theo: theo_id }
}

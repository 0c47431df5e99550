// The clubs that scenes start from.
import server/scenarios { TestClient }
import ../../share/child { Details }
import ../../share/queue { Places }
import ../../share/terms { Terms }
import ../account { joined }
import ./actions { enrolled, link_parent, linked, listed, registered, say, say_for }
import ./samples { climbing, day, ivy, jon, maya, theo }

// Ann and Bo are the parents of one child, whose account is `own`.
pub data Household { ann: TestClient, bo: TestClient, own: TestClient, child_id: Text }

pub fn household(details: child.Details) -> Household {
  ann = joined("ann")
  child_id = enrolled(ann, details)
  (bo, own) = (linked(ann, child_id, :parent, "bo"), linked(ann, child_id, :young_person, "own"))
  Household { ann, bo, own, child_id }
}

pub data Ids { maya: Text, theo: Text, climbing: Text }

pub fn set_up(terms: Terms = climbing(), places: Places? = none) -> Ids {
  (ann, _) = (joined("ann"), joined("bo"))
  ids = Ids {
    maya: enrolled(ann, maya()),
    theo: enrolled(ann, theo()),
    climbing: listed(terms, places: places),
  }

  for (name, id) in [("maya", ids.maya), ("theo", ids.theo)] {
    link_parent(id, "bo")
    _ = linked(ann, id, :young_person, name)
  }

  ids
}

pub data ClubIds { maya: Text, theo: Text, ivy: Text, jon: Text, climbing: Text }

// Cy is the parent of Ivy too, and Di of Jon.
pub fn three_families(terms: Terms, places: Places? = none) -> ClubIds {
  ids = set_up(terms: terms, places: places)
  ClubIds {
    maya: ids.maya,
    theo: ids.theo,
    ivy: enrolled(joined("cy"), ivy()),
    jon: enrolled(joined("di"), jon()),
    climbing: ids.climbing,
  }
}

// Ivy and Jon have both places. Maya and Theo are reserves, in an order that depends on the date.
pub fn full_club() -> ClubIds {
  ids = three_families(climbing(), places: 2)
  for (name, child_id) in [
    ("cy", ids.ivy),
    ("di", ids.jon),
    ("ann", ids.maya),
    ("ann", ids.theo),
    ("theo", ids.theo),
    ("maya", ids.maya),
  ] {
    say_for(name, child_id, :yes)
  }

  ids
}

// Ivy has the only place, and Jon is the reserve.
pub fn ivy_before_jon() -> ClubIds {
  ids = three_families(climbing(), places: 1)
  say_for("cy", ids.ivy, :yes)
  say_for("di", ids.jon, :yes)
  ids
}

// For climbing, Maya has a parent's yes. Theo wants to go, but his parent Cy has said no. Nobody
// has answered for Zoe, and Pip's registration is pending. This returns Maya's household and the
// activity's id.
pub fn sample_club() -> (Household, Text) {
  (home, id, cy, di) = (household(maya()), listed(climbing()), joined("cy"), joined("di"))
  say(home.ann, :yes)
  say(linked(cy, enrolled(cy, theo()), :young_person, "theo"), :yes)
  say(cy, :no)
  _ = enrolled(di, Details { name: "Zoe", born: day("2013-01-01") })
  _ = registered(di, Details { name: "Pip", born: day("2015-03-20") })
  (home, id)
}

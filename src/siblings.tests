// A family that several files' tests share. Ann and Bo are the parents of Maya and Theo, who have
// their own accounts, and climbing is listed. People go by name, and sign in afresh for each call.
import calls { Edit, Seen }
import time { Date }
import ../share/child { Child, Details }
import ../share/consent { Choice }
import ../share/queue { Places }
import ../share/standing { Standing }
import ../share/terms { Terms }
import ./account { joined, signed_in }
import ./activities
import ./answers { Form }
import ./children { enrolled }
import ./family { accepting, inviting, linked }
import ./people { id_of }
import ./planning { listed }
import ./registers { Entry }
import ./samples { climbing, ivy, jon, march, maya, theo }

pub data Ids { maya: Text, theo: Text, climbing: Text }

pub fn set_up(terms: Terms = climbing(), places: Places? = none) -> Ids {
  (ann, _) = (joined("ann"), joined("bo"))
  ids = Ids {
    maya: enrolled(ann, maya()),
    theo: enrolled(ann, theo()),
    climbing: listed(terms, places: places),
  }

  for (name, id) in [("maya", ids.maya), ("theo", ids.theo)] {
    link_parent(id, "bo")
    _ = linked(ann, id, :young_person, name)
  }

  ids
}

pub data ClubIds { maya: Text, theo: Text, ivy: Text, jon: Text, climbing: Text }

// Cy is the parent of Ivy too, and Di of Jon.
pub fn three_families(terms: Terms, places: Places? = none) -> ClubIds {
  ids = set_up(terms: terms, places: places)
  ClubIds {
    maya: ids.maya,
    theo: ids.theo,
    ivy: enrolled(joined("cy"), ivy()),
    jon: enrolled(joined("di"), jon()),
    climbing: ids.climbing,
  }
}

// ## What the family does

pub fn form_of(name: Str, child_id: Str, title: Str = "Climbing") -> Form {
  forms = signed_in(name).send(Server.answers.of_child(child_id))
  copy (forms.first_where(it => it.activity.terms.title == title) else panic("there's no form"))
}

pub fn say_for(name: Str, child_id: Str, choice: Choice, title: Str = "Climbing") {
  question = form_of(name, child_id, title).question else panic("they have no say")
  signed_in(name).send(Server.answers.give(Seen.of(question), choice))
}

// ## What a leader from outside the family does

pub fn entries_on_march(day: Int) -> List<Entry> {
  signed_in("admin").send(Server.registers.of_day(march(day))).registers.flat_map(it => it.entries)
}

// If two activities run that day, this is for the one that was listed later.
pub fn on_march(day: Int, child_id: Str) -> Standing {
  entries = entries_on_march(day)
  copy (entries.last_where(it => it.child_id == child_id) else panic("not listed")).standing
}

fn saved(child_id: Str) -> Child {
  signed_in("admin").send(Server.children.profile(child_id)).child
}

pub fn link_parent(child_id: Str, name: Str) {
  signed_in("admin").send(inviting(child_id, :parent, name))
  signed_in(name).send(accepting(signed_in(name)))
}

pub fn correct_birth_date(child_id: Str, born: Date) {
  details = saved(child_id).details
  change = Edit.of(details, Details { ..details, born })
  _ = signed_in("admin").send(Server.children.correct(child_id, change))
}

pub fn mark_as_left(child_id: Str) {
  signed_in("admin").send(Server.children.mark_as_left(Seen.of(saved(child_id))))
}

pub fn take_back(child_id: Str) {
  signed_in("admin").send(Server.children.admit(Seen.of(saved(child_id))))
}

pub fn set_disabled(name: Str, is_disabled: Bool) {
  leader = signed_in("admin")
  leader.send(Server.people.set_disabled(id_of(leader, name), is_disabled))
}

pub fn set_places(activity_id: Str, places: Places?) {
  leader = signed_in("admin")
  change = Edit.of(leader.send(Server.activities.one(activity_id)).places, places)
  _ = leader.send(Server.planning.set_places(activity_id, change))
}

pub fn set_canceled(activity_id: Str, days: [Int], is_canceled: Bool) {
  signed_in("admin").send(Server.planning.set_canceled(activity_id, days.map(march), is_canceled))
}

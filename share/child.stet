// What the club records about a child.
import time { Date }

pub type ChildName = Text
  where not it.is_blank() and it.char_count() <= 80, "Enter a name of up to 80 characters."

pub data Details { name: ChildName, born: Date }

// A registration is pending until a leader confirms it. `until` is the first day out of the club.
pub type Membership = pending | member(since: Date) | left(since: Date, until: Date)

pub data Child { key id: Text, details: Details, membership: Membership }

pub fn Child.is_member_on(self, day: Date) -> Bool {
  match @membership {
    :pending => false
    :member(since) => since <= day
    :left(since, until) => since <= day and day < until
  }
}

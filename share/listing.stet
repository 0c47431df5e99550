// An activity as it's listed for the club's families.
import time { Date }
import ./queue { Places }
import ./terms { Paragraph, Terms }

// The `notice` is for practical news, such as what to bring. It isn't part of what's agreed to.
pub data Listing {
  key id: Text,
  terms: Terms,
  notice: Paragraph,
  canceled: List<Date>,
  places: Places?,
  may_edit: Bool,
}

// The sessions that are going ahead, from `first` on.
pub fn Listing.sessions_from(self, first: Date) -> List<Date> {
  claim every day: Date {
    result.has(day) == (day >= first and @terms.schedule.runs_on(day) and not @canceled.has(day))
  }

  @terms.schedule.days().filter(day => day >= first and not @canceled.has(day))
}

// The same, along with those that are canceled.
pub fn Listing.days_from(self, first: Date) -> List<Date> {
  claim every day: Date {
    result.has(day) == (day >= first and @terms.schedule.runs_on(day))
  }

  @terms.schedule.days().filter(day => day >= first)
}

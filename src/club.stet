// The club's name, its time zone and its two ages.
import calls { Edit }
import tzdata
import server/backend { Now, Staff, Tx }
import ../share/ages { Ages }
import ./access { Viewer }
import ./facts { Occasion }
import ./sheet { Sheet }
import ./state { AgeChange, Club, State }

pub type ClubName = state.ClubName

pub data Settings { name: ClubName, time_zone: Text, ages: Ages }

fn current(db: State, now: Moment) -> Settings {
  Settings { name: db.club.name, time_zone: db.club.time_zone, ages: db.ages_on(db.today(now)) }
}

export query settings(_: Staff, db: State, now: Now) -> Settings { current(db, now) }

export query time_zones(_: Staff) -> List<Text> { tzdata.names() }

export mutation update(_: Staff, edit db: State, edit tx: Tx, change: Edit<Settings>) -> Settings {
  wanted = change.over(current(db, tx.now))
  if tzdata.load(wanted.time_zone) is none {
    fail calls.invalid("Choose a time zone from the list.", field: "time_zone")
  }

  viewer = access.writer(db, tx)
  if unblocks_own_child(db, viewer, wanted.ages) {
    fail calls.forbidden(
      "These ages would lift a block on a child in your own family, so a leader from outside the family must make this change."
    )
  }

  if unskips_own_child(db, viewer, wanted.ages) {
    fail calls.forbidden(
      "These ages would lift a skip for a child in your own family, so a leader from outside the family must make this change."
    )
  }

  db.club = Club { name: wanted.name, time_zone: wanted.time_zone }

  // An earlier date would reopen a day that has ended, and a later one would shut out today's noes.
  if db.activities.size() > 0 and db.today(tx.now) != viewer.today {
    fail calls.invalid(
      "It's a different date in that time zone just now. Try again at another hour.",
      field: "time_zone",
    )
  }

  // This is saved even if the ages are the same, since `State.last_change_by` goes by these rows to
  // tell what came before a new time zone.
  db.age_changes.insert(tx.new_id(), AgeChange { since: db.today(tx.now), ages: wanted.ages })
  wanted
}

fn unblocks_own_child(db: State, viewer: Viewer, club_ages: Ages) -> Bool {
  claim if succeeds and viewer.is_leader and not result {
    facts.keeps_own_blocks(db, viewer.id, club_ages, viewer.today)
  }

  own_sheets(db, viewer).any(sheet => sheet.is_unblocked_by(db, club_ages))
}

fn unskips_own_child(db: State, viewer: Viewer, club_ages: Ages) -> Bool {
  claim if succeeds and viewer.is_leader and not result {
    facts.keeps_own_skips(db, viewer.id, club_ages, viewer.today)
  }

  own_sheets(db, viewer).any(sheet => sheet.is_unskipped_by(db, club_ages))
}

// One for each of the viewer's own children and each activity.
fn own_sheets(db: State, viewer: Viewer) -> List<Sheet> {
  claim if succeeds and viewer.is_leader {
    every it: Occasion {
      if it.is_coming_for(db, viewer.id, viewer.today) {
        any sheet in result {
          sheet.is_from(db, viewer.today)
            and sheet.activity.terms.schedule.runs_on(it.day)
            and identical(sheet.occasion(it.day), it)
        }
      }
    }
  }

  activities = access.activities(db, viewer)
  access.own_children(db, viewer)
    .flat_map(subject => activities.map(activity => Sheet(db, viewer, subject, activity)))
}

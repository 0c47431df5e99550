// How a status looks. Each has an icon as well as a color, for those who can't tell colors apart.
import icons { Icon }
import ../../share/consent { Status }
import ../../share/standing { Standing }
import ../../src/registers { Tally }

pub table status_name(status: Status) -> Str {
  :allowed => "May take part"
  :waiting => "Answer missing"
  :blocked => "Blocked"
}

pub table tone(status: Status) -> Literal {
  :allowed => "success"
  :waiting => "warning"
  :blocked => "danger"
}

pub view StatusIcon(status: Status) {
  match status {
    :allowed => <Icon name={icons.check}/>
    :waiting => <Icon name={icons.hourglass}/>
    :blocked => <Icon name={icons.x}/>
  }
}

pub view StatusBadge(status: Status, reserve: Int?) {
  if reserve is some(number) {
    <span class="badge primary"><Icon name={icons.list_ordered}/>"Reserve {number}"</span>
  } else {
    <span class="badge {tone(status)}"><StatusIcon status={status}/>{status_name(status)}</span>
  }
}

// Where places are limited, consent alone doesn't mean that a child may take part.
pub view ConsentBadge(status: Status, has_limit: Bool) {
  if has_limit and status is :allowed {
    <span class="badge success"><StatusIcon status={status}/>"Consent complete"</span>
  } else {
    <StatusBadge status={status} reserve={none}/>
  }
}

pub view NotComingBadge() {
  <span class="badge"><Icon name={icons.calendar_off}/>"Not coming"</span>
}

pub table Group | words: Str      | tone: Literal {
  allowed       | "may take part" | "success"
  reserves      | "on reserve"    | "primary"
  waiting       | "waiting"       | "warning"
  not_coming    | "not coming"    | "muted"
  blocked       | "blocked"       | "danger"
}

pub fn group_of(standing: Standing) -> Group {
  if standing.is_not_coming() { return :not_coming }
  match standing.status {
    :allowed => if standing.may_take_part() { :allowed } else { :reserves }
    :waiting => :waiting
    :blocked => :blocked
  }
}

// How many children are in each group, in words and as a bar.
pub view TallyBar(tally: Tally) {
  all = [
    (Group.allowed, tally.allowed),
    (Group.reserves, tally.reserves),
    (Group.waiting, tally.waiting),
    (Group.not_coming, tally.not_coming),
    (Group.blocked, tally.blocked),
  ]
  parts = all.filter(((_, count)) => count > 0)

  if parts.is_empty() { return }
  <div class="tally">
    <div class="bar" aria-hidden="true">
      for (group, count) in parts key group {
        <span class="bar-{group.name}" style.flex-grow="{count}"></span>
      }
    </div>
    <div class="counts">
      for (group, count) in parts key group {
        <span class="status {group.tone}">"{count} {group.words}"</span>
      }
    </div>
  </div>
}

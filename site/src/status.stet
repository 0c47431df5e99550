// How a status looks. Each has an icon as well as a color, for those who can't tell colors apart.
import icons { Icon }
import ../../share/consent { Status }
import ../../src/registers { Tally }

pub table status_name(status: Status) -> Str {
  :allowed => "May take part"
  :waiting => "Answer missing"
  :blocked => "Blocked"
}

pub table tone(status: Status) -> Literal {
  :allowed => "success"
  :waiting => "warning"
  :blocked => "danger"
}

pub view StatusIcon(status: Status) {
  match status {
    :allowed => <Icon name={icons.check}/>
    :waiting => <Icon name={icons.hourglass}/>
    :blocked => <Icon name={icons.x}/>
  }
}

pub view StatusBadge(status: Status) {
  <span class="badge {tone(status)}"><StatusIcon status={status}/>{status_name(status)}</span>
}

// How many children have each status, in words and as a bar.
pub view TallyBar(tally: Tally) {
  all = [
    (Status.allowed, tally.allowed, "may take part"),
    (Status.waiting, tally.waiting, "waiting"),
    (Status.blocked, tally.blocked, "blocked"),
  ]
  parts = all.filter(((_, count, _)) => count > 0)

  if parts.is_empty() { return }
  <div class="tally">
    <div class="bar" aria-hidden="true">
      for (status, count, _) in parts key status {
        <span class="bar-{status.name}" style.flex-grow="{count}"></span>
      }
    </div>
    <div class="counts">
      for (status, count, words) in parts key status {
        <span class="status {tone(status)}">"{count} {words}"</span>
      }
    </div>
  </div>
}

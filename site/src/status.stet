// How a status looks. Each has an icon as well as a color, for those who can't tell colors apart.
import icons { Icon }
import ../../share/consent { Status }

pub table status_name(status: Status) -> Str {
  :allowed => "May take part"
  :waiting => "Answer missing"
  :blocked => "Blocked"
}

pub table tone(status: Status) -> Literal {
  :allowed => "success"
  :waiting => "warning"
  :blocked => "danger"
}

pub view StatusIcon(status: Status) {
  match status {
    :allowed => <Icon name={icons.check}/>
    :waiting => <Icon name={icons.hourglass}/>
    :blocked => <Icon name={icons.x}/>
  }
}

pub view StatusBadge(status: Status) {
  <span class="badge {tone(status)}"><StatusIcon status={status}/>{status_name(status)}</span>
}

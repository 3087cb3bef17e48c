// How a request's status is worded and colored.
import icons { Icon }
import widgets/relative_time { RelativeTime }
import ../../src/office_hours { Deadline }
import ../../src/summary { Status, Summary }

pub table tone(status: Status) -> Literal {
  :working or :assigned => "primary"
  :offered              => "warning"
  :with_referee         => "danger"
  :resolved             => "success"
  :canceled             => "neutral"
}

pub view StatusBadge(request: Summary) {
  <span class="badge {tone(request.status)}">
    match request.status {
      :working => "Open"
      :offered => "Offered to {request.offered_to else "another team"}"
      :with_referee => "Referee deciding"
      :assigned => { <Icon name={icons.lock}/> "Assigned by referee" }
      :resolved => "Resolved"
      :canceled => "Canceled"
    }
  </span>
}

pub view UrgentBadge(request: Summary) {
  if request.is_urgent and request.status is not :resolved | :canceled {
    <span class="badge danger"><Icon name={icons.zap}/>"Urgent"</span>
  }
}

pub view OverdueBadge(request: Summary) {
  if request.is_overdue {
    <span class="badge danger"><Icon name={icons.alarm_clock}/>"Overdue"</span>
  }
}

pub view Deadlines(request: Summary) {
  if request.answer_due is some(due) {
    <DeadlineLine
      label={if request.is_overdue { "Answer was due" } else { "Answer due" }}
      due={due}
    />
  }
  if request.offer_due is some(due) { <DeadlineLine label="Offer expires" due={due}/> }
}

pub view DeadlineLine(label: Str, due: Deadline) {
  <small class="deadline"><Icon name={icons.clock}/>"{label} {due.words}"</small>
}

pub view Ago(time: Moment) { <RelativeTime at={time} is_past={true}/> }

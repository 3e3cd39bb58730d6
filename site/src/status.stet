// How a request's status is worded and colored.
import ../../src/request { Status }

pub table label(status: Status) -> Str {
  :waiting   => "Waiting for a price"
  :confirmed => "Confirmed"
  :awaiting  => "Awaiting the farm"
  :disputed  => "Disputed"
  :accepted  => "Accepted"
  :declined  => "Declined"
  :withdrawn => "Withdrawn"
  :expired   => "Expired"
  :canceled  => "Called off"
}

table tone(status: Status) -> Literal {
  :waiting or :awaiting               => "warning"
  :confirmed                          => "success"
  :accepted                           => "primary"
  :disputed or :declined or :canceled => "danger"
  :withdrawn or :expired              => ""
}

pub view StatusBadge(status: Status) { <span class="badge {tone(status)}">{label(status)}</span> }

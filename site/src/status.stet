// How a request's status is colored.
import ../../src/request { Status }

table tone(status: Status) -> Literal {
  :waiting or :awaiting               => "warning"
  :confirmed                          => "success"
  :accepted                           => "primary"
  :disputed or :declined or :canceled => "danger"
  :withdrawn or :expired              => ""
}

pub view StatusBadge(status: Status) { <span class="badge {tone(status)}">{status.label}</span> }

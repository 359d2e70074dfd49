// What has become of an offer.
import ../../src/offer { Status }

table words(status: Status) -> Str {
  :waiting    => "Offered"
  :accepted   => "Accepted"
  :declined   => "Declined"
  :pulled_out => "Pulled out"
  :withdrawn  => "Withdrawn"
}

pub view StatusBadge(status: Status) {
  <span
    class="badge"
    class.warning={status is :waiting}
    class.success={status is :accepted}
    class.danger={status is :declined | :pulled_out}
  >
    {words(status)}
  </span>
}

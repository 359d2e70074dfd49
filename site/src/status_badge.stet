// What has become of an offer, or of a question about moving it.
import ../../src/offer { Status }
import ../../src/questions { Standing }

table words(status: Status) -> Str {
  :waiting    => "Offered"
  :accepted   => "Accepted"
  :declined   => "Declined"
  :pulled_out => "Pulled out"
  :withdrawn  => "Withdrawn"
  :moved      => "Moved"
}

pub view StatusBadge(status: Status) {
  <span
    class="badge"
    class.warning={status is :waiting}
    class.success={status is :accepted}
    class.danger={status is :declined | :pulled_out}
  >
    {words(status)}
  </span>
}

table look(standing: Standing) -> (Str, Literal) {
  :coming         => ("Coming", "success")
  :not_answered   => ("No answer yet", "warning")
  :said_no        => ("Said no", "danger")
  :no_longer_free => ("Said yes, but no longer free", "danger")
  :now_taken      => ("Said yes, but in another part", "danger")
}

pub view StandingBadge(standing: Standing) {
  <span class="badge {look(standing).1}">{look(standing).0}</span>
}

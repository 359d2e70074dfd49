// The client, the place and the call time of a shoot, on one line.
import icons { Icon }
import ../../share/brief { Shoot }
import ../../share/days

pub view ShootFacts(shoot: Shoot) {
  <p class="facts">
    if not shoot.client.is_blank() {
      <span><Icon name={icons.tag}/><bdi>{shoot.client}</bdi></span>
    }
    if not shoot.location.is_blank() {
      <span><Icon name={icons.map_pin}/><bdi>{shoot.location}</bdi></span>
    }
    if shoot.call_time is some(call) {
      <span><Icon name={icons.clock}/>"Call at {days.clock(call)}"</span>
    }
  </p>
}

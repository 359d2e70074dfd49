// An actor's headshot, or else their initials. The caller's class sets its size.
import avatar { Avatar }
import ../../src/photos { Photo }

pub view Face(name: Str, photo: Photo?, ...span) {
  <span class="portrait" aria-hidden="true" ...>
    if photo is some(it) {
      <img src="/photos/{it.actor_id}?saved={it.saved_at.ms()}" alt="" loading="lazy"/>
    } else {
      <Avatar name={name} class="initials"/>
    }
  </span>
}

// The actors, as directors see them.
import fields
import time { Date }
import server/backend { Now, User }
import ../share/ages { Age }
import ../share/profile { Gender }
import ./access
import ./cairo
import ./photos { Photo }
import ./state { State }

pub data Entry {
  key id: Text,
  name: Text,
  photo: Photo?,
  gender: Gender,
  youngest: Age,
  oldest: Age,
  free_day_count: Int,
  next_free_day: Date?,
  phone: Text,
  about: Text,
}

pub Entry is fields.Fields

export query list(user: User, db: State, now: Now) -> List<Entry> {
  listed =
    access.performers(db, user, cairo.today(now), cairo.horizon(now)).filter(it => it.is_listed)
  listed.map(performer => Entry {
    id: performer.id,
    name: performer.name,
    photo: performer.photo,
    gender: performer.profile.gender,
    youngest: performer.profile.ages.low,
    oldest: performer.profile.ages.high,
    free_day_count: performer.open_days.size,
    next_free_day: performer.open_days.first(),
    phone: performer.profile.phone,
    about: performer.profile.about,
  })
}

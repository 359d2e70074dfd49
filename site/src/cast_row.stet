// An actor in a list, with their part and playing age.
import ../../share/ages { Age }

// `detail` follows the age. The children go at the end of the row, or if it `wraps`, below it when
// there's no room.
pub view CastRow(
  name: Str,
  part: Str,
  age: Age,
  detail: Text? = none,
  wraps: Bool = false,
  children: view(),
) {
  <li class.wraps={wraps}>
    <div>
      <bdi>{name}</bdi>
      <small>
        <bdi>{part}</bdi>", aged {age}"
        if detail is some(more) { ", {more}" }
      </small>
    </div>
    children()
  </li>
}

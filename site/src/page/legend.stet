// Whether the floor is tinted by how busy it is, and the key to those tints.
import ../traffic { Crowding }

pub var is_on = false

pub fn toggle() { @is_on = not @is_on }

pub view Legend() {
  if not @is_on { return }
  <ul class="legend" aria-label="How busy, in the last hour">
    for crowding in Crowding.all {
      <li class="is-{crowding.name}">{crowding.label}</li>
    }
  </ul>
}

// The cards that more than one kind of subject has in its wings.
import ../book
import ../rules/doubling { own_rush }
import ../rules/play { ActorId, RoleId }
import ../wording
import ./clock { scene_times }
import ./links { ActorLink, RoleLink, SceneLink }
import ./orbit { Card }

pub view SceneCard(position: Size) {
  scene = book.play.scenes.get(position) else return

  <Card>
    <div><SceneLink scene={scene}/></div>
    <small class="muted">{scene_times(position)}</small>
  </Card>
}

pub view RoleCard(role: RoleId, children: view()) {
  <Card>
    <div class="role-card">
      <RoleLink id={role}/>
      " "
      children()
      " "
      <span class="player">
        if book.chain.cast.players.get(role) is some(actor) {
          <ActorLink id={actor}/>
        } else {
          <span class="danger">"No actor"</span>
        }
      </span>
    </div>
  </Card>
}

// Whether an actor could take a role on top of those that they have.
pub fn availability(actor: ActorId, role: RoleId) -> Text {
  if book.date.absent.has(actor) { return "Missed the bus" }
  if own_rush(book.night.value, role) is not none { return "Its own change lacks time" }
  clashing = book.chain.cast.must_give_up(actor, role)
  if clashing.is_empty() {
    "Free for it"
  } else {
    "Clashes with {wording.role_names(book.play.value, clashing)}"
  }
}

// Names that bring a role, an actor or a scene to the center when they're pressed.
import avatar { Avatar }
import ../book
import ../rules/play { ActorId, RoleId, Scene }
import ./center

pub view RoleLink(id: RoleId) {
  <button
    class="plain role"
    class.vacant={not book.chain.cast.players.has(id)}
    on.click={center.visit(:role(id))}
  >
    {book.play.role_name(id)}
  </button>
}

pub view ActorLink(id: ActorId) {
  name = book.play.actor_name(id)

  <button class="plain actor" aria-label={name} on.click={center.visit(:actor(id))}>
    <Avatar name={name} aria-hidden="true"/>
    <span class="actor-name">{name}</span>
  </button>
}

pub view SceneLink(scene: Scene) {
  <button class="plain scene" on.click={center.visit(:scene(scene.id))}>{scene.title}</button>
}

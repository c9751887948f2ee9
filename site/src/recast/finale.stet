// What the stage shows when no role is empty.
import ../book
import ./links { ActorLink, RoleLink }

pub view Finale() {
  moves = book.chain.moves.size

  <div class="finale">
    <h2>
      if moves == 0 { "The usual cast goes on." } else { "The show goes on." }
    </h2>
    <p class="muted">
      if moves == 0 {
        "Every role has its own actor. Tap someone on the bus to see what it would take to cover for them."
      } else {
        "After {moves.with_noun("move", "moves")}, every role has exactly one actor, and every change has its time."
      }
    </p>
    <a class="button" href="/sheets">"See the running sheets"</a>
    <ul aria-label="Tonight’s cast">
      for actor in book.play.actors.keys() if not book.date.absent.has(actor) {
        roles = book.chain.cast.roles_of(actor)
        <li class.recast={roles.any(role => book.chain.cast.is_covered(role))}>
          <ActorLink id={actor}/>
          <div>
            for role in roles key role {
              <span class.new={book.chain.cast.is_covered(role)}><RoleLink id={role}/></span>
            }
          </div>
        </li>
      }
    </ul>
  </div>
}

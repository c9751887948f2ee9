// The browser of roles, actors and scenes.
import icons { Icon }
import widgets/combobox
import ../book
import ../names
import ./center { Subject }
import ./finale { Finale }
import ./subjects { ActorOrbit, RoleOrbit, SceneOrbit }

pub view Stage() {
  <section id="stage" class="stage dark" tabindex="-1" aria-label="Stage">
    <header id="stage-top">
      if center.can_go_back {
        <button class="ghost small" on.click={center.go_back()}>
          <Icon name={icons.arrow_left}/>"Back"
        </button>
        <button
          class="ghost small"
          on.click={
            center.follow_chain()
            center.show_stage()
          }
        >
          "Return to the chain"
        </button>
      } else {
        <small class="muted">
          "Press any name to center it. A star marks the shortest chain found."
        </small>
      }
      <Finder/>
    </header>
    match center.subject {
      some(:role(id)) => <RoleOrbit id={id} key={id}/>
      some(:actor(id)) => <ActorOrbit id={id} key={id}/>
      some(:scene(id)) => <SceneOrbit id={id} key={id}/>
      none => <Finale/>
    }
  </section>
}

data Found { subject: Subject, name: Text, kind: Text }

fn named_like(typed: Str) -> List<Found> {
  roles =
    book.play.roles.map((id, role) => Found { subject: :role(id), name: role.name, kind: "role" })
  actors = book.play.actors.map((id, actor) => Found {
    subject: :actor(id),
    name: actor.name,
    kind: "actor",
  })

  scenes = book.play.scenes.map(scene => Found {
    subject: :scene(scene.id),
    name: scene.title,
    kind: "scene",
  })

  names.matching(roles + actors + scenes, typed, found => found.name)
}

view Finder() {
  var typed = ""

  <div class="finder">
    <combobox.Combobox
      aria-label="Find"
      placeholder="Find a role, actor or scene"
      mode={:auto_highlight}
      no_options="Nothing has that name."
      text={@typed}
      options={named_like(@typed)}
      on.input={@typed = value}
      on.pick={
        @typed = ""
        center.visit(value.subject)
      }
    >
      view row(found) {
        {found.name} " " <small class="muted">{found.kind}</small>
      }
    </combobox.Combobox>
  </div>
}

// What's in the middle of the stage, and the trail of things that were there before it.
import ../book
import ../rules/play { ActorId, RoleId, SceneId }

pub type Subject = role(RoleId) | actor(ActorId) | scene(SceneId)

var trail: List<Subject> = []

// An edit or another tab may have removed something since it was visited.
live visited = @trail.filter(subject => exists(subject))

// Until something else is centered, the stage follows the chain. This is none once that's finished.
pub live subject: Subject? = @visited.last() else next_in_chain()
pub live can_go_back = not @visited.is_empty()

fn next_in_chain() -> Subject? { :role(try book.chain.next_role()) }

fn exists(subject: Subject) -> Bool {
  match subject {
    :role(id) => book.play.roles.has(id)
    :actor(id) => book.play.actors.has(id)
    :scene(id) => book.play.scenes.any(scene => scene.id == id)
  }
}

pub fn visit(subject: Subject) {
  if @subject != subject { @trail.push(subject) }
  show_stage()
}

pub fn go_back() {
  @trail = @visited
  @trail.pop()
  show_stage()
}

pub fn follow_chain() { @trail.clear() }

// The button that was pressed is usually gone by now, so the stage takes the focus.
pub fn show_stage() {
  Window.focus("stage")
  Window.scroll_into_view("stage-top")
}

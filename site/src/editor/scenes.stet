// The running order.
import unicode
import extra/sortable { Sortable }
import ../book
import ../minutes_field { MinutesField }
import ../rules/edits
import ../rules/play { RoleId, Scene, SceneId, SceneMinutes, max_scene_minutes }
import ../wording
import ./parts { FormDialog, ListHead, Picker, RowButtons, role_items }

pub view Scenes() {
  var is_adding = false
  var editing: Scene? = none

  scenes = book.play.scenes

  <ListHead
    summary="{scenes.size.with_noun("scene", "scenes")}, {book.play.running_minutes()} minutes in all. Drag one to move it."
    add_label="Add a scene"
    on.add={@is_adding = true}
  />
  if scenes.is_empty() {
    <p class="empty">
      "Add the scenes in the order that they’re played. An interval is a scene with nobody in it."
    </p>
  }
  <Sortable
    items={scenes}
    id={scene => scene.id}
    name={scene => scene.title}
    label="Running order"
    on.move={book.change(it => value.apply(edit it.play.scenes, scene => scene.id))}
  >
    view row(scene) { <SceneRow scene={scene} on.edit={@editing = scene}/> }
  </Sortable>
  if @is_adding {
    <SceneForm key="new" scene={none} on.close={@is_adding = false}/>
  }
  if @editing is some(scene) {
    <SceneForm key={scene.id} scene={scene} on.close={@editing = none}/>
  }
}

view SceneRow(scene: Scene, on.edit) {
  <div class="scene-row">
    <span class="length">"{scene.minutes} min"</span>
    <div class="about">
      <b>{scene.title}</b>
      <small>
        if scene.roles.is_empty() {
          "Nobody on stage"
        } else {
          {wording.role_names(book.play.value, scene.roles)}
        }
      </small>
    </div>
    <RowButtons name={scene.title} on.edit={on.edit()} on.remove={remove(scene.id)}/>
  </div>
}

fn remove(id: SceneId) {
  book.change(it => it.play.scenes.retain(scene => scene.id != id))
}

view SceneForm(scene: Scene?, on.close) {
  var title = scene?.title else ""
  var minutes: SceneMinutes? = scene?.minutes
  var roles: List<Int> = (scene?.roles else []).map(role => Int(role))
  var problem: Text? = none

  fn refuse(why: Str) { @problem = why }

  fn save() {
    (id, name, on_stage) = (scene?.id, unicode.trim(@title), @roles.map(role => RoleId(role)))
    if name.is_empty() { return refuse("Enter a title.") }
    length = @minutes else return refuse("Enter how long it runs.")
    book.change(it => edits.save_scene(edit it, id, name, length, on_stage))
    on.close()
  }

  <FormDialog
    title={if scene is none { "New scene" } else { "Edit scene" }}
    saved={book.play.scenes.first_where(other => scene?.id == other.id)}
    problem={@problem}
    on.save={save()}
    on.close={on.close()}
  >
    <label>"Title" <input autofocus value={edit @title}/></label>
    <MinutesField
      label="Running time in minutes"
      low={1}
      high={max_scene_minutes}
      value={edit @minutes}
    />
    <Picker label="Roles on stage" items={role_items()} chosen={@roles} on.change={@roles = value}/>
  </FormDialog>
}

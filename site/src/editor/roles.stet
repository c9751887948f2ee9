// The roles, with their costumes and who knows them.
import fields
import unicode
import extra/data_table
import ../book
import ../names { name_problem }
import ../rules/edits
import ../rules/play { ActorId, ChangeMinutes, Role, RoleId, SceneId }
import ../wording
import ./costumes { CostumeMinutes, FurtherCostumes, costumes_of, drafts_of, missing_minutes }
import ./parts { FormDialog, Item, ListHead, Picker, RowButtons }

data RoleRow {
  id: Int,
  name: Text,
  usual: Text,
  covers: Text,
  dress: Int,
  undress: Int,
  scenes: Int,
}

RoleRow is fields.Fields

fn row_for(id: RoleId, role: Role) -> RoleRow {
  covers = role.known_by.filter(actor => role.usual_actor != actor)
  RoleRow {
    id: Int(id),
    name: role.name,
    usual: role.usual_actor.map(actor => book.play.actor_name(actor)) else "Nobody",
    covers: if covers.is_empty() { "Nobody" } else { wording.actor_names(book.play.value, covers) },
    dress: role.minutes_to_dress,
    undress: role.minutes_to_undress,
    scenes: book.play.scenes_of(id).size,
  }
}

pub view Roles() {
  var is_adding = false
  var editing: RoleId? = none

  live columns = [
    data_table.column("name", "Role"),
    data_table.column("usual", "Usual actor"),
    data_table.column("covers", "Also known by", sortable: false),
    data_table.column("dress", "Min to dress", numeric: true),
    data_table.column("undress", "Min to undress", numeric: true),
    data_table.column("scenes", "Scenes", numeric: true),
    data_table.actions_column("Change", width: 104),
  ]
  live rows = book.play.roles.map((id, role) => row_for(id, role))
  live table = data_table.table(@rows, row => "{row.id}", @columns)

  <ListHead
    summary="A costume change needs the time to get out of one costume, plus the time to get into the next."
    add_label="Add a role"
    on.add={@is_adding = true}
  />
  <data_table.Table class="panel" table={@table} label="Roles" empty="There are no roles yet.">
    view cell(row, field) {
      match field {
        "name" => <b>{row.name}</b>
        "actions" => <RowButtons
          name={row.name}
          on.edit={@editing = RoleId(row.id)}
          on.remove={remove(RoleId(row.id))}
        />
        else => "{@table.cell_text(row, field)}"
      }
    }
  </data_table.Table>
  if @table.page_count > 1 { <data_table.Footer table={@table}/> }
  if @is_adding {
    <RoleForm key="new" id={none} on.close={@is_adding = false}/>
  }
  if @editing is some(id) {
    <RoleForm key={id} id={id} on.close={@editing = none}/>
  }
}

fn remove(id: RoleId) {
  book.change(it => it.play.roles.retain((other, _) => other != id))
}

fn role_or_blank(id: RoleId?) -> Role {
  if id is some(saved) and book.play.roles.get(saved) is some(role) { return role }
  Role { name: "", minutes_to_dress: 3, minutes_to_undress: 2, known_by: [], usual_actor: none }
}

fn scenes_with(id: RoleId?) -> List<Int> {
  book.play.scenes.filter(scene => scene.roles.any(role => id == role)).map(scene => Int(scene.id))
}

view RoleForm(id: RoleId?, on.close) {
  var name = role_or_blank(id).name
  var dress: ChangeMinutes? = role_or_blank(id).minutes_to_dress
  var undress: ChangeMinutes? = role_or_blank(id).minutes_to_undress
  var usual: Int? = role_or_blank(id).usual_actor.map(actor => Int(actor))
  var known_by = role_or_blank(id).known_by.map(actor => Int(actor))
  var scenes = scenes_with(id)
  var drafts = drafts_of(role_or_blank(id).further_costumes)
  var problem: Text? = none

  live actors = book.play.actors.map((key, actor) => Item { id: Int(key), name: actor.name })
  live all_scenes = book.play.scenes.map(scene => Item { id: Int(scene.id), name: scene.title })

  fn refuse(why: Str) { @problem = why }

  fn set_scenes(chosen: List<Int>) {
    for edit draft in @drafts { draft.scenes.retain(scene => chosen.has(scene)) }
    @scenes = chosen
  }

  fn save() {
    others =
      book.play.roles.keys().filter(other => id != other).map(other => book.play.role_name(other))
    if name_problem(@name, others) is some(why) { return refuse(why) }
    (some(minutes_to_dress), some(minutes_to_undress)) =
      (@dress, @undress) else return refuse(missing_minutes)
    further_costumes = costumes_of(@drafts) catch e { return refuse(e.why) }

    // The usual actor knows the part, whether or not they're listed.
    knowers = (@known_by + [@usual].filter_map(it => it)).map(actor => ActorId(actor))
    role = Role {
      name: unicode.trim(@name),
      minutes_to_dress,
      minutes_to_undress,
      known_by: knowers,
      usual_actor: @usual.map(actor => ActorId(actor)),
      further_costumes,
    }

    (role_id, scene_ids) = (id, @scenes.map(scene => SceneId(scene)))
    book.change(it => edits.save_role(edit it.play, role_id, role, scene_ids))
    on.close()
  }

  <FormDialog
    title={if id is none { "New role" } else { "Edit role" }}
    saved={(role_or_blank(id), scenes_with(id))}
    problem={@problem}
    on.save={save()}
    on.close={on.close()}
  >
    <label>"Name" <input autofocus value={edit @name}/></label>
    <CostumeMinutes dress={edit @dress} undress={edit @undress}/>
    <label>
      "Usual actor"
      <select value={edit @usual}>
        <option value="">"Nobody"</option>
        for actor in @actors key actor.id { <option value="{actor.id}">{actor.name}</option> }
      </select>
    </label>
    <Picker
      label="Also known by"
      items={@actors.filter(actor => @usual != actor.id)}
      chosen={@known_by}
      implied={@actors.filter(actor => @usual == actor.id)}
      on.change={@known_by = value + @known_by.filter(actor => @usual == actor)}
    />
    <Picker label="On stage in" items={@all_scenes} chosen={@scenes} on.change={set_scenes(value)}/>
    <FurtherCostumes
      drafts={edit @drafts}
      scenes={@all_scenes.filter(scene => @scenes.has(scene.id))}
    />
  </FormDialog>
}

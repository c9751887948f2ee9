// The actors, what they know, and how hard each would be to do without.
import fields
import unicode
import extra/data_table
import ../book
import ../names { name_problem }
import ../rules/cast { Cast }
import ../rules/chain { Chain }
import ../rules/edits
import ../rules/play { ActorId, RoleId }
import ../rules/search { look_ahead, shared_effort }
import ../wording
import ./parts { FormDialog, ListHead, Picker, RowButtons, role_items }

data ActorRow { id: Int, name: Text, plays: Text, knows: Text, if_absent: Text }
ActorRow is fields.Fields

const irreplaceable = "Can’t be covered"

fn row_for(id: ActorId) -> ActorRow {
  plays = book.play.roles.keys().filter(role => book.play.roles[role].usual_actor == id)
  ActorRow {
    id: Int(id),
    name: book.play.actor_name(id),
    plays: names_or_nothing(plays),
    knows: names_or_nothing(known_by(id).filter(role => not plays.has(role))),
    if_absent: cost_of_absence(id),
  }
}

fn known_by(actor: ActorId) -> List<RoleId> {
  book.play.roles.keys().filter(role => book.play.knows(actor, role))
}

fn names_or_nothing(roles: [RoleId]) -> Text {
  if roles.is_empty() { "Nothing" } else { wording.role_names(book.play.value, roles) }
}

fn cost_of_absence(actor: ActorId) -> Text {
  chain = Chain(Cast.usual(book.night, [actor]))
  match look_ahead(chain, effort: shared_effort(book.play.actors.size)) {
    :finishes(ending, is_shortest) =>
      capitalized(wording.move_count(ending.moves.size, is_shortest))
    :dead_end => irreplaceable
    :unknown => "Too tangled to tell"
  }
}

fn capitalized(phrase: Str) -> Text { phrase[..1].upper_ascii() + phrase[1..] }

fn counted_in_costs() -> Text? {
  match (book.date.holds.is_empty(), book.date.shorter_times.is_empty()) {
    (true, true) => none
    (false, true) => "holds"
    (true, false) => "shorter times"
    (false, false) => "holds and shorter times"
  }
}

pub view Company() {
  var is_adding = false
  var editing: ActorId? = none

  live columns = [
    data_table.column("name", "Actor"),
    data_table.column("plays", "Usually plays", sortable: false),
    data_table.column("knows", "Also knows", sortable: false),
    data_table.column("if_absent", "If they miss a date", sortable: false),
    data_table.actions_column("Change", width: 104),
  ]
  live rows = book.play.actors.keys().map(id => row_for(id))
  live table = data_table.table(@rows, row => "{row.id}", @columns)

  <ListHead
    summary="The more parts that people know, the shorter the chain when someone’s missing."
    add_label="Add an actor"
    on.add={@is_adding = true}
  />
  <data_table.Table class="panel" table={@table} label="Company" empty="There are no actors yet.">
    view cell(row, field) {
      match field {
        "name" => <b>{row.name}</b>
        "if_absent" => <span class="badge" class.danger={row.if_absent == irreplaceable}>
          {row.if_absent}
        </span>
        "actions" => <RowButtons
          name={row.name}
          on.edit={@editing = ActorId(row.id)}
          on.remove={remove(ActorId(row.id))}
        />
        else => "{@table.cell_text(row, field)}"
      }
    }
  </data_table.Table>
  if @table.page_count > 1 { <data_table.Footer table={@table}/> }
  if counted_in_costs() is some(what) {
    <p>
      <small class="muted">"The cost of an absence counts the {what} at {book.date.place}."</small>
    </p>
  }
  if @is_adding {
    <ActorForm key="new" id={none} on.close={@is_adding = false}/>
  }
  if @editing is some(id) {
    <ActorForm key={id} id={id} on.close={@editing = none}/>
  }
}

fn remove(id: ActorId) {
  book.change(it => it.play.actors.retain((other, _) => other != id))
}

view ActorForm(id: ActorId?, on.close) {
  var name = id.map(actor => book.play.actor_name(actor)) else ""
  var knows: List<Int> = id.map(actor => known_by(actor).map(role => Int(role))) else []
  var problem: Text? = none

  fn save() {
    others = book.play.actors.keys().filter(other => id != other)
    @problem = name_problem(@name, others.map(other => book.play.actor_name(other)))
    if @problem is not none { return }
    (actor, trimmed, roles) = (id, unicode.trim(@name), @knows.map(role => RoleId(role)))
    book.change(it => edits.save_actor(edit it.play, actor, trimmed, roles))
    on.close()
  }

  <FormDialog
    title={if id is none { "New actor" } else { "Edit actor" }}
    saved={id.map(actor => (book.play.actors.get(actor)?.name, known_by(actor)))}
    problem={@problem}
    on.save={save()}
    on.close={on.close()}
  >
    <label>"Name" <input autofocus value={edit @name}/></label>
    <Picker
      label="Parts that they know"
      items={role_items()}
      chosen={@knows}
      on.change={@knows = value}
    />
  </FormDialog>
}

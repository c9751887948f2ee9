// The part of a role's form that has its costumes.
import icons { Icon }
import unicode
import ../minutes_field { MinutesField }
import ../names { name_problem }
import ../rules/play { ChangeMinutes, Costume, SceneId, max_change_minutes }
import ./parts { Item, Picker }

pub const missing_minutes = "Enter both costume times. Either can be 0."

// A further costume as it's being entered. The id lasts only as long as the form.
pub data Draft {
  key id: Int,
  name: Text = "",
  dress: ChangeMinutes? = 3,
  undress: ChangeMinutes? = 2,
  scenes: List<Int> = [],
}

pub data Unfinished { why: Text }

pub fn drafts_of(costumes: [Costume]) -> List<Draft> {
  List.filled_by(costumes.size, at => Draft {
    id: at,
    name: costumes[at].name,
    dress: costumes[at].minutes_to_dress,
    undress: costumes[at].minutes_to_undress,
    scenes: costumes[at].scenes.map(scene => Int(scene)),
  })
}

pub fn costumes_of(drafts: [Draft]) -> List<Costume> {
  var costumes = List<Costume>()
  for at, draft in drafts {
    if name_problem(draft.name, costumes.map(other => other.name)) is some(why) {
      fail Unfinished { why: "{heading(at)}: {why}" }
    }

    (some(minutes_to_dress), some(minutes_to_undress)) = (draft.dress, draft.undress)
      else fail Unfinished { why: "{heading(at)}: {missing_minutes}" }
    costumes.push(Costume {
      name: unicode.trim(draft.name),
      minutes_to_dress,
      minutes_to_undress,
      scenes: draft.scenes.map(scene => SceneId(scene)),
    })
  }

  costumes
}

// The role's first costume is number 1.
fn heading(position: Size) -> Text { "Costume {position + 2}" }

pub view CostumeMinutes(edit dress: ChangeMinutes?, edit undress: ChangeMinutes?) {
  <div class="pair">
    <MinutesField label="Minutes to dress" low={0} high={max_change_minutes} value={edit @dress}/>
    <MinutesField
      label="Minutes to undress"
      low={0}
      high={max_change_minutes}
      value={edit @undress}
    />
  </div>
}

// `scenes` are those that the role is in.
pub view FurtherCostumes(edit drafts: List<Draft>, scenes: List<Item>) {
  fn add() {
    id = (@drafts.map(draft => draft.id).max() else 0) + 1
    @drafts.push(Draft { id })
    Window.focus("costume-{id}")
  }

  fn remove(id: Int) {
    @drafts.retain(draft => draft.id != id)
    Window.focus("add-costume")
  }

  // A role wears one costume in a scene, so choosing this one takes the scene from any other.
  fn wear(id: Int, chosen: List<Int>) {
    for edit draft in @drafts {
      if draft.id == id {
        draft.scenes = copy chosen
      } else {
        draft.scenes.retain(scene => not chosen.has(scene))
      }
    }
  }

  for at, draft in @drafts {
    <fieldset>
      <legend>{heading(at)}</legend>
      <div class="named">
        <label>
          "Costume’s name" <input id="costume-{draft.id}" value={edit @drafts[at].name}/>
        </label>
        <button
          type="button"
          class="ghost icon"
          aria-label="Remove {heading(at)}"
          on.click={remove(draft.id)}
        >
          <Icon name={icons.trash_2}/>
        </button>
      </div>
      <CostumeMinutes dress={edit @drafts[at].dress} undress={edit @drafts[at].undress}/>
      <Picker
        label="Worn in"
        items={scenes}
        chosen={draft.scenes}
        on.change={wear(draft.id, value)}
      />
    </fieldset>
  }
  <div class="row">
    <button type="button" id="add-costume" on.click={add()}>
      <Icon name={icons.plus}/>"Add a costume"
    </button>
    <small class="muted">"The first is worn wherever no other is chosen."</small>
  </div>
}

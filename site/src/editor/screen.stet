// The screen where the play is entered.
import widgets/tabs
import ../book
import ../rules/cast { Cast }
import ../wording
import ./company { Company }
import ./files { FileButtons }
import ./roles { Roles }
import ./scenes { Scenes }
import ./tour { Tour }

pub table Part | label: Str {
  scenes       | "Scenes"
  roles        | "Roles"
  company      | "Company"
  tour         | "Tour dates"
}

pub view Editor(edit part: Part) {
  <div class="editor">
    <header class="screen-head">
      <hgroup>
        <p class="eyebrow">"The play"</p>
        <h1>{book.play.title}</h1>
      </hgroup>
      <FileButtons/>
    </header>
    <UsualCastWarning/>
    <tabs.Tabs
      id="parts"
      aria-label="Parts of the play"
      items={Part.all}
      selected={@part}
      on.select={@part = value}
    >
      view label(it) { {it.label} }
    </tabs.Tabs>
    <tabs.Panel id="parts">
      match @part {
        :scenes => <Scenes/>
        :roles => <Roles/>
        :company => <Company/>
        :tour => <Tour/>
      }
    </tabs.Panel>
  </div>
}

// An edit can spoil the usual cast, which would otherwise show only as an empty role on each date.
view UsualCastWarning() {
  cast = Cast.usual(book.play, [])

  for id in cast.empty_roles() key id {
    if wording.why_unplayable(cast.play.value, id) is some(why) {
      <p class="alert warning" role="status">"{why} Nobody can play it, so it’s left empty."</p>
      continue
    }
    actor = cast.play.roles[id].usual_actor else continue
    <p class="alert warning" role="status">
      "{cast.play.actor_name(actor)} can’t play {cast.play.role_name(id)} as well as {wording.role_names(cast.play.value, cast.must_give_up(actor, id))}, so it’s left empty."
    </p>
  }
}

// The chain so far, and what's left to do.
import icons { Icon }
import ../book
import ../rules/advice { forecast }
import ../rules/chain { Choice, Move }
import ../rules/rescue
import ../rules/search { look_ahead }
import ../wording { move_count, why_unplayable }
import ./center
import ./covers
import ./hold_offers { SavingHolds, ShorteningHold }
import ./links { ActorLink, RoleLink }
import ./timing_lists { TimingLists }

pub view Ledger() {
  moves = book.chain.moves
  empty = book.chain.cast.empty_roles()
  set_aside = book.date.count_set_aside(book.chain)

  <aside id="ledger" class="ledger" aria-label="The chain" tabindex="-1">
    <header>
      <h2>"The chain"</h2>
      if moves.size + set_aside > 0 {
        <button class="ghost small" on.click={keep_moves(0)}>"Start over"</button>
      }
    </header>
    if moves.is_empty() {
      <p class="muted">
        if empty.is_empty() {
          "Nothing needs recasting."
        } else {
          "Choose a cover. If that makes a clash, the role that they give up is next."
        }
      </p>
    }
    <ol>
      for position, move in moves key move.role { <Link position={position} move={move}/> }
    </ol>
    if set_aside > 0 {
      <p class="muted">
        "{set_aside.with_noun("earlier move doesn’t", "earlier moves don’t")} fit any more."
      </p>
    }
    <TimingLists/>
    if not empty.is_empty() {
      <div class="to-fill">
        <h3 class="eyebrow">"Still empty"</h3>
        for role in empty key role { <RoleLink id={role}/> }
      </div>
      <Forecast/>
    }
  </aside>
}

view Link(position: Size, move: Move) {
  <li>
    <div>
      <p class="takes"><ActorLink id={move.actor}/> " takes " <RoleLink id={move.role}/></p>
      if move.taken_from is some(actor) {
        <p class="gives muted">"from " <ActorLink id={actor}/></p>
      }
      for role in move.gave_up key role {
        <p class="gives muted">"and gives up " <RoleLink id={role}/></p>
      }
    </div>
    <button
      class="ghost icon small"
      aria-label="Take back move {position + 1}"
      data-tip="Take back this move, and those after it"
      on.click={keep_moves(position)}
    >
      <Icon name={icons.undo_2}/>
    </button>
  </li>
}

view Forecast() {
  live own_outlook = look_ahead(book.chain)
  live outlook = forecast(@own_outlook, covers.offers)

  <div class="forecast" class.stuck={@outlook is :dead_end} role="status">
    match @outlook {
      :finishes(ending, is_shortest) => {
        more = ending.moves.size - book.chain.moves.size
        <p>"It can be finished in {move_count(more, is_shortest)}."</p>
        <button on.click={show_chain(ending.choices())}>
          <Icon name={icons.wand_sparkles}/>"Finish it for me"
        </button>
        if book.chain.moves.is_empty() { <ShorteningHold moves={more}/> }
      }
      :dead_end => <WayOut/>
      :unknown => <p>
        "There are too many ways to try them all. Make a move, and the rest may become clear."
      </p>
    }
  </div>
}

view WayOut() {
  if rescue.wrong_turn(book.chain) is some(position) {
    <p>"There’s no way to finish the chain after move {position + 1}."</p>
    <button on.click={keep_moves(position)}>"Go back to before move {position + 1}"</button>
  } else {
    <p><b>"No chain can cover this date."</b></p>
    for role in book.chain.cast.empty_roles() key role {
      if why_unplayable(book.night.value, role) is some(why) { <p>{why}</p> }
    }
    <SavingHolds/>
    lessons = rescue.lessons(book.chain)
    for lesson in lessons.found key lesson.role {
      <p>
        "If {book.play.actor_name(lesson.actor)} learned {book.play.role_name(lesson.role)}, {move_count(lesson.moves, lesson.is_shortest)} would do it."
      </p>
    }
    if lessons.may_have_missed {
      <p>"There are too many ways to try them all, so a lesson may have been missed."</p>
    }
  }
}

fn keep_moves(count: Size) {
  var choices = book.chain.choices()
  choices.truncate(count)
  show_chain(choices)
}

fn show_chain(choices: List<Choice>) {
  book.set_choices(choices)
  center.show_stage()
}

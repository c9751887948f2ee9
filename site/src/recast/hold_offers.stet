// The holds that the forecast advises, and the button that takes them.
import icons { Icon }
import ../book
import ../rules/hold_advice { Plan, hold_to_shorten, holds_to_save }
import ../wording { move_count }
import ./center

// No chain can cover the date.
pub view SavingHolds() {
  live advice = holds_to_save(book.chain)

  if @advice.plan is some(plan) {
    <Offer plan={plan} is_shortest={not @advice.stopped_early}/>
    if @advice.stopped_early { <MayHaveMissed what="better holds"/> }
  } else if @advice.stopped_early {
    <MayHaveMissed what="holds that would save it"/>
  } else {
    <p>"No holds would save it."</p>
  }
}

// The chain has no moves yet, and the forecast has this many.
pub view ShorteningHold(moves: Int) {
  live advice = hold_to_shorten(book.chain, moves)

  if @advice.plan is some(plan) {
    // Another offer may follow this one. With a button of its own, a double click can't take both.
    <Offer key={plan.moves} plan={plan} is_shortest={not @advice.stopped_early}/>
    if @advice.stopped_early { <MayHaveMissed what="a better hold"/> }
  } else if @advice.stopped_early {
    <MayHaveMissed what="a hold that would shorten the chain"/>
  }
}

view MayHaveMissed(what: Str) {
  <p>"There are too many ways to try them all, so {what} may have been missed."</p>
}

view Offer(plan: Plan, is_shortest: Bool) {
  outcome = if plan.moves == 0 {
    "the usual cast can go on"
  } else {
    "{move_count(plan.moves, is_shortest)} would do it"
  }

  <p>"Hold {minutes_added(plan)}, and {outcome}."</p>
  <button
    on.click={
      book.hold_the_show(plan.holds)
      center.follow_chain()
      center.show_stage()
    }
  >
    <Icon name={icons.timer}/>"Hold the show"
  </button>
}

// Such as "3 more min after The Gong and 1 min after The Shrine". The last has no comma before it,
// since the sentence goes on with one.
fn minutes_added(plan: Plan) -> Text {
  var parts = List<Text>()
  for scene in book.night.scenes {
    held = book.night.hold_after(scene.id)
    added = (plan.holds.get(scene.id) else 0) - held
    if added > 0 {
      parts.push("{added} {if held > 0 { "more " } else { "" }}min after {scene.title}")
    }
  }

  last = parts.pop() else panic("a plan adds some minutes")
  if parts.is_empty() { last } else { "{parts.join(", ")} and {last}" }
}

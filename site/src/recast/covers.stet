// The covers that are offered for an empty role.
import icons { Icon }
import ../book
import ../rules/advice { Offer, Prospect, offers_for }
import ../rules/chain { Choice }
import ../rules/doubling { Clash, find_clash, own_rush }
import ../rules/play { ActorId, RoleId }
import ../wording { rushed_change }
import ./center
import ./links { ActorLink, RoleLink }
import ./orbit { Card, Thread, Wing }
import ./timeline { Overlay }

// The forecast reads these too. While no empty role is centered, they're for the chain's next one.
pub live offers: List<Offer> = @role_on_offer.map(role => offers_for(book.chain, role)) else []

live role_on_offer: RoleId? = match center.subject {
  some(:role(id)) if not book.chain.cast.players.has(id) => id
  else => book.chain.next_role()
}

// The role is the centered one, and is empty.
pub view Covers(role: RoleId) {
  <Wing
    side={:right}
    title="Who can cover"
    threads={@offers.map(offer => thread_of(offer, @offers))}
    if_empty={
      if own_rush(book.night.value, role) is none {
        "Nobody on the bus knows this part."
      } else {
        "Nobody can play this part until its change has time."
      }
    }
  >
    for offer in @offers {
      <Cover role={role} offer={offer} thread={thread_of(offer, @offers)}/>
    }
  </Wing>
}

fn thread_of(offer: Offer, offers: [Offer]) -> Thread {
  if offer.is_promising(offers) { return :bright }
  if offer.prospect is :dead_end | :tied_up { :faint } else { :plain }
}

view Cover(role: RoleId, offer: Offer, thread: Thread) {
  given_up = book.chain.cast.must_give_up(offer.actor, role)

  <Card thread={thread}>
    <div class="offer">
      <ActorLink id={offer.actor}/>
      <span class="mark" data-thread={thread}>
        if thread == :bright {
          <Icon name={icons.star} role="img" aria-label="Promising"/>
        }
        {describe(offer.prospect)}
      </span>
      if offer.prospect != :tied_up {
        <button
          class="small choose"
          aria-label="Choose {book.play.actor_name(offer.actor)}"
          on.click={choose(offer.actor, role)}
        >
          "Choose"
        </button>
      }
    </div>
    <Overlay actor={offer.actor} role={role} given_up={given_up}/>
    if given_up.is_empty() {
      <p class="cost success">"No clash, and time for every change."</p>
    }
    for other in given_up key other {
      was_chosen = book.chain.move_into(other) is not none
      if offer.prospect == :tied_up and not was_chosen { continue }
      clash = find_clash(book.night.value, role, other) else continue
      <p class="cost">
        if not was_chosen {
          "Gives up "
        } else if book.chain.cast.is_covered(other) {
          "Already covers "
        } else {
          "Already chosen for "
        }
        <RoleLink id={other}/>
        " "
        <span class="muted">{explain(clash)}</span>
      </p>
    }
  </Card>
}

fn choose(actor: ActorId, role: RoleId) {
  book.set_choices(book.chain.choices() + [Choice { role, actor }])
  center.show_stage()
}

fn describe(prospect: Prospect) -> Text {
  match prospect {
    :finishes(0, _) => "Finishes the chain"
    :finishes(more, true) => "Then {more.with_noun("more move", "more moves")}"
    :finishes(more, false) => "Then at most {more.with_noun("more move", "more moves")}"
    :unknown => "Too tangled to tell"
    :dead_end => "Dead end"
    :tied_up => "Tied up"
  }
}

fn explain(clash: Clash) -> Text {
  match clash {
    :together(scene) => "Both are on in {book.play.scenes[scene].title}."
    :rushed(rush) => "The {rushed_change(book.play.value, rush)}"
  }
}

import ./cast { Cast }
import ./chain { Chain, Choice }
import ./sample { Member, Part, goat_play }

// A chain in the sample play.
pub fn chain_of(absent: [Member], choices: [(Member, Part)]) -> Chain {
  Chain.replay(
    Cast.usual(Frozen.of(goat_play()), absent.map(member => member.id())),
    choices.map(((member, part)) => Choice { role: part.id(), actor: member.id() }),
  )
}

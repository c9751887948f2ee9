// Looks for a cast and its holds together. It follows clashes as a chain does, except that a clash
// which only lacks minutes can be paid for with holds. No claim rests on it, since its answer is
// checked by making the moves.
import ./cast { Cast }
import ./chain { Chain }
import ./play { ActorId, Play, RoleId }
import ./shortfalls {
  Shortfall, least_holds, least_single_hold, room_for_holds, shortfalls_between, usual_after,
}
import ./track { Appearance, appearances_of }

const max_minutes_to_shorten = 5

// A date is saved by any holds at all. A chain is shortened by one short hold.
pub type Goal = save_date | shorten_chain(from_moves: Int)

// `added` has the minutes for each scene but the last.
pub data Proposal { added: List<Size>, players: Map<RoleId, ActorId> }

// The lowest is the best. Deciding one more role never lowers it, so it's also a bound.
type Rank = (Int, Int, List<Size>)

fn Goal.rank(self, added: [Size], moves: Int) -> Rank {
  match self {
    :save_date => (added.sum(), moves, added)
    :shorten_chain(_) => (moves, added.sum(), added)
  }
}

fn Goal.least(self, shortfalls: [Shortfall], room: [Size]) -> List<Size>? {
  match self {
    :save_date => least_holds(shortfalls, room)
    :shorten_chain(_) => least_single_hold(shortfalls, room)
  }
}

// A cast that's partly decided. A role that's neither decided nor open stays with its usual actor.
// `added` is the least that makes up the shortfalls.
data Draft {
  decided: Map<RoleId, ActorId>,
  open: List<RoleId>,
  shortfalls: List<Shortfall>,
  added: List<Size>,
  moves: Int,
}

// One way to fill an open role, with the shortfalls that it brings.
data Option { actor: ActorId, shortfalls: List<Shortfall>, added: List<Size>, is_move: Bool }

pub type HoldSearch {
  pub readonly best: Proposal? = none,
  pub readonly stopped_early: Bool = false,
  goal: Goal,
  to_beat: Rank? = none,
  effort_left: Int,
  usual: Cast,
  room: List<Size>,
  covers: Map<RoleId, List<ActorId>>,
  appearances: Map<RoleId, List<Appearance>>,
  // Who may have each role without a move.
  keepers: Map<RoleId, ActorId>,
  pairs: Map<(RoleId, RoleId), List<Shortfall>?> = Map(),
}

// `usual` is the usual cast with the date's holds, and `roomiest` is that with the longest ones.
pub fn HoldSearch.run(goal: Goal, usual: Cast, roomiest: Cast) -> HoldSearch {
  play = usual.play.value
  ids = play.roles.keys()
  var search = HoldSearch {
    goal,
    effort_left: effort_for_holds(play),
    usual,
    room: room_for_holds(play),
    covers: Map.of(ids, role => (role, roomiest.covers_for(role))),
    appearances: Map.of(ids, role => (role, appearances_of(play, role))),
    keepers: keepers_of(usual, roomiest),
  }

  if goal is :shorten_chain(moves) {
    search.to_beat = goal.rank([], moves)
    for edit minutes in search.room { minutes = min(minutes, max_minutes_to_shorten) }
  }

  // A role's own changes need their time whoever plays it.
  own = ids.flat_map(role => search.shortfalls_of(role, role) else panic("it's one role"))
  if goal.least(own, search.room) is some(added) {
    search.explore(Draft {
      decided: Map(),
      open: usual.empty_roles(),
      shortfalls: own,
      added,
      moves: 0,
    })
  }

  search
}

// If the longest holds leave the usual cast as it is, so do any. Otherwise holds may give a role
// back to its usual actor.
fn keepers_of(usual: Cast, roomiest: Cast) -> Map<RoleId, ActorId> {
  var keepers = copy usual.players
  if usual.players == roomiest.players { return keepers }
  for id, role in usual.play.roles {
    if role.usual_actor is some(actor) { keepers[id] = actor }
  }

  keepers
}

// A try is one actor for one role. These take about 0.1 s, and are enough for any absences in the
// sample. A larger play's tries are slower, so it gets fewer.
fn effort_for_holds(play: Play) -> Int {
  sample_size = 20 + 12
  200_000 * sample_size / max(play.roles.size + play.scenes.size, sample_size)
}

fn HoldSearch.spend(edit self, effort: Int) -> Bool {
  if @effort_left < effort { @stopped_early = true }
  @effort_left -= effort
  not @stopped_early
}

fn HoldSearch.could_win(self, added: [Size], moves: Int) -> Bool {
  best = @to_beat else return true
  @goal.rank(added, moves) < best
}

fn HoldSearch.shortfalls_of(edit self, a: RoleId, b: RoleId) -> List<Shortfall>? {
  if not @pairs.has((a, b)) {
    @pairs[(a, b)] = shortfalls_between(@usual.play.value, @appearances[a], @appearances[b])
  }

  @pairs[(a, b)]
}

fn HoldSearch.explore(edit self, draft: Draft) {
  // The role that has the fewest options is the quickest to show a dead end.
  var tightest: (RoleId, List<Option>)? = none, least_moves = draft.moves
  for role in draft.open {
    covers = copy @covers[role]
    options = covers.filter_map(actor => @option(draft, role, actor))
    if options.is_empty() { return }
    if options.all(it => it.is_move) { least_moves += 1 }
    if tightest is some((_, fewest)) and fewest.size <= options.size { continue }
    tightest = (role, options)
  }

  (role, options) = tightest else return @settle(draft, @room)
  for it in options.sorted_by(it => @goal.rank(it.added, if it.is_move { 1 } else { 0 })) {
    if @stopped_early { return }
    if @could_win(it.added, least_moves) { @explore(@decide(draft, role, it)) }
  }
}

fn HoldSearch.option(edit self, draft: Draft, role: RoleId, actor: ActorId) -> Option? {
  if not @spend(1) { return none }
  var shortfalls = List<Shortfall>()
  for other, player in draft.decided {
    if player == actor { shortfalls.extend(try @shortfalls_of(role, other)) }
  }

  added = if shortfalls.all(it => draft.added[it.leaves..it.enters].sum() >= it.minutes) {
    draft.added
  } else {
    // In a very rushed play, this is most of a try's work.
    if not @spend((draft.shortfalls.size + shortfalls.size) / 10) { return none }
    try @goal.least(draft.shortfalls + shortfalls, @room)
  }

  is_move = @keepers.get(role) != actor
  if not @could_win(added, draft.moves + (if is_move { 1 } else { 0 })) { return none }
  Option { actor, shortfalls, added, is_move }
}

// Any of the actor's usual roles that clash are opened, and they may yet keep them with a hold.
fn HoldSearch.decide(edit self, draft: Draft, role: RoleId, choice: Option) -> Draft {
  var next = copy draft
  next.decided[role] = choice.actor
  next.open.retain(other => other != role)
  next.shortfalls.extend(choice.shortfalls)
  next.added = choice.added
  if choice.is_move { next.moves += 1 }
  for other in @usual.roles_of(choice.actor) {
    if next.decided.has(other) or next.open.has(other) { continue }
    if @shortfalls_of(role, other) != some([]) { next.open.push(other) }
  }

  next
}

// Counts the moves to a full cast. Where holds can change the usual cast, other holds than the
// least may take fewer moves. Each of those is tried under the first scene where it has more.
fn HoldSearch.settle(edit self, draft: Draft, room: [Size]) {
  if not @could_win(draft.added, draft.moves) or not @spend(10 * @covers.size) { return }
  var players = copy @usual.players
  for role, actor in draft.decided { players[role] = actor }
  ending =
    Chain.leading_to(players, usual_after(@usual, draft.added)) else panic("nothing lacks time")
  if @could_win(draft.added, ending.moves.size) {
    @best = Proposal { added: draft.added, players }
    @to_beat = @goal.rank(draft.added, ending.moves.size)
  }

  var left: List<Size> = room, other = copy draft
  for position, minutes in draft.added {
    if not @could_win(draft.added, draft.moves) or not @spend(1) { return }
    other.shortfalls.push(Shortfall {
      leaves: position,
      enters: position + 1,
      minutes: minutes + 1,
    })

    if @goal.least(other.shortfalls, left) is some(added) {
      other.added = added
      @settle(other, left)
    }

    _ = other.shortfalls.pop()
    left[position] = minutes
  }
}

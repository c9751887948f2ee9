import random
import ./play { SceneId }
import ./sample { Member, Part, goat_play, goat_tour }

test "the clock runs past midnight, and back before it" {
  var date = copy goat_tour().dates[DateId(1)]
  date.curtain = time.TimeOfDay { hour: 23, minute: 30, second: 0, ms: 0 }
  expect [0, 29, 35].map(minutes => date.clock(minutes)) == ["23:30", "23:59", "00:05"]
  date.curtain.hour = 0
  expect date.clock(-31) == "23:59"
}

test "a date's night goes by its shorter times and its holds" {
  var date = copy goat_tour().dates[DateId(2)]
  date.shorter_times[SceneId(10)] = 12
  date.holds[SceneId(10)] = 2
  night = date.chain(Frozen.of(goat_play())).cast.play
  expect [night.start_of(9), night.end_of(9), night.start_of(10), night.running_minutes()].map(
    minutes => date.clock(minutes)
  ) == ["20:26", "20:38", "20:40", "21:02"]
}

test "dates are in order of their day, and then their curtain" {
  var tour = goat_tour()
  tour.dates[DateId(4)].day = tour.dates[DateId(1)].day
  expect tour.dates_in_order() == [4, 1, 2, 3].map(id => DateId(id))
}

fn who_missed(date: TourDate) -> List<Int> { date.absent.map(actor => Int(actor)).sorted() }

fn tap(edit date: TourDate, play: Frozen<Play>, actor: ActorId) {
  date.set_absent(play, actor, not date.absent.has(actor))
}

fn cover_at_random(edit date: TourDate, play: Frozen<Play>, edit rng: random.Rng) {
  for _ in 0..rng.below(6) {
    chain = date.chain(play)
    role = chain.next_role() else return
    covers = chain.cast.covers_for(role).filter(actor => chain.can_cover(actor, role))
    if covers.is_empty() { return }
    date.set_choices(chain.choices() + [Choice { role, actor: covers[rng.below(covers.size)] }])
  }
}

// The sample, except that a few roles may have no usual actor.
fn edited_play(edit rng: random.Rng) -> Frozen<Play> {
  var play = goat_play()
  for _ in 0..rng.below(3) {
    play.roles[Part.all[rng.below(Part.all.size)].id()].usual_actor = none
  }

  Frozen.of(play)
}

test "a move comes back only for absences that it has stood for" (seed: u32) {
  var rng = random.new(seed), play = Frozen.of(goat_play())
  var date = copy goat_tour().dates[DateId(2)], stood = Set<(Choice, List<Int>)>()
  few = List.filled_by(3, _ => Member.all[rng.below(Member.all.size)].id())
  for _ in 0..20 {
    if rng.below(2) == 0 { cover_at_random(edit date, play, edit rng) }
    before = date.chain(play).choices()
    for move in before { stood.add((move, who_missed(date))) }
    if rng.below(4) == 0 {
      play = edited_play(edit rng)
    } else {
      tap(edit date, play, few[rng.below(few.size)])
    }

    for move in date.chain(play).choices() {
      expect before.has(move) or stood.has((move, who_missed(date)))
    }
  }
}

test "a tap leaves the moves that still fit, and reversing it brings back the rest" (seed: u32) {
  var rng = random.new(seed), date = copy goat_tour().dates[DateId(2)]
  play = Frozen.of(goat_play())
  for _ in 0..4 {
    tap(edit date, play, Member.all[rng.below(Member.all.size)].id())
    cover_at_random(edit date, play, edit rng)
    before = date.chain(play).choices()
    date.set_choices(before)
    actor = Member.all[rng.below(Member.all.size)].id()
    for _ in 0..2 {
      tap(edit date, play, actor)
      expect date.chain(play).choices()
        == Chain.replay(Cast.usual(play, date.absent), before).choices()
      tap(edit date, play, actor)
      expect date.chain(play).choices() == before
    }
  }
}

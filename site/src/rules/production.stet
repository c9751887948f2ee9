// All that's saved: the play, and the dates of its tour.
import json { Json }
import time
import ./cast { Cast, is_usual }
import ./chain { Chain, Choice }
import ./endings { continues }
import ./play { ActorId, Holds, Play, RoleId, Scene, SceneMinutes, ShorterTimes, minutes_before }
import ./replays { choices_in, none_is_set_aside, those_that_fit }

pub type DateId = distinct Int

// A date's `absent` and `choices`, as they were before a tap on the bus set some moves aside.
pub data BeforeTap { absent: List<ActorId>, choices: List<Choice> }

// A date keeps only what was chosen. Its cast is worked out from the play as it is now, so no edit
// to the play can leave a saved cast that breaks the rules.
//
// Its saved moves are `choices` and `before_tap` together. They're two fields because that's the
// saved form. A move that doesn't fit is set aside, in a place that depends on what did it.
// - After an edit it stays in `choices`, and every replay tries it again. So it returns when the
//   edit is reversed.
// - After a tap on the bus it's only in `before_tap`, since a replay could bring it back for
//   someone else's absence. It returns if the next tap reverses that one.
// Other files change them only through the functions below, which keep the two in step.
pub data TourDate {
  place: Text,
  day: time.Date,
  curtain: time.TimeOfDay,
  absent: List<ActorId> = [],
  choices: List<Choice> = [],
  holds: Holds = Map(),
  shorter_times: ShorterTimes = Map(),
  before_tap: BeforeTap? = none,
}

pub data Production { play: Play, dates: Map<DateId, TourDate> } where dates.size >= 1

pub Production is Json

pub fn Production.dates_in_order(self) -> List<DateId> {
  @dates.keys()
    .sorted_by(id => (@dates[id].day.day_number(), @dates[id].curtain.ms_since_midnight()))
}

// `night` is the play with the date's holds and running times, and with no other change.
pub spec fn is_night_of(night: Play, play: Play, date: TourDate) -> Bool {
  identical(night, Play { ..play, scenes: night.scenes, holds: date.holds })
    and night.scenes.size == play.scenes.size
    and every position, scene in play.scenes {
      night.scenes[position]
        == Scene { ..scene, minutes: date.shorter_times.get(scene.id) else scene.minutes }
    }
}

// How long one of the play's scenes runs on this date.
pub fn TourDate.minutes_for(self, scene: Scene) -> SceneMinutes {
  @shorter_times.get(scene.id) else scene.minutes
}

pub fn TourDate.chain(self, play: Frozen<Play>) -> Chain {
  claim is_night_of(result.cast.play.value, play.value, self)
  claim result.cast.absent == @absent
  claim is_usual(result.start.value)
  claim choices_in(result.moves) == those_that_fit(result.start.value, @choices)

  scenes = play.scenes.map(scene => Scene { ..scene, minutes: @minutes_for(scene) })
  night = Frozen.of(Play { ..play.value, scenes, holds: @holds })
  Chain.replay(Cast.usual(night, @absent), @choices)
}

// Nobody is given a time from the play where the date has its own. The chart and the sheets take
// theirs from these.
pub proof fn clock_follows_running_times(date: TourDate, play: Frozen<Play>, position: Size) {
  require position < play.scenes.size

  spec night = date.chain(play).cast.play.value
  spec scene = play.scenes[position]
  spec starts = play.scenes[..position].sum(it => date.shorter_times.get(it.id) else it.minutes)
    + play.scenes[..position].sum(it => date.holds.get(it.id) else 0)
  claim minutes_before(night, position) == starts
  claim night.scenes[position].minutes == (date.shorter_times.get(scene.id) else scene.minutes)
}

// A date saves only a chain's choices, and that loses nothing. So "Finish it for me" does finish
// it.
pub proof fn saved_chain_comes_back(
  date: TourDate,
  play: Frozen<Play>,
  saved: TourDate,
  chain: Chain,
) {
  require continues(chain, date.chain(play))
  require saved.absent == date.absent and identical(saved.holds, date.holds)
  require saved.shorter_times == date.shorter_times
  require saved.choices == choices_in(chain.moves)
  claim choices_in(saved.chain(play).moves) == choices_in(chain.moves)
  claim every role: RoleId {
    saved.chain(play).cast.players.get(role) == chain.cast.players.get(role)
  }

  none_is_set_aside(chain.start.value, saved.choices)
}

// Any moves that were set aside are forgotten.
pub fn TourDate.set_choices(edit self, take choices: List<Choice>) {
  (@choices, @before_tap) = (choices, none)
}

// Forgets the moves of any other actor or role. Those from before a tap come back together or not
// at all, so they're all forgotten if they or their absences mention one.
pub fn TourDate.keep_moves_among(edit self, actors: [ActorId], roles: [RoleId]) {
  @choices.retain(choice => actors.has(choice.actor) and roles.has(choice.role))
  tap = @before_tap else return
  is_intact = tap.absent.all(actor => actors.has(actor))
    and tap.choices.all(choice => actors.has(choice.actor) and roles.has(choice.role))
  if not is_intact { @before_tap = none }
}

// `chain` is this date's. The moves from before a tap include those that still stand.
pub fn TourDate.count_set_aside(self, chain: Chain) -> Int {
  (@before_tap?.choices.size else @choices.size) - chain.moves.size
}

pub fn TourDate.has_same_moves(self, other: TourDate) -> Bool {
  @choices == other.choices and @before_tap == other.before_tap
}

// Only the saved moves may have changed.
pub spec fn is_same_but_for_moves(after: TourDate, before: TourDate) -> Bool {
  identical(after, TourDate { ..before, choices: after.choices, before_tap: after.before_tap })
}

spec fn are_same_actors(a: [ActorId], b: [ActorId]) -> Bool {
  every actor: ActorId { a.has(actor) == b.has(actor) }
}

pub fn TourDate.set_absent(edit self, play: Frozen<Play>, actor: ActorId, is_absent: Bool) {
  claim every other: ActorId {
    @absent.has(other) == if other == actor { is_absent } else { (old @absent).has(other) }
  }

  claim is_same_but_for_moves(self, TourDate { ..old self, absent: @absent })

  // The saved moves come back if this reverses the last tap. Otherwise the date has just those that
  // stood until now and still fit, so none comes back for a different absence.
  claim if old @before_tap is some(earlier) and are_same_actors(earlier.absent, @absent) {
    @choices == earlier.choices and @before_tap is none
  } else {
    spec standing = choices_in((old self).chain(play).moves)
    @choices == those_that_fit(@chain(play).start.value, standing)
      and if @choices == old @choices {
        @before_tap is none
      } else {
        @before_tap == BeforeTap { absent: old @absent, choices: old @choices }
      }
  }

  before = BeforeTap { absent: @absent, choices: @choices }
  standing = @chain(play).choices()
  @absent.retain(other => other != actor)
  if is_absent { @absent.push(actor) }
  if @before_tap is some(earlier)
      and earlier.absent.all(other => @absent.has(other))
      and @absent.all(other => earlier.absent.has(other)) {
    return @set_choices(earlier.choices)
  }

  @set_choices(standing)
  @choices = @chain(play).choices()
  if @choices != before.choices { @before_tap = before }
}

// The time on a 24-hour clock, this many minutes after the curtain.
pub spec fn time_at(date: TourDate, minutes: Int) -> Str {
  spec minute = date.curtain.minute + minutes
  spec hour = date.curtain.hour + minute.floor_div(60)
  "{two_digits(hour.floor_mod(24))}:{two_digits(minute.floor_mod(60))}"
}

spec fn two_digits(number: Int) -> Str {
  if number < 10 { "0{number}" } else { "{number}" }
}

pub fn TourDate.clock(self, minutes: Int) -> Text {
  claim result == time_at(self, minutes)

  of_day = (@curtain.hour * 60 + @curtain.minute + minutes).floor_mod(24 * 60)
  "{(of_day / 60).zero_pad(2)}:{(of_day % 60).zero_pad(2)}"
}

// All that's saved: the play, and the dates of its tour.
import json { Json }
import time
import ./cast { Cast }
import ./chain { Chain, Choice }
import ./play { ActorId, Play }

pub type DateId = distinct Int

// A date keeps only what was chosen. Its cast is worked out from the play as it is now, so no edit
// to the play can leave a saved cast that breaks the rules.
pub data TourDate {
  place: Text,
  day: time.Date,
  curtain: time.TimeOfDay,
  absent: List<ActorId> = [],
  choices: List<Choice> = [],
}

pub data Production { play: Play, dates: Map<DateId, TourDate> } where dates.size >= 1

pub Production is Json

pub fn Production.dates_in_order(self) -> List<DateId> {
  @dates.keys()
    .sorted_by(id => (@dates[id].day.day_number(), @dates[id].curtain.ms_since_midnight()))
}

pub fn TourDate.chain(self, play: Frozen<Play>) -> Chain {
  Chain.replay(Cast.usual(play, @absent), @choices)
}

pub fn TourDate.set_absent(edit self, actor: ActorId, is_absent: Bool) {
  @absent.retain(other => other != actor)
  if is_absent { @absent.push(actor) }
}

// The time on a 24-hour clock, this many minutes after the curtain.
pub fn TourDate.clock(self, minutes: Int) -> Text {
  of_day = (@curtain.hour * 60 + @curtain.minute + minutes).floor_mod(24 * 60)
  "{(of_day / 60).zero_pad(2)}:{(of_day % 60).zero_pad(2)}"
}

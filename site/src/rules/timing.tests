import ./chain { Chain, Choice }
import ./doubling { Rush }
import ./examples { holds_after, play_with_costume }
import ./sample { Member, Part, goat_tour }

const ife = DateId(1)
const benin = DateId(2)

fn run(edit tour: Production, id: DateId, title: Str, minutes: SceneMinutes) -> Refusal? {
  position = tour.play.scenes.find_where(scene => scene.title == title) else panic("no such scene")
  save_running_time(edit tour, id, position, minutes)
}

fn chain_at(tour: Production, id: DateId) -> Chain { tour.dates[id].chain(Frozen.of(tour.play)) }

fn choice(member: Member, part: Part) -> Choice { Choice { role: part.id(), actor: member.id() } }

test "a time is saved on its own date, and the play's own time removes it" {
  var tour = goat_tour(), expected = goat_tour()
  expected.dates[benin].shorter_times[SceneId(7)] = 11
  expect run(edit tour, benin, "Interval", 11) is none and tour == expected
  expect run(edit tour, benin, "Interval", 16) == some(:longer_than_play) and tour == expected
  expect run(edit tour, benin, "Interval", 15) is none and tour == goat_tour()
}

test "a refusal names the change that would lack the most" {
  var tour = goat_tour()

  // Ibrahim needs 5 minutes of The Shrine, and Ngozi, who is listed after him, needs 7.
  expect run(edit tour, benin, "The Shrine", 1) is some(:rushed(actor, Rush { needs: 7, .. }))
    and actor == Member.ngozi.id()
}

test "exactly enough time for a change is enough, and a hold counts" {
  var tour = goat_tour()
  expect run(edit tour, benin, "The Drums", 8) is none
  expect run(edit tour, benin, "The Drums", 7) == some(:rushed(Member.adaeze.id(), Rush {
    from: Part.constable.id(),
    to: Part.queen.id(),
    leaves: 9,
    enters: 11,
    has: 7,
    needs: 8,
  }))

  expect tour.dates[benin].shorter_times.get(SceneId(11)) == 8
  tour.dates[benin].holds = holds_after([("The Trial", 1)])
  expect run(edit tour, benin, "The Drums", 7) is none
}

test "a change within a role keeps its time too" {
  play = play_with_costume(:governor, "agbada", 27, 1, ["The Festival"])
  var tour = Production { ..goat_tour(), play }
  expect run(edit tour, benin, "The Trial", 14) is none
  expect run(edit tour, benin, "The Trial", 13) is some(:rushed(_, Rush { has: 29, needs: 30, .. }))
}

// Tunde needs 8 minutes of the interval to go from Lorry Driver to Governor.
test "a change that nobody makes on that date doesn't stand in the way" {
  var tour = goat_tour()
  expect run(edit tour, benin, "Interval", 7) is some(:rushed(_, _))
  expect run(edit tour, ife, "Interval", 7) is none
}

test "an actor keeps a usual role that now clashes only with one that they gave up" {
  var tour = goat_tour()
  tour.dates[benin].absent = [Member.halima.id()]
  tour.dates[benin].choices = [choice(:tunde, :reporter)]
  before = chain_at(tour, benin)
  expect before.cast.roles_of(Member.tunde.id()) == [Part.driver.id(), Part.reporter.id()]
  expect run(edit tour, benin, "Interval", 7) is none
  expect chain_at(tour, benin).cast.players == before.cast.players
  expect tour.dates[benin].choices == [choice(:tunde, :reporter), choice(:tunde, :driver)]
}

test "a move that was set aside is still saved" {
  var tour = goat_tour()
  tour.dates[benin].choices = [choice(:ibrahim, :governor)]
  expect run(edit tour, benin, "Interval", 11) is none
  expect tour.dates[benin].choices == [choice(:ibrahim, :governor)]
}

// The play that a first visit shows: nine students, twenty roles and one goat.
import time
import ./play { Actor, ActorId, ChangeMinutes, Play, Role, RoleId, Scene, SceneId, SceneMinutes }
import ./production { DateId, Production, TourDate }

pub table Member | title: Str {
  adaeze         | "Adaeze"
  bisi           | "Bisi"
  chidi          | "Chidi"
  efosa          | "Efosa"
  funke          | "Funke"
  halima         | "Halima"
  ibrahim        | "Ibrahim"
  ngozi          | "Ngozi"
  tunde          | "Tunde"
}

pub table Part | title: Str         | dress: ChangeMinutes | undress: ChangeMinutes | usual: Member {
  governor     | "Governor"         | 7                    | 3                      | :tunde
  storyteller  | "Storyteller"      | 3                    | 2                      | :bisi
  chief        | "Chief"            | 6                    | 3                      | :efosa
  queen        | "Olori"            | 6                    | 3                      | :adaeze
  crier        | "Town Crier"       | 2                    | 1                      | :chidi
  teacher      | "Teacher"          | 3                    | 2                      | :ibrahim
  mama         | "Mama Risi"        | 4                    | 2                      | :ngozi
  risi         | "Risi"             | 3                    | 2                      | :funke
  goat         | "Goat"             | 8                    | 4                      | :halima
  pepper       | "Pepper Seller"    | 3                    | 2                      | :bisi
  tapper       | "Palm-wine Tapper" | 3                    | 2                      | :ibrahim
  driver       | "Lorry Driver"     | 2                    | 1                      | :tunde
  pastor       | "Pastor"           | 3                    | 2                      | :efosa
  sergeant     | "Sergeant"         | 5                    | 3                      | :ngozi
  constable    | "Constable"        | 4                    | 2                      | :adaeze
  aide         | "Aide"             | 3                    | 2                      | :ibrahim
  reporter     | "Reporter"         | 2                    | 2                      | :halima
  herbalist    | "Herbalist"        | 7                    | 5                      | :efosa
  magistrate   | "Magistrate"       | 6                    | 3                      | :chidi
  masquerade   | "Masquerade"       | 12                   | 6                      | :funke
}

pub fn Member.id(self) -> ActorId { ActorId(Int(self) + 1) }
pub fn Part.id(self) -> RoleId { RoleId(Int(self) + 1) }

table understudied_by(member: Member) -> List<Part> {
  :adaeze  => [:mama, :pepper, :tapper, :pastor, :masquerade]
  :bisi    => [:mama, :risi, :sergeant, :constable, :reporter]
  :chidi   => [:teacher, :governor, :driver, :herbalist, :goat]
  :efosa   => [:teacher, :governor, :magistrate, :goat]
  :funke   => [:storyteller, :queen, :crier, :sergeant, :pepper, :tapper]
  :halima  => [:storyteller, :queen, :aide, :constable, :driver, :herbalist, :pastor, :magistrate]
  :ibrahim => [:chief, :governor, :sergeant, :driver, :magistrate, :goat]
  :ngozi   => [:risi, :aide, :pepper, :pastor, :reporter]
  :tunde   => [:storyteller, :chief, :crier, :herbalist, :reporter, :masquerade]
}

pub fn goat_play() -> Play {
  Play {
    title: "A Goat for the Governor",
    actors: Map.of(Member.all, member => (member.id(), Actor { name: member.title })),
    roles: Map.of(Part.all, part => (part.id(), role_for(part))),
    scenes: [
      scene(1, "Prologue", 6, [:storyteller]),
      scene(2, "The Palace", 12, [:chief, :queen, :crier, :teacher]),
      scene(3, "The Gong", 5, [:crier]),
      scene(4, "Market Day", 14, [:mama, :risi, :goat, :pepper, :tapper]),
      scene(5, "The Motor Park", 9, [:driver, :risi, :pastor]),
      scene(6, "The Checkpoint", 8, [:driver, :sergeant, :constable]),
      scene(7, "Interval", 15, []),
      scene(8, "The Motorcade", 10, [:governor, :aide, :reporter, :sergeant]),
      scene(9, "The Shrine", 7, [:herbalist, :risi]),
      scene(10, "The Trial", 16, [:magistrate, :mama, :constable, :teacher]),
      scene(11, "The Drums", 9, [:storyteller]),
      scene(12, "The Festival", 13, [:masquerade, :governor, :chief, :goat, :queen]),
    ],
  }
}

pub fn goat_tour() -> Production {
  var dates = Map<DateId, TourDate>()
  dates[DateId(1)] = tour_date("Ile-Ife", 12, 19, [:tunde])
  dates[DateId(2)] = tour_date("Benin City", 15, 19, [])
  dates[DateId(3)] = tour_date("Nsukka", 18, 18, [:halima])
  dates[DateId(4)] = tour_date("Zaria", 23, 16, [:ibrahim])
  Production { play: goat_play(), dates }
}

fn tour_date(place: Str, day: time.Day, hour: time.Hour, absent: [Member]) -> TourDate {
  TourDate {
    place,
    day: time.Date { year: 2027, month: 2, day },
    curtain: time.TimeOfDay { hour, minute: 0, second: 0, ms: 0 },
    absent: absent.map(member => member.id()),
  }
}

fn role_for(part: Part) -> Role {
  knowers = Member.all.filter(member => member == part.usual or understudied_by(member).has(part))
  Role {
    name: part.title,
    minutes_to_dress: part.dress,
    minutes_to_undress: part.undress,
    known_by: knowers.map(member => member.id()),
    usual_actor: part.usual.id(),
  }
}

fn scene(id: Int, title: Str, minutes: SceneMinutes, parts: [Part]) -> Scene {
  Scene { id: SceneId(id), title, minutes, roles: parts.map(part => part.id()) }
}

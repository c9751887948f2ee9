# Who Covers the Part

A page for the stage manager of a touring company. When an actor misses the bus, it works out the
chain of recasting that lets the show go on. It opens on a sample: nine students, twenty roles, and
a Governor who isn't coming to Ile-Ife.

1. On **Recast**, choose a date and tap whoever missed the bus. An empty role comes to the center.
2. Choose a cover. Each shows what they'd have to give up and why, and how many more moves that
   leads to. A star marks the shortest chain found. The role that's given up is centered next.
3. When no role is empty, **Running sheets** has each actor's entrances and costume changes, to
   print or to copy into a message.

If a change lacks a few minutes, the show can wait. Center a scene to set a hold after it for that
date, or press **Hold the show** where the chain's forecast advises one. If the show has to end
sooner, center a scene and run it shorter on that date.

Press any role, actor or scene to center it. Enter your own scenes, roles, costumes, company and
dates under **The play**. It's all kept in the browser, and can be downloaded as a file.

    stet run --watch    # serves it at http://127.0.0.1:8080
    stet test
    stet prove
    stet release        # writes the site to site/dist

It's written in Stet, whose pages are experimental. It has been tried only in Chromium. A host has
to serve it at the top of a site, and answer /sheets and /play with index.html.

## The rules

- Nobody plays two roles that are on stage together.
- Every costume change gets its required time and its cue, within a role too, counting that date's
  holds and running times. The sheets' times are true.
- Only actors who know a part, and are on the bus, are offered for it.
- A chain is finished only when every role has exactly one actor.
- A lesson that's shown really saves the date, in the moves that it says.
- Holds that are advised really cover the date, in the moves that the page says.
- Neither a hold nor a shorter time ever changes the play or any other date.
- Every clock time on a date follows that date's running times.
- Giving a covered date more time never changes who plays what.
- Moves that were set aside never come back for a different absence.
- Nobody is shown as covering their own usual role. On the chart, in the cast list and on a sheet, a
  role is marked as covered exactly when its actor isn't its usual one.
- "Finish it for me" never makes more moves than the star on the same screen promises.

Holds:

- A date can hold the show for 1 to 15 whole minutes after any scene but the last. Nobody is on
  stage, the minutes count toward every change that spans them, and later scenes start later.
- A hold moves with its scene, and is forgotten if that's removed or becomes the last. "Start over"
  keeps the holds. Every sheet that has cues gives each hold, before other cues of that minute.
- A date that can't be covered is given the holds that save it with the fewest added minutes, then
  the fewest moves, then the least added after the first scene, the second, and so on.
- A date that can be covered, and has empty roles but no moves, is offered the one hold of up to 5
  added minutes that leaves the fewest moves, if that beats the forecast. Ties go to fewer minutes,
  then the later scene.
- Advice adds to the date's holds, keeps each within 15 minutes, and counts moves from the usual
  cast. If its search stops early, the page says so, and never that no holds would do.

Shorter times:

- A date can run any scene in whole minutes, from 1 up to its time in the play. The play's own time
  removes the shorter one. The curtain stays, later scenes start earlier, everyone keeps their roles,
  and the moves and holds stay.
- **A time is refused if it would leave anyone in that date's cast too little for a costume change.**
  They couldn't both keep their roles and have their time. The page names the change that would lack
  the most. Covers who are chosen later have to fit the shorter times, so shortening a date that has
  empty roles can lengthen its chain, or leave it with none.
- Moves start from the usual cast. If a shorter scene makes an actor's usual role clash only with one
  that they've since given up, a move is added that gives it back, and the stage returns to the
  chain. If that can't keep the cast, which takes usual roles that clashed already, the time is
  refused. Moves that were set aside are forgotten only if a move is added, or if they'd return and
  upset the chain.
- Lengthening or removing a shorter time is never refused, and nor is removing a hold that made room
  for one.
- A shorter time moves with its scene, and is forgotten if that's removed, or is edited in the play
  to that time or less. "Start over" and "Hold the show" keep it.
- Shortened scenes are listed beside the chain, which gives the end of the show once.

More time:

- On a date with no empty role, adding or lengthening a hold, or lengthening or removing a shorter
  time, changes only the clock. So does making a scene longer in the play, if its roles stay as they
  are. Everyone keeps their roles, even where fewer moves would now do. "Start over" finds those.
- Shortening or removing a hold keeps that cast too, so long as it still has time for every change.
  If it hasn't, or if the date has an empty role, the saved moves are made again, as after any edit.
- The chain is put right to match. If an actor no longer has to give a role up, its cover takes it
  "from" them, for as long as the move that made the clash stands. A move that gave an actor their
  own role is dropped or added as needed, and one for a role that no longer starts out empty may
  come later. If the chain changes, moves that were set aside are forgotten.
- A cover who was needed only because two usual roles clashed keeps the role until that move is taken
  back, even with everyone on the bus.
- Any other edit to the play, such as a quicker costume or a new order, makes the saved moves again.

The brief left these open, and this is what the page does:

- A role is on stage for the whole of a scene. Split a scene where someone has to leave early. An
  interval is a scene with nobody in it.
- Scenes need different titles to be told apart. The page allows a repeated one, but its advice,
  its lists and Find name a scene only by its title.
- Taking a part off an actor's list ends their being its usual actor, and adding it back doesn't
  restore that. Undo does, or choose them again in the role's form.
- A role wears its first costume in each of its scenes, unless a further one is chosen there. Each
  further costume has a name that's unique in the role. Taking the role out of a scene, or removing
  the scene, forgets what it wore there. Choosing a scene for one costume takes it from any other.
- A change, within a role or between two, needs the minutes to get out of the costume last worn plus
  those to get into the next. Staying in a costume needs none. A change has the scenes and holds in
  between, and exactly enough is enough. With two minutes or less to spare, the sheet calls it quick.
- If a role's own change lacks time, the edit is saved, but nobody can play the role, and nobody is
  offered for it. The page says why.
- A cover gives up every role of theirs that clashes, so a chain can branch. They can't give up a
  role that they took earlier in the chain, so it can't go round in a circle.
- After an edit, the saved moves are made again in order, and any that don't fit when their turn
  comes are set aside. They return if the edit is reversed, and are forgotten at the next move. If
  two of an actor's usual roles clash, the later one in the list is left empty.
- After a tap on the bus, only the moves that stood are made again. Those that are set aside return
  if the date's next tap reverses that one. They're forgotten at any other tap, at the next move, or
  if an actor or a role that they mention is removed. Any that an earlier build set aside are treated
  as if an edit had.
- The search stops after 2,000 tries, or fewer when several share a screen. A cover or an actor is
  then marked "at most" or "too tangled to tell", and never "dead end" or "can't be covered". The
  chain's forecast and a lesson say "at most" too.
- The forecast takes the starred cover's chain if its own search found none as short. While no empty
  role is centered, it uses the covers for the chain's next one.
- A date that can't be covered lists the best person for each role where one lesson would save it,
  counted from the usual cast. The fewest moves come first, and ties follow the order of the roles
  and of the company. The lessons share about 100,000 tries, or fewer in a play that's larger than
  the sample. If any of their searches stops early, the page says that a lesson may have been missed.
- A search for holds gets 200,000 tries, or fewer in a play that's larger than the sample. If it
  stops early, its moves are "at most", and the page says that holds may have been missed. No hold
  is offered if as few moves are found without one, which can happen when the forecast is "at most".
  After "at most" advice is taken, the forecast may find only a longer chain.
- A scene stays centered while its hold or its time is set. Under **The play**, the cost of an absence
  counts the open date's holds and shorter times, and says so. The scenes, the play's length and the
  warnings about its usual cast count none.
- Minutes are whole: 1 to 600 for a scene, and 0 to 120 to dress or undress.
- The night's chart has one time scale, which is wide enough for the shortest scene's start time, and
  scrolls sideways under the actors' names. A scene's whole title shows on hover or focus. The
  tooltip of a role, a change or a hold is hidden by a scroll, even Tab's, until the focus comes to
  it again.
- The tour's dates wrap onto further rows, which scroll down after the third. On a phone, or in any
  narrow or low window, they're one row, with an arrow at each end that opens the next date that way.
  The open date is scrolled into sight when it changes, and on coming to Recast or Running sheets.
- Enter takes a name that's typed in full before any that contains it. If that name is already
  chosen, the list says so, and Enter adds and removes nothing. A role's usual actor counts as chosen
  under "Also known by". A form isn't saved while a name has been typed in one of its lists but not
  chosen.
- A form can't be saved once another tab has changed what it shows. A tab that finds it has missed
  another's save catches up and says so, in place of doing what was pressed. If two tabs save within
  about 40 ms, one change is lost, since a browser has no lock on this storage.
- What's saved outlasts a killed browser. Earlier builds saved in another place, which is read until
  the first change, and is all that they'd see after a rollback. A build from before further
  costumes, holds or shorter times ignores them, and drops them when it saves. The same goes for the
  moves that a tap set aside, and for a role's being taken "from" someone, so it may recast that date.

## What's proved

These are true of any play, with any holds and shorter times. A full cast is one with an actor in
every role. The claims are in site/src/rules and site/src/sheets.

- **No cast has an actor in two roles on stage together, late from a change, off the bus, or in a
  part that they don't know,** whether or not its chain is finished (cast.stet, play.stet). That
  includes a change within a role.
- **Two roles are said to clash exactly when they do, and a role to be unplayable exactly when it
  is.** The scene or the minutes that are given as the reason are right (doubling.stet).
- **A date is worked out from the play as it now stands, with that date's own absences, holds and
  running times** (production.stet, replays.stet). Its scenes start and end by those times. Its
  chain starts from the usual cast, and has just the saved moves that still fit. Saving further
  moves, as "Finish it for me" does, gives the same moves and cast back.
- **After a tap on the bus, a date has just the moves that stood and still fit,** unless it
  remembers moves from before the last tap, and is back to the very absences that it had then. In that
  case it has those moves (production.stet).
- **A move empties only the cover's own roles that clash,** and never undoes an earlier move. If it
  takes a role from someone, it names whoever had it (cast.stet, chain.stet).
- **A chain is finished exactly when every role has an actor,** and no role can have two. Until then
  there's an empty role to center, and there are no running sheets.
- **A role that can be played is offered to exactly those who know it and are on the bus,** with the
  best prospect first. The stars go to those with the shortest chain found (advice.stet).
- **What an offer says is true** (advice.stet, search.stet, endings.stet). If it's a dead end or
  tied up, the chain can't be finished with that actor in the role. If it finishes in some number of
  moves, a chain of that length does, and unless the search stopped early, no shorter one does.
- **The forecast's chain is finished, keeps the moves so far, and is no longer than any offer
  promises,** whichever role the offers are for (advice.stet).
- **The advice at a dead end is true** (rescue.stet). The chain can't be finished after the move
  that it names, and the search finds no dead end just before that move. If it names none, no full
  cast keeps the rules, with that date's holds and running times.
- **A lesson goes to someone who's on the bus, and saves the date in the number of moves that it
  says,** counted from the usual cast (rescue.stet). Those with fewer moves come first.
- **Advised holds cover the date in the number of moves that's given,** counted from the usual cast,
  and shorten no hold that it has (hold_advice.stet). If the advice is "No holds would save it",
  none of up to 15 minutes each would, with that date's running times.
- **Everyone on the bus has one running sheet, and its cues' words, minutes and clock times are
  right** (sheet.stet, reading.stet, track.stet). It has the first dressing, each of their scenes,
  each costume change and each hold, and no other cues. An actor who is in no scene has no cues.
  They're in time order, with a hold first in its minute, and each change has enough time. The sheet
  tells of just the roles that they've gained or lost, and marks a scene as covered exactly when its
  role isn't usually theirs.
- **An edit saves what it's given** (edits.stet): a scene, a role and the scenes that it's in, the
  parts that an actor knows, or a date's new place and time. It changes the minutes of no other
  scene, and of no other role's costumes.
- **Saving a hold or a running time changes neither the play nor any other date**
  (timing.stet). A running time also leaves that date's curtain, absences, holds and other
  times alone.
- **A date that has a full cast keeps it when it's given more time,** by its holds, its running
  times or a longer scene in the play (kept_casts.stet, edits.stet, timing.stet). It keeps it
  through any other change of holds that leaves it time for every change.
- **A running time over the play's is refused, and a refusal changes nothing** (timing.stet).
  Any other time can be refused only if it's shorter than the scene runs now. If a change is given
  as the reason, it's between that actor's own roles, and its minutes are right and too few. That a
  shorter time keeps everyone's roles and the moves is checked on every call. The check allows a
  move to be added, and moves that were set aside to be forgotten.
- **The tidying after each save forgets only what no longer applies** (tidying.stet), among the parts
  that people know, the roles in a scene, the absences and the saved moves: repeats, and mentions of
  something that's been removed. A usual actor who still knows the part keeps it. It forgets a
  costume in just the scenes that its role isn't in, a hold just when its scene is gone or is the
  last, and a shorter time just when its scene is gone or takes that time or less in the play. It
  forgets the moves that a tap set aside just when they mention something that's gone. That it leaves
  names, places, days and curtains alone is only tested.

The proofs stop at those functions' answers. They don't cover what a form or a screen passes in, or
what's drawn. So "knows a part" means that it was saved that way, and the time given for the end of
the show is only tested. They say nothing of a call that panics or never ends.

They'd also allow a search that always stopped early, no lessons or advised holds at all, or a
refusal of every shorter time. And they don't say which moves lead to a cast that's been kept.

## What's only tested

- That the search does reach an answer, that a lesson is offered for each role where one would help,
  that it names the best person and the fewest moves, and the order of ties. These, the prospects and
  the wrong turn are compared with trying every cast of small, generated plays (brute_force/).
  On variants of the sample, the lessons are compared with teaching each role to each actor in turn
  (rescue.tests).
- That advised holds are found, are the least, and break ties as the rules say, and that a chain is
  offered only one hold, of up to 5 minutes, which beats the forecast. These are compared with trying
  every set of holds and every cast of small plays (brute_force/). For all 512 sets of absences
  in the sample, no search for holds stops early and the forecast bears the advice out. The single
  hold is compared there with trying each in turn (hold_advice.tests).
- That a shorter time is accepted whenever the rules say so, which is compared with following each
  actor through small plays (brute_force/). Also which change a refusal names, and that its
  minutes are for the time that was typed.
- That keeping a cast sets no move aside (brute_force/), the order of its moves, and which of
  them stand after a tap on the bus (more_time.tests).
- That no run of taps, moves and edits brings a move back for other absences (production.tests).
- That the forecast is given the offers that are on the screen, and that its buttons save its chain
  or its holds.
- The words for a prospect, a forecast, a lesson, advised holds, an unplayable role and the cost of
  an absence, including when the search stops early (tangles.tests).
- Which empty role is centered next.
- On a sheet, the list of roles and the copied message, and the order of the sheets.
- That the chart and the cast list mark the covered roles (covering.tests), and that any date can be
  reached and stays in sight (dates.tests).
- Everything that's drawn, and that each screen uses the open date, its holds, its running times and
  the current cast.
- The forms, typed names, removing and reordering, what else an edit leaves alone, storage, files
  and Undo.
- Two tabs, including one that has a form open or has missed a save (two_tabs.tests).

A test reads a sheet under the print styles, but the printed layout has only been looked at. A test
checks where the play is saved, but killing the browser has only been tried by hand. The lessons'
speed was measured by hand: under 0.4 s on variants of the sample, and at worst 1.8 s on some 500
drawn dates of its size that couldn't be covered, all with complete lists. A play of that size in
which nearly everyone knows everything can still stop the search.

The advice about holds was timed by hand too, from a press on a date until it was drawn. Any absences
in the sample took under 0.1 s. Drawn plays of up to 40 actors, 100 roles and 60 scenes took at worst
0.7 s, and very rushed ones of 200 to 300 scenes 1.3 s. Where most of the company knows each part, or
the play is that large, the search for holds often stops early.

Setting a running time was timed through a test in Chromium, with every scene shortened on four
dates. It took about 0.2 s with 60 roles and 60 scenes, and 3.5 s with 300 of each, where setting a
hold took 2.8 s. Keeping a covered date's cast adds little to a hold at that size.

## The code

site/src/rules has no vars or views. book.stet holds what's saved, and recast/, sheets/ and editor/
are the three screens. endings.stet, replays.stet and sheets/reading.stet hold only definitions and
lemmas for the proofs.

The page uses Stet's look, data_table, sortable, undo, uploads, icons, avatar and widgets. It leaves
out tree_view, since a chain is read as numbered moves with nothing to fold; zoomable and panes,
since the stage redraws around its center and reflows on a phone; and data_table for the night's
chart, which is drawn to a time scale and has no columns.

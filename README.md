# Who Covers the Part

This is a page for the stage manager of a touring company. When an actor misses the bus, it works
out who can take their roles, and who must then take the roles that those people give up. It ends
with a running sheet for each actor, whose lines, or cues, give their entrances and costume changes.
It has no server, and keeps everything in the browser.

## Start it

Run `stet run --watch` in this folder, and open http://127.0.0.1:8080. The page opens on a sample
play, which has nine actors and twenty roles. Enter your own under **The play**, where you can also
download it as a file, or load the sample again.

## Recast a date

On **Recast**, choose a date and tap whoever missed the bus. An empty role comes to the center, with
everyone who could take it, what they'd give up and why. A star marks the shortest way found. Keep
choosing until no role is empty, or press **Finish it for me**. Then print or copy the sheets.

For example, the sample opens on "Tunde missed the bus to Ile-Ife." That leaves Governor and Lorry
Driver empty, and Governor is in the center.

1. Press **Choose** beside Ibrahim. He gives up Aide, since both roles are on in The Motorcade.
2. Choose Ngozi for Aide. She gives up Sergeant.
3. Choose Bisi for Sergeant, and then Chidi for Lorry Driver. The page says "The show goes on."
4. Press **See the running sheets**. Ibrahim's sheet has this line:

       20:42 Quick change to Governor It takes 9 min, and you have 9.

Press any role, actor or scene to center it. On a centered scene, you can make the show wait after
it or run it shorter, for that date alone. Where waiting would help, the page offers **Hold the
show**.

## Words

- The **usual cast** gives each role to its usual actor, if they're on the bus. A **tap** takes an
  actor off the bus, or puts them back.
- Two roles **clash** if they're on stage together, or leave too little time to change between them.
- A **move** gives a role to an actor, its **cover**, who gives up their roles that clash with it.
- A date's **chain** is its moves in order, starting from the usual cast. When no role is empty, the
  chain is **finished**, the date is **covered**, and its cast is **full**.
- A move is **set aside** when it's still saved but no longer fits. The page then says that it
  "doesn’t fit any more". A move that's **forgotten** is no longer saved.
- A **hold** is a wait after a scene, and a **shorter time** runs a scene in fewer minutes than the
  play gives it. Each belongs to one date. An **edit** is a change that's made under The play.
- An **offer** is a possible cover. It's a **dead end** if the chain couldn't then be finished, and
  is **tied up** if the actor has already been chosen for a role that clashes.
- The **forecast**, under the chain, says how many moves are left. If no chain can cover the date,
  it advises holds and **lessons**. A lesson is one actor's learning one more role.

## Rules that must always hold

- Nobody plays two roles that are on stage together.
- Every costume change gets its required time and its cue, within a role too, counting that date's
  holds and running times.
- Every clock time on a date, including those on its sheets, is true to its holds and running times.
- Only actors who know a part, and are on the bus, are offered for it.
- A chain is finished only when every role has exactly one actor.
- Any lesson or holds that are advised really cover the date, in the moves that the page says.
- "Finish it for me" never makes more moves than the star on the same screen promises.
- Neither a hold nor a shorter time ever changes the play or any other date.
- Giving a covered date more time never changes who plays what.
- Moves that were set aside never come back for a different absence.
- On the chart, in the cast list and on a sheet, a role is marked as covered exactly when its actor
  isn't its usual one.

## The other rules

### Scenes, roles and costumes

- Minutes are whole. A scene takes 1 to 600, and dressing or undressing takes 0 to 120.
- A role is on stage for the whole of a scene, so split a scene where someone has to leave early. An
  interval is a scene with nobody in it.
- A role wears its first costume in each of its scenes, unless a further one is chosen there. Each
  further costume has a name that's unique in the role. Choosing a scene for one costume takes it
  from any other. Taking the role out of a scene, or removing the scene, forgets what it wore there.
- A change, within a role or between two, needs the minutes to get out of the costume last worn plus
  those to get into the next. Staying in a costume needs none. A change has the scenes and holds in
  between, and exactly enough is enough. With two minutes or less to spare, the sheet calls it
  quick.
- If a role's own change lacks time, the edit is saved, but nobody can play the role or is offered
  for it. The page says why.
- If two of an actor's usual roles clash, the later one in the list is left empty.
- Taking a part off an actor's list ends their being its usual actor, and adding it back doesn't
  restore that. Use Undo, or choose them again in the role's form.
- Two scenes may have the same title, but the advice, the lists and Find then can't tell them apart.

### Holds and shorter times

- A hold lasts 1 to 15 whole minutes, after any scene but the last. Nobody is on stage, its minutes
  count toward every change that spans it, and later scenes start later. Every sheet that has cues
  gives each hold, before the other cues of that minute.
- A shorter time is in whole minutes, from 1 up to the scene's time in the play, and entering that
  time removes it. The curtain and the holds stay, and later scenes start earlier.
- Both move with their scene, and are forgotten if it's removed. A hold is also forgotten if its
  scene becomes the last, and a shorter time if its scene is edited to that time or less. "Start
  over" keeps both, and "Hold the show" keeps the shorter times.
- Both are listed beside the chain, which gives the end of the show once. A scene stays centered
  while either is set, unless a shorter time changes the saved moves. The stage then returns to the
  chain.
- A shorter time is refused if it would leave anyone in that date's cast too little for a costume
  change, and the page names the change that would lack the most. It's also refused if the cast
  can't be kept, which happens only where usual roles clashed already. Lengthening or removing a
  shorter time is never refused, and nor is removing a hold that made room for one.
- Covers who are chosen later have to fit the shorter times. So shortening a date that has empty
  roles can lengthen its chain, or leave it with none.
- Under The play, the cost of an actor's absence, in moves, counts the open date's holds and shorter
  times, and says so. The scenes, the play's length and the warnings about its usual cast count
  none.

### Moves

A cover gives up every role of theirs that clashes, so a chain can branch. They can't give up a role
that they took earlier in the chain, so it can't go round in a circle.

After any change, a date's saved moves are made again in order from the usual cast, and any that
don't fit when their turn comes are set aside. Those return if the change is reversed, and are
forgotten at the next move. Three kinds of change go further than that.

- **A tap** makes again only the moves that stood. Those that it sets aside return only if the
  date's next tap reverses it. They're also forgotten at any other tap, or if an actor or a role
  that they mention is removed.
- **A shorter time** keeps everyone's roles and the moves. If it makes an actor's usual role clash
  only with one that they've since given up, a move is added that gives it back. Moves that were set
  aside are forgotten only if a move is added, or if they'd return and upset the chain.
- **More time on a covered date** changes only the clock, even where fewer moves would now do.
  "Start over" finds those. More time is adding or lengthening a hold, lengthening or removing a
  shorter time, or making a scene longer in the play while its roles stay the same. Shortening or
  removing a hold keeps the cast too, so long as it still has time for every change.
  - The chain is put right to match, and if it changes, moves that were set aside are forgotten. A
    move that gave an actor their own role is dropped or added as needed, and one for a role that no
    longer starts out empty may come later.
  - If an actor no longer has to give a role up, its cover takes it "from" them, for as long as the
    move that made the clash stands. A cover who was needed only because two usual roles clashed
    keeps the role until that move is taken back, even with everyone on the bus.

### Advice

- A date that can't be covered is given the holds that save it with the fewest added minutes, then
  the fewest moves, then the least added after the first scene, the second, and so on.
- It also lists the best person for each role where one lesson would save it. The fewest moves come
  first, and ties follow the order of the roles and of the company.
- A date that can be covered, and has empty roles but no moves, is offered the one hold of up to 5
  added minutes that leaves the fewest moves, if that beats the forecast. Ties go to fewer minutes,
  then the later scene. No hold is offered if as few moves are found without one.
- Advised holds add to the date's own, and keep each within 15 minutes. Holds and lessons both count
  their moves from the usual cast.
- The forecast takes the starred cover's chain if its own search found none as short. While no empty
  role is centered, it uses the covers for the chain's next one.
- A search for a chain stops after 2,000 tries, or fewer when several share a screen. The lessons
  share about 100,000 and the holds get 200,000, or fewer in a play that's larger than the sample.
- If a search stops early, the page says "at most" or "too tangled to tell", and never "dead end",
  "can't be covered" or that no holds would do. It says when a lesson or holds may have been missed.
  After "at most" advice is taken, the forecast may find only a longer chain.

### Screens, forms and saving

- The night's chart has one time scale, which is wide enough for the shortest scene's start time,
  and scrolls sideways under the actors' names. A scene's whole title shows on hover or focus. Any
  scroll, even Tab's, hides the tooltip of a role, a change or a hold until the focus returns to it.
- The tour's dates wrap onto further rows, which scroll down after the third. In a narrow or low
  window they're one row, with an arrow at each end that opens the next date that way. The open date
  is scrolled into sight when it changes, and on coming to Recast or Running sheets.
- Enter takes a name that's typed in full before any that contains it. If that name is already
  chosen, the list says so, and Enter adds and removes nothing. A role's usual actor counts as
  chosen under "Also known by". A form isn't saved while a name is typed in one of its lists but not
  chosen.
- What's saved outlasts a killed browser.
- A form can't be saved once another tab has changed what it shows. A tab that finds it has missed
  another's save catches up and says so, in place of doing what was pressed. If two tabs save within
  about 40 ms, one change is lost, since a browser has no lock on this storage.

## What's proved

`stet prove` shows that these are true of any play, with any holds and shorter times. The files that
are named are in site/src/rules and site/src/sheets.

- **No cast has an actor in two roles on stage together, late from any change, off the bus, or in a
  part that they don't know,** whether or not its chain is finished (cast.stet).
- **Two roles are said to clash exactly when they do, and a role to be unplayable exactly when it
  is.** The scene or the minutes that are given as the reason are right (doubling.stet).
- **A date is worked out from the play as it now stands, with its own absences, holds and times**
  (production.stet). Its scenes start and end by those times, and its chain has just the saved moves
  that still fit. A chain that's saved comes back with the same moves and cast.
- **After a tap, a date has just the moves that stood and still fit** (production.stet). If it saved
  moves before the last tap, and is back to the absences that it had then, it has those instead.
- **A move empties only the cover's own roles that clash,** and never undoes an earlier move. If it
  takes a role from someone, it names whoever had it (chain.stet).
- **A chain is finished exactly when every role has an actor,** and no role can have two. Until then
  there's an empty role to center, and there are no running sheets.
- **A role that can be played is offered to exactly those who know it and are on the bus**
  (advice.stet). The best come first, and the stars go to the shortest chain found. A dead end or a
  tied-up actor can't finish the chain. If an offer gives a number of moves, a chain of that length
  exists, and no shorter one unless the search stopped early.
- **The forecast's chain is finished, keeps the moves so far, and is no longer than any offer
  promises,** whichever role the offers are for (advice.stet).
- **At a dead end, the chain can't be finished after the move that's named,** and the search finds
  no dead end just before it (rescue.stet). If none is named, no full cast keeps the rules.
- **A lesson or advised holds cover the date in the number of moves that's given** (rescue.stet,
  hold_advice.stet). A lesson goes to someone on the bus, and those with fewer moves come first. The
  holds shorten none that the date has. If the page says "No holds would save it", none would.
- **Everyone on the bus has one running sheet, whose cues' words, minutes and times are right**
  (sheet.stet). Its cues are just the first dressing, their scenes, their changes and the holds, or
  none if they're in no scene. They're in time order, with a hold first in its minute, and each
  change has enough time. The sheet tells of just the roles that they've gained or lost, and marks a
  scene as covered exactly when its role isn't usually theirs.
- **An edit saves the scene, the role, the actor's parts or the date that it's given** (edits.stet).
  It changes the minutes of no other scene, and of no other role's costumes.
- **Saving a hold or a running time changes neither the play nor any other date** (timing.stet). A
  running time also leaves that date's curtain, absences, holds and other times alone.
- **A covered date keeps its cast when it's given more time,** and through any other change of holds
  that leaves it time for every change (kept_casts.stet, timing.stet, edits.stet).
- **A running time over the play's is refused, and a refusal changes nothing** (timing.stet). Any
  other can be refused only if it's shorter than the scene runs now. A change that's given as the
  reason is the actor's own, and its minutes are right and too few. That a shorter time keeps the
  roles and the moves that stand is checked on every call, and the check lets a move be added.
- **The tidying after each save forgets only what no longer applies** (tidying.stet). From known
  parts, scenes' roles, absences and moves, it drops only repeats and mentions of what's been
  removed. A usual actor who still knows the part keeps it. It forgets costumes' scenes, holds,
  shorter times and the moves that a tap set aside just when the rules above say so.

The proofs stop at those functions' answers, and don't cover what a form passes in or what's drawn.
So "knows a part" means that it was saved that way. They say nothing of a call that panics or never
ends, or of which moves lead to a cast that's been kept. They'd also allow a search that always
stopped early, no lessons or advised holds at all, or a refusal of every shorter time.

## What's only tested

`stet test` checks the following, and the example above.

- The tests in rules/brute_force try every cast and every set of holds in small, generated plays.
  They check that the search reaches an answer, and that every lesson and advised hold is found, is
  the best, and breaks ties as the rules say. They also check that a shorter time is accepted
  whenever it should be, and that keeping a cast sets no move aside.
- The lessons are compared with teaching each role to each actor on variants of the sample. For all
  512 sets of absences in the sample, no search for holds stops early, the forecast bears the advice
  out, and the single hold is the best of them all.
- Other tests cover which change a refusal names and its minutes, the order of a kept cast's moves
  and which of them stand after a tap, and which empty role is centered next. They check that no run
  of taps, moves and edits brings a move back for other absences.
- Everything that's drawn is only tested. That includes the words of the advice, the end of the
  show, the marks for covered roles on the chart and the cast list, and that any date can be
  reached. It includes a sheet's list of roles, its copied message and the order of the sheets.
- So is the wiring: that each screen uses the open date, its times and its cast, that the forecast
  is given the offers on the screen, and that its buttons save its chain or its holds.
- So are the forms, typed names, removing and reordering, storage, files, Undo and two tabs, and
  that an edit and the tidying leave everything else alone, such as names, places, days and
  curtains.

A test reads a sheet under the print styles, but the printed layout has only been looked at. A test
checks where the play is saved, but killing the browser has only been tried by hand.

## For programmers

The page is written in Stet, whose pages are experimental, and has been tried only in Chromium.
`stet release` writes the site to site/dist. A host has to serve it at the top of a site, and answer
/sheets and /play with index.html.

In site/src, book.stet holds what's saved, and recast/, sheets/ and editor/ are the three screens.
rules/ has no vars or views, and production.stet is the place to start reading it. The spec
functions, sheets/reading.stet and the tests' slow models repeat the code on purpose, so that one
slip can't change both. Keep them apart from it.

The page uses Stet's look, data_table, sortable, undo, uploads, icons, avatar and widgets. It leaves
out tree_view, since a chain is read as numbered moves with nothing to fold; zoomable and panes,
since the stage redraws around its center and reflows on a phone; and data_table for the night's
chart, which is drawn to a time scale and has no columns.

**Speed** was measured by hand. The sample's lessons take under 0.4 s and its advised holds under
0.1 s. The worst seen were 1.8 s for lessons at that size, and 1.3 s for holds with 300 scenes.
Setting a time or a hold takes about 0.2 s with 60 roles and 60 scenes, and about 3 s with 300 of
each. A search often stops early in a very large play, or where most of the company knows each part.

**Earlier builds** saved in another place, which is read until the first change, and is all that
they'd see after a rollback. Moves that they set aside are treated as if an edit had done it. An
older build ignores what it doesn't know, and drops it when it saves: further costumes, holds,
shorter times, the moves that a tap set aside, and a role's being taken "from" someone. So it may
recast a date.

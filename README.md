# Who Covers the Part

A page for the stage manager of a touring company. When an actor misses the bus, it works out the
chain of recasting that lets the show go on. It opens on a sample: nine students, twenty roles, and
a Governor who isn't coming to Ile-Ife.

1. On **Recast**, choose a date and tap whoever missed the bus. An empty role comes to the center.
2. Choose a cover. Each shows what they'd have to give up and why, and how many more moves that
   leads to. A star marks the shortest chain found. The role that's given up is centered next.
3. When no role is empty, **Running sheets** has each actor's entrances and costume changes, to
   print or to copy into a message.

Press any role, actor or scene to center it. Enter your own scenes, roles, company and dates under
**The play**. It's all kept in the browser, and can be downloaded as a file.

    stet run --watch    # serves it at http://127.0.0.1:8080
    stet test
    stet prove
    stet release        # writes the site to site/dist

It's written in Stet, whose pages are experimental. It has been tried only in Chromium. A host has
to serve it at the top of a site, and answer /sheets and /play with index.html.

## The rules

- Nobody plays two roles that are on stage together.
- Every costume change gets its required time.
- Only actors who know a part, and are on the bus, are offered for it.
- A chain is finished only when every role has exactly one actor.

The brief left these open, and this is what the page does:

- A role is on stage for the whole of a scene. Split a scene where someone has to leave early. An
  interval is a scene with nobody in it.
- A change needs the minutes to get out of one costume plus those to get into the next. It has the
  scenes in between, and exactly enough is enough. With two minutes or less to spare, the sheet calls
  it quick. A role has one costume, so changes within a role aren't timed.
- A cover gives up every role of theirs that clashes, so a chain can branch. They can't give up a
  role that they took earlier in the chain, so it can't go round in a circle.
- After an edit or a new absence, the saved moves are made again, and any that no longer fit are set
  aside. If two of an actor's usual roles clash, the later one in the list is left empty.
- The search stops after 2,000 tries, or fewer when several share a screen. The page then says "at
  most" or "too tangled to tell", and never "dead end".

## What's proved

These hold for any play. The claims are in site/src/rules, apart from one in sheets/sheet.stet.

- **No cast breaks the first three rules,** whether or not its chain is finished (cast.stet). Two
  roles are said to clash only if they do (doubling.stet).
- **The offers for a role are exactly those who know it and are there** (advice.stet).
- **A move empties only the cover's own roles that clash,** and never undoes an earlier move
  (cast.stet, chain.stet).
- **A chain is finished exactly when every role has an actor,** and a cast has room for only one in
  each. There are no running sheets before that.
- **A cover's prospect is true** (advice.stet, search.stet). If it's a dead end or tied up, no full
  cast keeps the rules, the moves so far and that cover. If it finishes, one does, and unless the
  search stopped early, none takes fewer moves than it says.
- **An actor's track has just the scenes that their roles are in,** in order, at the right minutes,
  with enough time before each change of role (track.stet).

## What's only tested

- What the claims are built on: looking up who knows a part, and adding a change's two times.
- The order of the offers, which get a star, that each shows its own prospect, and that a chain can
  be finished in as few moves as it says. On the sample, the counts match a separate program's.
- The scene and the minutes that are given as the reason for a clash.
- The advice at a dead end: which move to go back to, and who could learn which part.
- The words and clock times that are made from a track, and everything that's drawn.
- Editing, saving, replaying saved moves, files, Undo, and two tabs at once.

The printed layout has only been looked at.

## The code

site/src/rules has no vars or views. book.stet holds what's saved, and recast/, sheets/ and editor/
are the three screens.

The page uses Stet's look, data_table, sortable, undo, uploads, icons, avatar and widgets. It leaves
out tree_view, since a chain is read as numbered moves with nothing to fold; zoomable and panes,
since the stage redraws around its center and reflows on a phone; and data_table for the night's
chart, which is drawn to a time scale and has no columns.

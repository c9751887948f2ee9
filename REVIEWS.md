# Reviews

## 2027-01-09, of b8fd8c6

**Tried,** in Chromium: shorter times and holds on finished and unfinished chains; typed names; odd
names, titles and years; double clicks; Undo, and Ctrl+Z with a form open; replacing the play and
getting it back; opening a file twice; a phone's width; printing to PDF; killing the browser; and two
tabs saving in the same millisecond, which loses one change as README.md says. Plays of up to 40
actors, 100 roles, 60 scenes and 60 dates opened a date in under a second. 6,000 random runs of
moves, holds and times on the sample, through the rules alone, gave no panic. I saw no cast that
breaks a rule, and no wrong clock time.

### Bugs

1. **Enter adds another name if the one that's typed in full is already chosen.** In the sample, open
   The play, Company, Edit Funke. Under "Parts that they know", type `Risi`, press Enter, and save.
   - Right: her parts stay as they are, since she knows Risi. README.md says "Enter takes a name
     that's typed in full before any that contains it."
   - Seen: the list offers only Mama Risi, and Enter adds that. Once Ngozi misses the bus, Funke is
     offered for Mama Risi, a part that she doesn't know.
   - The same in Edit The Shrine, under "Roles on stage", puts Mama Risi in the scene. That leaves
     Sergeant empty in the usual cast.

2. **Shortening a scene can mark an actor's own role as one that they're covering.** In the sample,
   at Benin City, take Efosa off the bus and press "Finish it for me". Run the Interval in 5.
   - Right: Lorry Driver stays a "Usual role" of Tunde's. He plays it before and after, and the ticket
     says that only the clock changes. README.md allows the move that's added, but not this.
   - Seen: the chart draws it as "Covering", the cast list highlights it, and his sheet marks The
     Motor Park and The Checkpoint as covered scenes. That sheet's own words say that he covers only
     Reporter and Chief.

### For the owner to decide

README.md allows each of these, but they could hurt.

1. **A hold can recast or reopen a finished chain, though it only adds time.** At Benin City, take
   Funke off the bus, press "Finish it for me", and hold 1 min after The Palace. Olori is now empty
   and the sheets are gone, though the finished cast still works. At Nsukka, finish the chain and
   hold 2 min after The Drums. Magistrate and Herbalist change hands and the date stays covered, so
   sheets that were handed out have the wrong roles. The page says only "2 earlier moves don’t fit
   any more." Lengthening a shortened scene can recast too. Should these keep the cast, as
   shortening does?
2. **A shorter time is refused only for the sake of those who are cast now.** At Ile-Ife, The Drums
   in 8 is accepted, and turns a chain of 4 moves into "No chain can cover this date". The Interval in
   7 is accepted there too, and if Tunde then turns up, Lorry Driver is empty. Each time the advice is
   to hold the show, and nothing names the shorter time as the cause.
3. **The ticket allows any time from 1 minute, but one that makes someone late is refused,** such as
   The Drums in 7 at Benin City. The other choice is to accept it and empty a role.
4. **The search can give up on a date that's plainly lost.** Take nine actors who know all twenty
   roles, a finale with nine roles on stage, and one absence. The page says "There are too many ways
   to try them all. Make a move, and the rest may become clear", and not that eight can't play nine.

# Reviews

## 2027-01-09, of b8fd8c6

**Tried,** in Chromium: shorter times and holds on finished and unfinished chains; typed names; odd
names, titles and years; double clicks; Undo, and Ctrl+Z with a form open; replacing the play and
getting it back; opening a file twice; a phone's width; printing to PDF; killing the browser; and two
tabs saving in the same millisecond, which loses one change as README.md says. Plays of up to 40
actors, 100 roles, 60 scenes and 60 dates opened a date in under a second. 6,000 random runs of
moves, holds and times on the sample, through the rules alone, gave no panic. I saw no cast that
breaks a rule, and no wrong clock time.

### Bugs

1. **Enter adds another name if the one that's typed in full is already chosen.** In the sample, open
   The play, Company, Edit Funke. Under "Parts that they know", type `Risi`, press Enter, and save.
   - Right: her parts stay as they are, since she knows Risi. README.md says "Enter takes a name
     that's typed in full before any that contains it."
   - Seen: the list offers only Mama Risi, and Enter adds that. Once Ngozi misses the bus, Funke is
     offered for Mama Risi, a part that she doesn't know.
   - The same in Edit The Shrine, under "Roles on stage", puts Mama Risi in the scene. That leaves
     Sergeant empty in the usual cast.

2. **Shortening a scene can mark an actor's own role as one that they're covering.** In the sample,
   at Benin City, take Efosa off the bus and press "Finish it for me". Run the Interval in 5.
   - Right: Lorry Driver stays a "Usual role" of Tunde's. He plays it before and after, and the ticket
     says that only the clock changes. README.md allows the move that's added, but not this.
   - Seen: the chart draws it as "Covering", the cast list highlights it, and his sheet marks The
     Motor Park and The Checkpoint as covered scenes. That sheet's own words say that he covers only
     Reporter and Chief.

### For the owner to decide

README.md allows each of these, but they could hurt.

1. **A hold can recast or reopen a finished chain, though it only adds time.** At Benin City, take
   Funke off the bus, press "Finish it for me", and hold 1 min after The Palace. Olori is now empty
   and the sheets are gone, though the finished cast still works. At Nsukka, finish the chain and
   hold 2 min after The Drums. Magistrate and Herbalist change hands and the date stays covered, so
   sheets that were handed out have the wrong roles. The page says only "2 earlier moves don’t fit
   any more." Lengthening a shortened scene can recast too. Should these keep the cast, as
   shortening does?
2. **A shorter time is refused only for the sake of those who are cast now.** At Ile-Ife, The Drums
   in 8 is accepted, and turns a chain of 4 moves into "No chain can cover this date". The Interval in
   7 is accepted there too, and if Tunde then turns up, Lorry Driver is empty. Each time the advice is
   to hold the show, and nothing names the shorter time as the cause.
3. **The ticket allows any time from 1 minute, but one that makes someone late is refused,** such as
   The Drums in 7 at Benin City. The other choice is to accept it and empty a role.
4. **The search can give up on a date that's plainly lost.** Take nine actors who know all twenty
   roles, a finale with nine roles on stage, and one absence. The page says "There are too many ways
   to try them all. Make a move, and the rest may become clear", and not that eight can't play nine.

## 2027-01-09, a second look, of 018162e

The code is the same as above. **Tried,** in Chromium, on the released site: a new play from
nothing; repeated scene titles, and two shows on one day; odd numbers in the editor; dates typed by
key; other time zones and languages; touch and held keys; dragging scenes; long tours and paged
tables; full storage and a damaged save; restarting the browser; and printing in dark mode, and
sheets longer than a page.

I also compared the page with a model written apart from it. On 18,000 small, drawn plays with
further costumes, holds, shorter times and clashing usual roles, every forecast and lesson agreed.
So did the advised holds, which I compared wherever 7 added minutes or fewer would do. In 3,200
random presses, the moves, empty roles, scene times and sheets' entrances agreed too. On plays of the
sample's size, taking 1,300 advised holds never left a longer chain than was promised. I saw no cast
that breaks a rule, no wrong clock time and no panic.

### Bugs

1. **On a long tour, the later dates can't be opened with a plain mouse.** In a window 1366 wide,
   add ten dates to the sample: Ibadan, Lagos, Abeokuta, Akure, Ilorin, Enugu, Calabar, Jos, Kano and
   Sokoto. Go to Recast.
   - Right: any date can be chosen, since that's the first step in README.md, and the open one shows.
   - Seen: the row of dates is cut off at Enugu, with no scroll bar or arrows. Pressing Enugu,
     dragging the row and turning the wheel all leave the last four out of sight, and nothing else
     on the page opens a date. Only the arrow keys or a sideways scroll reached them. With Sokoto
     open, going to Running sheets puts the row back at its start, so no date in it is marked.

2. **An actor's own role is marked as covered with no shorter time, too.** This is another way to
   bug 2 above. In the sample, give Pastor 30 minutes to dress. At Benin City, choose Efosa for
   Pastor, who is the starred cover, and press "Finish it for me".
   - Right: Pastor is a "Usual role", since Efosa is its usual actor.
   - Seen: the chart draws it as "Covering", the cast list highlights it, and his sheet marks The
     Motor Park as a covered scene. That sheet's own words say that he covers only Governor.

### For the owner to decide

README.md rules none of these out, but they could hurt.

1. **Moves made for one absence come back for someone else's.** At Benin City, take Efosa off the
   bus, press "Finish it for me", and put him back. The date says "Usual cast". Now take Tunde off.
   Nine of the old moves are made again unasked, and the page says "There’s no way to finish the chain
   after move 9." After "Start over", 4 moves do it. With Chidi in Tunde's place there's no dead end
   to warn her: it recasts 12 roles where 4 would do. With Bisi and then Adaeze, the date is "Covered"
   at once. Should moves that were set aside return only when the same absence does?
2. **Taking a part off an actor's list silently ends their being its usual actor.** Edit Funke,
   remove Masquerade and save. One Backspace in the empty field removes it. Add it back, and it's
   only under "Also knows", with Masquerade empty on all four dates. The form doesn't show which
   parts are her usual ones, and The play gives no warning either time. Undo does restore it.
3. **Two scenes with one title can't be told apart.** Rename The Gong to The Drums. Zaria's advice
   is "Hold 1 min after The Drums", which could be either. Find and a role's "On stage in" list such
   scenes as identical lines. A matinee and an evening show at one place also get identical tabs.
   Repeated names of roles and actors are refused.
4. **The forecast can ask for a move when every cover is marked "Dead end".** It says "There are too
   many ways to try them all. Make a move", and advises no holds or lessons, though the marks show
   that the date is lost. I saw this in 1 of 3,200 drawn plays of the sample's size. It's akin to the
   fourth choice above.
5. **After the browser restarts, the tour's earliest date is open,** not the one last used. In the
   middle of a tour, Running sheets then opens on a night that's past.

# Sunflower Spiral Player

This web page lets you hear the spirals in a sunflower. You type a short melody, and it's planted across 400 seeds, a note to a seed. The page measures which spirals the seeds form, and plays the arms that you choose on synthesized strings, from the center outward. An arm in a family of 13 finds the tune that's in every thirteenth note. Nudging the angle between the seeds regroups the spirals, so the same planting gives other tunes.

It's written in Stet, whose pages are experimental. It has only been tried in Chromium.

## Hear a first tune

Start the page from this folder. You need Stet, and Node 22.15 or later.

    stet run --watch

Then open this link, and press Play.

    http://127.0.0.1:8080/?melody=C+D+E+F+G+A+B&arms=sky.harp.1.13_mint.guitar.1.8

The harp's card shows "Seeds 1, 14, 27 … 391" and the tune C B A G F E D, since every thirteenth note of a rising scale makes a falling one. The guitar's card shows "Seeds 1, 9, 17 … 393" and the tune C D E F G A B. Those are the tunes that you hear.

In that link, `melody` gives the notes, with `+` for a space. `arms` gives the players, with `_` between them. `sky.harp.1.13` is the sky-blue player, on a harp, playing arm 1 of the family of 13. `mint.guitar.1.8` is the mint-green player, on a guitar, playing arm 1 of 8. A link can also give the parts below. The last four are shown with a fresh page's values.

| Part | What it gives |
|-|-|
| `.stretch` or `.round`, after a player | It gives that player the path Visible stretch, or Round the family. |
| `angle=137.508` | It gives the angle, in degrees. |
| `tempo=104` | It gives the beats a minute, from 50 to 200. |
| `rhythm=steady` | It gives "On the beat", and `free` gives "As it grew". |
| `phrase=full` | It gives the phrase length, which can also be 4, 6 or 8. |

From there, type a melody of your own or use the piano keys. Pick a family, and choose its arms by number or by clicking a seed. Change the angle with the buttons, by dragging a seed round the flower, or by letting it drift. Press Copy link to keep the piece or send it to a friend.

## The rules that always hold

1. The spiral counts come from the seeds' actual neighbors at the present angle.
2. Within a family of thirteen arms, each arm plays seeds exactly thirteen apart, and so on for any count.
3. Neither the angle, a path nor the phrase length ever changes a seed's note.
4. Every seed played is in its player's phrase at that moment. On Visible stretch and Round the family, that puts it in a stretch at that moment's angle.
5. The phrase length never changes when notes are due.
6. Nothing under "Your melodies" is lost until the tab closes. They're one list for the whole tab, through any Back, Forward, link or reload.
7. Scrolling never changes the piece. A finger or a pen sets a slider only by a tap, or by a drag that has gone 16 pixels sideways. A tap counts even if the page was still gliding.
8. P, N and W do only what the page says, wherever the focus is, except in the two text fields and in an open menu. A closed menu keeps its arrows and its other letters.
9. A drag goes on from the flower that's shown, even if a drift or a key has turned it since the press. Pressing on the flower, or moving the angle's slider, first enters an angle that's been typed, as Enter would.
10. At any window size, the playing controls show with the flower, or just below it as soon as the page scrolls.

## The other rules

### The melody

- A melody has up to 32 notes, as in `C D F# Bb3 - G5`. A dash is a rest. Octaves go from 2 to 6, and a note without one is in octave 4.
- While the text has a mistake in it, the last melody that could be read stays planted.
- A preset or Clear sets the field's text aside under "Your melodies", unless it's blank or a preset. Bringing one back counts as a preset. Nothing else sets a melody aside, not even opening a link. If the field was empty or had a mistake, the melody that was still planted isn't kept.
- Undo and redo are for typing. Once a button has changed the melody, they do nothing until there's more typing, and then go back only as far as that button's melody.
- Undo and redo never give either text field a text that it hasn't held. If the browser's own step would, as Chromium's can after a line break at the end, it does nothing, and the browser's other steps may be lost.

### The angle and the spirals

- The angle goes from 1° to 180° in thousandths of a degree, since wider angles are only mirror images. Setting it by hand stops a drift. A tap on the flower that slips is a drag, and so is a pinch there.
- Counting from 0, seed *n* lies √(*n* + ½) from the center and *n* angles round. So the flower's radius is 20, and evenly packed seeds are about 1.9 apart.
- Two seeds are *neighbors* if they're at most 2.6 apart, and no third seed is nearer to both than they are to each other. Thin gold lines join the neighbors in the chosen family.
- There's a *family* of *n* arms if at least 12 pairs of neighbors were planted *n* apart, and those pairs number at least 2*n* or at least 60. So short spirals at the rim count, which is where people count a real sunflower's.
- A family's button shows which way its arms wind going outward. They're straight if they turn less than 0.1° from seed to seed.
- An arm's *stretch* is its longest unbroken run of two or more seeds, each a neighbor of the next, at the present angle. A tie goes to the inner run, and some arms have none.

### The players

- There are up to six players. A fresh page has four, of whom the harp and mandolin go round, and the guitar and bass play their stretches. A newly chosen arm plays its stretch.
- The bass sounds a seed's note an octave lower, and the mandolin an octave higher.
- When a family goes, its players *regroup*, and keep their instruments and paths. They move to the family with the closest count, each to the arm through their old arm's innermost seed, even if their stretch began farther out. Where one goes doesn't depend on the others, so players who land on one arm share it. Turning back restores the choices.

### Paths and phrases

Each player has a *path*, and the piece has one *phrase length*. With Full, a player's *phrase* is all of the arm or stretch that they're on. With 4, 6 or 8, it's the first that many seeds of it, rests included. It ends sooner at the rim, or where the stretch does, so players' riffs can differ in length.

Each note is decided when it's due. If a player's last seed and the next along that arm are both in the phrase as it is then, the next is played. Otherwise the phrase is over, and the path says what follows, with no time lost.

- On **Whole arm**, the phrase is cut from the arm, from the center outward, even where its seeds aren't neighbors. The player starts it again.
- On **Visible stretch**, it's cut from the arm's stretch, and the player starts it again. A player who's due and has no stretch is silent, and starts afresh once there is one.
- On **Round the family**, it's cut from the stretch of the player's own arm, then from that of the next arm clockwise, and so on, skipping any arm without one. Clockwise is the order in which the arms' curves would meet the rim. The player's own arm still gives the title, the button, the link, the regrouping and the timing.

A change of path, regrouping to another arm, or Back to the center starts a player afresh, and choosing a phrase length doesn't. A Whole arm player who's regrouped and brought back before their next note keeps their place.

### Timing

- A note is *due* when it's sent to the speaker. That's up to 0.15 seconds before it sounds, so that a busy page doesn't make it late. A change of angle, path or phrase length in that time doesn't call it back.
- A family with more arms usually plays more slowly. "As it grew" keeps that in exact proportion for families of six or more, and "On the beat" rounds it to half beats. Smaller families are slowed so that their notes don't blur, which in "As it grew" leaves a family of 5 slower than one of 8.

### What the flower and the cards show

- A player's curve, beads and card show just the present phrase, on the arm that was last heard. If an angle leaves that arm no stretch, a player who goes round is shown on the one that they'll play next. Pointing at a seed previews its whole arm.
- A playhead never glides beyond its phrase. If a new angle or length leaves the last seed outside it, there's no playhead or lit note until the next note.
- A playhead names the note of the last seed that it reached. After a change of melody or tempo, that may not be the sounding note until the next is played. In a pause, it waits on its next seed and names that one.
- A card's tune stops where it would begin to repeat. So a phrase of 8 on a melody of 7 notes has eight beads, and at most seven notes on its card.
- On the two paths that follow stretches, a card keeps room for a whole arm's tune, or with 4, 6 or 8 for a phrase's, so that no stretch changes its height.

### Links, reloads and Back

- The *piece* is all that a link holds. The address follows it within half a second, even during a drift.
- A link's player with no path, or an unreadable one, gets Whole arm. Anything else that a link leaves out is as on a fresh page, and so is an unreadable angle, tempo, rhythm or phrase length.
- A link holds the arms that were chosen, and the families are measured when it's opened. So an old link follows today's rule, even where that moves a player.
- A reload keeps the piece to its latest change, and the melody as it was typed, mistakes and all. It needn't keep the family that's shown. Back and Forward find each page as it was left. All that is in the tab's storage, which goes when the tab is closed.

### Limits

- The first four cards need fit 1280 by 800 only on a fresh page with a mouse.
- The music may stumble on a busy device, as in a drift near 1°. A very sparse piece may slow down in a hidden tab.
- While the browser's storage is blocked or full, a melody that's set aside lasts only as long as its page.
- In an older browser, without the Navigation API, a page that Back has to load afresh has only the piece that's in its address.

## What is proved

The proofs rest on Stet's experimental model of pages. Those about playing cover the notes that the page sends to the speaker on each *tick*, of which there are 16 to a beat.

- **The families (rule 1)** are always exactly those defined above, as worked out in floating point. So are each arm's stretch, and the way that a family winds.
- **The seeds played (rules 2 and 4)** are each the one that "Paths and phrases" calls for after that player's last, in a family that the flower has. Going round never runs out of seeds, and never passes over an arm that has a stretch, in the order that the page gives the arms. Each seed is sent once, with its own note, on its player's instrument, and a rest sends nothing.
- **The seeds' notes (rule 3)** stay the same when the angle, a path or the phrase length is set, and at each step of a drift. A planted melody repeats from the first seed to the last. The compiler checks that every way of changing the angle goes through that proved code, and that only the melody's controls and opening the page can plant notes. New code in garden.stet that replaced the whole flower could get past those checks, and would need its own claim.
- **The timing (rule 5)** doesn't depend on the phrase length. Each player is due at a steady pace, which for families of six or more is as "Timing" gives it. They then play one seed, unless they're on Visible stretch and their arm has none.
- **"Your melodies" (part of rule 6)** gain the text that a preset or Clear should set aside. When the page stores them, it leaves out none that it has listed, or that it read from the tab's storage just before.
- **The players** move to the closest family when theirs goes, and keep their instruments and paths. Adding or removing one, or changing one's path, leaves the others as they were chosen.
- **Setting the angle by hand (part of rule 9)** leaves nothing typed in its field that could undo that later.

## What is only tested

Everything else is only tested. That includes rules 7, 8 and 10, the rest of 6 and 9, and these:

- Each control and link does what it says, and the flower and the cards show what's played.
- The ticks keep to the tempo.
- Players keep their places between ticks, as through a pause or a nudge, and start afresh just when the rules say so. Turning back restores their arms.
- The order of going round is clockwise.
- "Your melodies" are read, written and shown at the right times.
- Melodies and links are read rightly, each note has its pitch, and undo, Back and reloads work. A page opens its link only once.
- Every angle has a family, and no two arms of a family meet the rim at one place, so going round reaches every stretch. slow/every_angle.stet checks that at all 179,001 angles.

The page tests listen through a fake speaker, and test/real_speaker.py listens to the built page's Web Audio output in Chromium. It checks one note's pitch live, and renders the rest offline, so that a busy machine can't change the result. There it checks pitches to a tenth of a semitone, times to 2 ms, left and right, stalls, interruptions, and that six players in unison don't clip, in six loud pieces. Nothing checks the timbre, or the timing on a real device. Phones have only been emulated.

## Working on the code

    stet test            # runs the tests, some of them in Chromium
    stet test --scripts  # also tries the real sound, mouse and history, and needs Python 3.11 or later
    stet prove           # proves the claims
    stet release         # writes the site to site/dist

After a change to how the spirals are measured, also run `stet run slow/every_angle.stet --release`.

The code is all in site/src, and a file's tests are beside it. app.stet has the page, and the claims that cover all of it. opening.stet says what the page shows when it opens.

| Job | Files |
|-|-|
| Rules of the flower, with no vars or views | notes, melody, angles, seeds, spirals, winding, arms, spans, stretches, sunflower, twist, drawing |
| Rules of playing, with no vars or views | phrases, paths, ensemble, lineup, rhythms, performance, strings |
| State | garden, writing, your_melodies, turning, pointing, band, progress, playback, lights |
| Opening and keeping a piece | opening, pieces, links, visits, old_visit |
| Sound | speaker (the port), web_audio |
| The picture | picture, petals, trails, playheads |
| The controls | app, melody_panel, angle_panel, spiral_panel, ensemble_panel, transport, piano, note_row, slider, shortcuts, undoing, copy_link |
| Tests that span several files | laps, paths_played, phrases_played, scrolling |
| The tests' helpers | handling (the controls), looking (the screen), listening (the speaker), reckoning (a plain model) |

The page uses Stet's look, icons, toasts, tooltips and shortcuts. It leaves out extra/zoomable, since the flower is always drawn whole, and a drag on it changes the angle. Its sliders have one thumb, so widgets/range_slider doesn't fit.

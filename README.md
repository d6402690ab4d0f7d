# Sunflower Spiral Player

One melody is planted, a note to a seed, across the 400 seeds of a sunflower. The page measures which spirals the seeds form, and plays the arms that you choose on synthesized strings, from the center outward. An arm in a family of 13 finds the tune that's in every thirteenth note.

- **Press Play** to hear the first four arms.
- **Plant a melody** of up to 32 notes. Type it, as in `C D F# Bb3 - G5`, or use the piano keys. A dash is a rest. Octaves go from 2 to 6, and a note without one is in octave 4. If you try a preset or press Clear, your own melody waits under "Your melodies" until the tab is closed.
- **Choose the spirals.** Pick a family, and then up to six arms in all, by number or by clicking a seed.
- **Give each player a path:** the whole arm, the stretch of it that the eye sees, or round all the stretches of its family.
- **Choose a phrase length** of 4, 6 or 8 seeds, to hear the tunes as riffs.
- **Nudge the angle** with the buttons, by dragging a seed round the flower, or by letting it drift.
- **Copy the link** to keep the piece or send it to a friend.

It's written in Stet, whose pages are experimental. It has only been tried in Chromium.

    stet run --watch     # serves it on port 8080, and needs Node 22.15 or later
    stet test            # runs the tests, some of them in Chromium
    stet test --scripts  # also tries the real sound, mouse and history, and needs Python 3.11 or later
    stet prove           # proves the claims
    stet release         # writes the site to site/dist

After a change to how the spirals are measured, also run `stet run slow/every_angle.stet --release`.

## The paths

An arm's *stretch* is its longest unbroken run of two or more seeds, each a neighbor of the next, at the present angle. A tie goes to the inner run, and some arms have none.

- **Whole arm** plays from the center to the rim and starts again, even where its seeds aren't neighbors.
- **Visible stretch** plays the stretch outward, and starts it again. A player who's due and has no stretch is silent, and starts afresh once there is one.
- **Round the family** plays the stretch of the player's own arm, then that of the next arm clockwise, and so on. Clockwise is the order in which the arms' curves would meet the rim. It skips an arm without a stretch, and loses no time. The player's own arm still gives the title, the button, the link, the regrouping and the timing.

Each note is decided when it's due. With Full phrases, if the last seed and the next along its arm are both in that arm's stretch, the next is played. Otherwise the stretch is over. A change of path, regrouping to another arm, or Back to the center starts a player afresh. But a Whole arm player who's regrouped and brought back before their next note keeps their place.

A note is *due* when it's sent to the speaker. That's up to 0.15 seconds before it sounds, so that a busy page doesn't make it late. A change of angle, path or phrase length in that time doesn't call it back.

On a fresh page the harp and mandolin go round, and the guitar and bass play their stretches, as a newly chosen arm does. A link's player with no path, or an unreadable one, gets Whole arm.

A family's button shows which way its arms wind going outward. They're straight if they turn less than 0.1° from seed to seed.

## Phrases

The piece has one phrase length: Full, 4, 6 or 8. With Full, a player's *phrase* is all of the arm or stretch that they're on, as above. With a number, it's the first that many seeds of it, rests included. It ends sooner at the rim, or where the stretch does, so players' riffs can differ in length.

If a player's last seed and the next along that arm are both in the phrase as it is when the note is due, the next is played. Otherwise the phrase is over. The player starts it again, or on Round the family goes on to the next arm, losing no time. Choosing a length starts nobody afresh.

A player's curve, beads and card show just the phrase, and the playhead never glides beyond it. Pointing at a seed previews its whole arm.

Links and reloads keep the length. A fresh page has Full, and so does a link with no length or an unreadable one.

These always hold:

- With Full, everything plays as it did before there were phrases.
- Every seed played is in its player's phrase at that moment.
- The phrase length never changes a seed's note, or when notes are due.

## The controls, and what's kept

These always hold:

- Nothing under "Your melodies" is lost until the tab closes. They're one list for the whole tab, through any Back, Forward, link or reload.
- Scrolling never changes the piece. A finger or a pen sets a slider only by a tap, or by a drag that has gone 16 pixels sideways. A tap counts even if the page was still gliding.
- P, N and W do only what the page says, wherever the focus is, except in the two text fields and in an open menu. A closed menu keeps its arrows and its other letters.
- A drag goes on from the flower that's shown, even if a drift or a key has turned it since the press. Pressing on the flower, or moving the angle's slider, first enters an angle that's been typed, as Enter would.
- At any window size, the playing controls show with the flower, or just below it as soon as the page scrolls.

The other rules are:

- Only a preset or Clear sets a melody aside, and what it keeps is the field's text. Bringing one back counts as a preset, and opening a link doesn't.
- The address follows the piece within half a second, even during a drift. A reload keeps even the latest change, and the melody as it was typed, mistakes and all. Back and Forward find each page as it was left. Those are in the tab's storage, which goes when the tab is closed.
- A tap on the flower that slips is a drag, and so is a pinch there.

## Limits

- A reload needn't keep the family that's shown.
- After a change of melody or tempo, a playhead may name another note until the next is played.
- The first four cards need fit 1280 by 800 only on a fresh page with a mouse.
- The music may stumble on a busy device, as in a drift near 1°. A very sparse piece may slow down in a hidden tab.
- While the browser's storage is blocked or full, a melody that's set aside lasts only as long as its page.
- In an older browser, without the Navigation API, a page that Back has to load afresh has only the piece that's in its address.

## The rules, and what's proved

What's proved of playing is about the notes that the page sends to the speaker. The page counts time in *ticks*, 16 to a beat, and the proofs say what's sent on each tick, by the angle and phrase length at that moment. They rest on Stet's experimental model of pages.

These gaps apply to all of the rules, and are only tested:

- That each control and link does what it says, and that the flower and the cards show what's played.
- That the ticks keep to the tempo.
- That players keep their places between ticks, as through a pause, a nudge or a new phrase length, and start afresh just when the rules above say so.

**The spiral counts come from the seeds' actual neighbors at the current angle.** Counting from 0, seed *n* lies √(*n* + ½) from the center and *n* angles round, so the flower's radius is 20, and evenly packed seeds are about 1.9 apart. Two seeds are neighbors if they're at most 2.6 apart, and no third seed is nearer to both than they are to each other. There's a family of *n* arms if at least 12 pairs of neighbors were planted *n* apart, and those pairs number at least 2*n* or at least 60. So short spirals at the rim count, which is where people count a real sunflower's.

- Proved: the flower's families are always exactly those, as worked out in floating point.
- Checked at all 179,001 angles by slow/every_angle.stet, but not proved: every angle has a family.

**Within a family of thirteen arms, each arm plays seeds exactly thirteen apart.**

- Proved: every player is in a family that the flower has, and is due at a steady pace. Each time, they play one seed, unless they're on Visible stretch and their arm has none.
- Proved: on Whole arm, that seed is exactly the family's count beyond their last. They go back to the arm's first seed only when their phrase is over, or when they start afresh.
- Proved: each seed played is sent once, with its own note, on its player's instrument. A rest sends nothing.

**On Visible stretch and Round the family, every seed played is in a stretch at that moment's angle.**

- Proved: an arm's stretch is its longest run of neighbors, and the inner one on a tie. It has none only if no seed on it is a neighbor of the next.
- Proved: every seed played is in a stretch. Until the phrase is over, it's the next one outward, a neighbor of the last. Then it's the first of the player's own stretch, or of the next one round.
- Proved: going round never runs out of seeds, and never passes over an arm that has a stretch, in the order that the page gives the arms. That this order is clockwise is only tested.
- Checked at every angle, but not proved: no two arms of a family meet the rim at one place, so going round reaches every stretch.

**Every seed played is in its player's phrase at that moment. The phrase length doesn't affect the timing.**

- Proved: with 4, 6 or 8, the seed is among the first that many of its arm or stretch. A phrase is shorter only if the rim or the stretch's end comes first. With Full, it's the whole arm or stretch.
- Proved: who plays on each tick doesn't depend on the length.

**Neither the angle, a path nor the phrase length ever changes a seed's note.**

- Proved: setting any of them keeps every seed's note. So does each step of a drift, also where it turns back. A planted melody repeats from the first seed to the last.
- Checked by the compiler: every way of changing the angle goes through that proved code. Only the melody's controls, and opening a link or reloading, can plant notes.
- Where that stops: new code in garden.stet that replaced the whole flower, with a fresh one or a saved one, could get past these checks, and would need its own claim. That a link is loaded only once is only tested.

**Some smaller things are proved too.**

- Adding or removing a player, or changing one's path, leaves the others as they were chosen.
- When a family goes, its players move to the one with the closest count, and keep their instruments and paths. That turning back restores their arms is only tested.
- "As it grew" spaces notes in proportion to the family's count, for families of six or more. "On the beat" rounds that to half beats.
- Setting the angle by hand leaves nothing typed in its field that could undo that later.
- Which way a family winds is worked out as described above.
- A preset or Clear keeps the text that was in the melody field, unless that's blank or a preset. If the field was empty or had a mistake, the melody that was still planted isn't kept.
- When the page stores "Your melodies", it leaves out none that it has listed, or that it read from the tab's storage just before. The reading and writing themselves, doing them at the right times, and showing the list are only tested.

Everything else is only tested, including reading melodies and links, each note's pitch, the strings' tuning, undo and redo, Back and reloads, scrolling, shortcuts, drags and the layout. Phones have only been emulated.

**The sound itself is only tested.** The page tests listen through a fake speaker. test/real_speaker.py listens to the built page's Web Audio output in Chromium. It checks one note live, for its pitch. For the rest it steps the page's clock and renders the audio offline, so that a busy machine can't change the result. There it checks pitches to a tenth of a semitone, times to 2 ms, left and right, stalls, interruptions, and that six players in unison don't clip, in six loud pieces. Nothing checks the timbre, or the timing on a real device.

## What the brief left open

- The thin gold lines join the neighbors in the chosen family.
- The flower and the card show the present phrase, on the arm that was last heard. If a new angle or length leaves the last seed outside it, there's no playhead or lit note until the next note. If an angle leaves that arm no stretch, a player who goes round is shown on the one that they'll play next.
- A playhead names the note of the last seed that it reached. That's the sounding note, except just after a change of melody or tempo, and in a pause, when it waits on its next seed and names that one.
- On the two paths that follow stretches, a card keeps room for a whole arm's tune, or with 4, 6 or 8 for a phrase's, so that no stretch changes its height.
- A card's tune stops where it would begin to repeat, in a phrase too. So a phrase of 8 on a melody of 7 notes has eight beads, and at most seven notes on its card.
- When a family goes, its players move to the family with the closest count, each to the arm through their old arm's innermost seed, even if their stretch began farther out. Players who land on one arm share it, since where one goes doesn't depend on who else is playing. Turning back restores the choices.
- The bass sounds a seed's note an octave lower, and the mandolin an octave higher. The angle never changes a player's instrument.
- A family with more arms has fewer seeds on each, and usually plays them more slowly. "As it grew" keeps that in exact proportion for families of six or more, and "On the beat" rounds it to half beats. Smaller families are slowed so that their notes don't blur, which in "As it grew" leaves a family of 5 slower than one of 8.
- The angle goes from 1° to 180° in thousandths of a degree. Wider angles are only mirror images. Setting it by hand stops a drift.
- A link holds the arms that were chosen, and the families are measured when it's opened. So an old link follows today's rule, even where that moves a player.
- While the melody has a mistake in it, the last one that could be read stays planted.
- Undo and redo in the melody field are for typing. Once a button has changed the melody, they do nothing until there's more typing, and then go back only as far as that button's melody. They never give a text that the field hasn't held. If the browser's own step would, as Chromium's can after a line break at the end, it does nothing, and the browser's other steps may be lost. The angle's field is kept from such texts too.

## The code

It's all in site/src, with each file's tests beside it.

| | |
|-|-|
| Rules, with no vars or views | notes, melody, angles, seeds, spirals, winding, arms, spans, sunflower, stretches, phrases, paths, ensemble, lineup, rhythms, performance, strings, twist, drawing |
| State | garden, turning, band, progress, playback, lights, pointing, sharing, shelf |
| Sound | speaker (the port), web_audio |
| Views | app, picture, petals, trails, playheads, transport, slider, keyboard, keys, note_row, undoing and the four panels |

The page uses Stet's look, icons, toasts, tooltips and shortcuts. It leaves out extra/zoomable, since the flower is always drawn whole, and a drag on it changes the angle. Its sliders have one thumb, so widgets/range_slider doesn't fit.

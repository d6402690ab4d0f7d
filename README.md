# Sunflower Spiral Player

One melody is planted, a note to a seed, across the 400 seeds of a sunflower. The page measures which spirals the seeds form, and plays the arms that you choose on synthesized strings, from the center outward. An arm in a family of 13 finds the tune that's in every thirteenth note.

- **Press Play** to hear the first four arms.
- **Plant a melody** of up to 32 notes. Type it, as in `C D F# Bb3 - G5`, or use the piano keys. A dash is a rest. Octaves go from 2 to 6, and a note without one is in octave 4. If you try a preset or press Clear, your own melody waits under "Your melodies" until the tab is closed.
- **Choose the spirals.** Pick a family, and then up to six arms in all, by number or by clicking a seed.
- **Nudge the angle** with the buttons, by dragging a seed round the flower, or by letting it drift.
- **Copy the link** to keep the piece or send it to a friend.

It's written in Stet, whose pages are experimental. It has only been tried in Chromium.

    stet run --watch     # serves it on port 8080, and needs Node 22.15 or later
    stet test            # runs the tests, some of them in Chromium
    stet test --scripts  # also tries the real sound and mouse, and needs Python 3.11 or later
    stet prove           # proves the claims
    stet release         # writes the site to site/dist

After a change to how the spirals are measured, also run `stet run slow/every_angle.stet --release`.

## The rules, and what's proved

**The spiral counts come from the seeds' actual neighbors at the current angle.** Counting from 0, seed *n* lies √(*n* + ½) from the center and *n* angles round, so the flower's radius is 20, and evenly packed seeds are about 1.9 apart. Two seeds are neighbors if they're at most 2.6 apart, and no third seed is nearer to both than they are to each other. There's a family of *n* arms if at least 12 pairs of neighbors were planted *n* apart, and those pairs number at least 2*n* or at least 60. So short spirals at the rim count, which is where people count a real sunflower's.

- Proved: the flower's families are always exactly those, as worked out in floating point. The claims give these formulas and numbers themselves, and don't take them from the code.
- Only tested: that the page shows those counts and draws the seeds in those places. The tests compare both with a plain model, after each way of changing the angle.
- Not proved, but checked for all 179,001 angles by slow/every_angle.stet: every angle has a family.

**Within a family of thirteen arms, each arm plays seeds exactly thirteen apart.**

- Proved, of each tick that the page plays: every player who's due plucks once, in a family that the flower has. The seed is exactly that family's count beyond the player's last one, or else it's the arm's first, if they were at the rim or are new to the arm. A tick moves no playhead without a pluck. Every pluck but a rest is handed to the speaker once, with its seed's note and its player's instrument.
- Also proved: every arm is due at a steady pace, adding or removing a player keeps the others, and forgetting a player's playhead doesn't move another's. The compiler checks that only the controls under the flower can call `rewind`.
- Only tested: that the ticks keep coming at the tempo, that each button adds or removes the right player, and that a playhead keeps its place between them, as through a pause or a nudge. The tests listen to the page out to the rim and round again, in both rhythms.

**Changing the angle never changes a seed's note.**

- Proved: `garden.set_angle`, `turning.turn_to` and `turning.nudge` keep every seed's note. So does each step of a drift, `turning.creep`, also where it turns back. A planted melody repeats from the first seed to the last.
- Checked by the compiler, for the whole page: the buttons, the field, the slider, the keys, a drag and the drift can turn the flower only through `set_angle`, and can't plant notes. Only the melody's controls and the loading of a link can do that. The drift can make a flower only in `creep`.
- Where that stops: a new function in garden.stet that assigned a whole flower would need a claim of its own, if a handler or another task called it directly. So would one that put back a saved flower, if the drift called it outside `creep`. That a link is loaded only once, and that the picture shows each seed's note, is only tested.

It's also proved that players regroup into the closest family, and that the two rhythms space their notes, as described below. So is that a preset or Clear keeps the melody that it replaces, unless that's blank or a preset. Showing and storing those melodies is only tested. The claims about the page's own state rest on Stet's experimental model of pages.

Everything else is only tested: reading melodies and links, each note's pitch, the strings' tuning, undo and redo, and all that the page draws and its controls do.

**The sound itself is only tested.** The page tests listen through a fake speaker. test/real_speaker.py listens to the built page's Web Audio output in Chromium. It checks one note live, for its pitch. For the rest it steps the page's clock and renders the audio offline, so that a busy machine can't change the result. There it checks pitches to a tenth of a semitone, times to 2 ms, left and right, stalls, interruptions, and that six players in unison don't clip, in six loud pieces. Nothing checks the timbre, or the timing on a real device.

## What the brief left open

- An arm plays all the way from the center to the rim and starts again, even where its seeds aren't neighbors. The thin gold lines show where they are.
- When a family goes, its players move to the family with the closest count, each to the arm through the seed that it started from. Players who land on one arm share it, since where one goes doesn't depend on who else is playing. Turning back restores the choices.
- The bass sounds a seed's note an octave lower, and the mandolin an octave higher. The angle never changes a player's instrument.
- A family with more arms has fewer seeds on each, and plays them more slowly. "As it grew" keeps that in exact proportion for families of six or more, and "On the beat" rounds it to half beats.
- The angle goes from 1° to 180° in thousandths of a degree. Wider angles are only mirror images. Setting it by hand stops a drift.
- The address follows the piece within half a second, even during a drift. A reload keeps even the latest change, and the melody as it was typed, mistakes and all. Those are in the tab's storage, which goes when the tab is closed.
- A link holds the arms that were chosen, and the families are measured when it's opened. So an old link follows today's rule, even where that moves a player.
- While the melody has a mistake in it, the last one that could be read stays planted.
- Undo and redo in the melody field are for typing. Once a button has changed the melody, they do nothing until there's more typing, and then go back only as far as that button's melody. They never give a text that the field hasn't held. If the browser's own step would, as Chromium's can after a line break at the end, it does nothing, and the browser's other steps may be lost. The angle's field is kept from such texts too.

## The code

It's all in site/src, with each file's tests beside it.

| | |
|-|-|
| Rules, with no vars or views | notes, melody, angles, seeds, spirals, arms, sunflower, ensemble, lineup, rhythms, performance, strings, twist, drawing |
| State | garden, turning, band, progress, playback, lights, pointing, sharing |
| Sound | speaker (the port), web_audio |
| Views | app, picture, petals, trails, playheads, transport, keyboard, keys, note_row, undoing and the four panels |

The page uses Stet's look, icons, toasts, tooltips and shortcuts. It leaves out extra/zoomable, since the whole flower is always in view, and a drag on it changes the angle.

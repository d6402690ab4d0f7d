# Sunflower Spiral Player

One melody is planted, a note to a seed, across the 400 seeds of a sunflower. The page measures which spirals the seeds form, and plays the arms that you choose on synthesized strings, from the center outward. An arm in a family of 13 finds the tune that's in every thirteenth note.

- **Press Play** to hear the first four arms.
- **Plant a melody** of up to 32 notes. Type it, as in `C D F# Bb3 - G5`, or use the piano keys. A dash is a rest. Octaves go from 2 to 6, and a note without one is in octave 4.
- **Choose the spirals.** Pick a family, and then up to six arms in all, by number or by clicking a seed.
- **Nudge the angle** with the buttons, by dragging a seed round the flower, or by letting it drift.
- **Copy the link** to keep the piece or send it to a friend.

It's written in Stet, whose pages are experimental. It has only been tried in Chromium.

    stet run --watch    # serves it on port 8080, and needs Node 22.15 or later
    stet test           # runs the tests, some of them in Chromium
    stet prove          # proves the claims
    stet release        # writes the site to site/dist

## The rules, and what's proved

**The spiral counts come from the seeds' actual neighbors at the current angle.** Counting from 0, seed *n* lies √(*n* + ½) from the center and *n* angles round, so the flower's radius is 20, and evenly packed seeds are about 1.9 apart. Two seeds are neighbors if they're at most 2.6 apart, and no third seed is nearer to both than they are to each other. There's a family of *n* arms if at least 12 pairs of neighbors, and at least 2*n*, were planted *n* apart. It's proved that the flower's families are always exactly those, for the seeds' places at its present angle. The claims give those formulas and numbers themselves, and don't take them from the code. That an angle has any family at all isn't proved, but `stet run slow/every_angle.stet --release` checks all 179,001 of them.

**Within a family of thirteen arms, each arm plays seeds exactly thirteen apart.** It's proved, for every family, that a playhead's step goes outward by exactly the family's count, and goes to the arm's first seed only from the rim or when it's new to the arm. It's also proved that every pluck is of a seed on one of the ensemble's arms and has that seed's note, and that those arms are all in families that were found. That the plucks follow those steps one after another, and that the page hands these rules the flower that it shows, is only tested.

**Changing the angle never changes a seed's note.** That's proved, and so is the melody's repeating from the first seed to the last.

Everything else is only tested: reading melodies and links, the rhythms, the strings' tuning, the way from a pluck to the speaker, and all that the page draws and its controls do. The tests listen through a fake speaker. Of the real Web Audio one, they check only that it runs without an error.

## What the brief left open

- An arm plays all the way to the rim and starts again, even where its seeds are no longer neighbors. The thin gold lines show where they are.
- When a family goes, its players move to the family with the closest count, each to the arm through the seed that it started from. Two may then share an arm. Turning back restores the choices.
- The bass sounds a seed's note an octave lower, and the mandolin an octave higher. The angle never changes a player's instrument.
- A family with more arms has fewer seeds on each, and plays them more slowly. "As it grew" keeps that in exact proportion for families of six or more, and "On the beat" rounds it to half beats.
- The angle goes from 1° to 180° in thousandths of a degree. Wider angles are only mirror images. Setting it by hand stops a drift.
- While the melody has a mistake in it, the last one that could be read stays planted.

## The code

It's all in site/src, with each file's tests beside it.

| | |
|-|-|
| Rules, with no vars or views | notes, melody, angles, seeds, spirals, arms, sunflower, ensemble, lineup, rhythms, performance, strings, twist, drawing |
| State | garden, band, playback, lights, pointing, sharing |
| Sound | speaker (the port), web_audio |
| Views | app, picture, petals, trails, playheads, transport, keyboard, keys, note_row and the four panels |

The page uses Stet's look, icons, toasts, tooltips and shortcuts. It leaves out extra/zoomable, since the whole flower is always in view, and a drag on it changes the angle.

# Reviews

The bugs in both of these have been fixed, and the owner has settled their other points. README.md has the rules.

## 2027-01-08, of commit 334684c

All of this was tried on the built page, in Chromium.

- **The playing held.** In 80 random sessions, some 42,000 notes matched a model written for this review, in seed, instrument and time. Between bursts of play they changed the angle, paths, phrase length and rhythm. The families, the cards' seeds and the numbers of beads matched too.
- **Nothing went wrong with** odd and damaged links, odd notes and angles, 32 and 33 notes, a paste of 80,000, the shortcuts, clicks during a drift, a drag during play, quick pauses, or windows of 1280 by 800 and 320 by 640. Thirty more unisons of six players didn't clip.
- **The bugs** came from using Back and Forward, mixing two controls, and turning a phone sideways. The phones were Chromium's emulation.

### Bugs, worst first

**1. After the browser's Back button, a melody of your own can be lost.**

- Input: in one tab, open `/`, and then `/?melody=C+D`. Paste `G F# Bb3 - E5` over the melody and press Scale, so that it waits under "Your melodies". Wait a second, go Back, press Twinkle, and reload.
- Right: "Your melodies" has `G F# Bb3 - E5`. README.md says that it waits there until the tab is closed.
- Seen: there's no "Your melodies" after Back, or after the reload. Forward still shows the melody, but a reload there loses that last copy, without warning.
- Also: on a fresh page, paste `C D | E H G A` over the melody. Open `/?melody=C+D` in that tab and go Back. The field still has that text, but a reload replaces it with Meadow. README.md says that a reload keeps the melody as it was typed, mistakes and all.

**2. Typing an angle and then dragging the flower throws one of the two away.**

- Input: on a fresh page, type `99.5` over the angle. Without pressing Enter, drag a seed a little way round with the mouse.
- Right: the drag goes on from the flower that's shown, with the seed in hand following the pointer.
- Seen: the press turns the flower to 99.500°. The drag then makes it jump back by 38°, and it ends at 137.555°.
- By touch, at 390 by 844, it's the drag that's lost. The flower and the address go to 137.623°, while the field still says `99.5`. Tapping Play then turns the flower to 99.500°.

**3. On a phone held sideways, Play and Phrase stay off the screen as you scroll.**

- Input: open `/` at 844 by 390, and scroll down.
- Right: they come into view just below the flower, as they do at 667 by 375. The ticket says that the choice works on a phone.
- Seen: the flower stays fixed, with just a sliver of Play at the bottom edge. The page scrolls 1,318 pixels in all. Half of Play shows only after about 1,240 of them, and half of Phrase after about 1,300. At 915 by 412, Phrase is hidden in the same way.

### For the owner to decide

1. **Should a card show all of a short phrase?** With `/?melody=C+D+E&phrase=4&arms=sky.harp.1.13`, the riff is C D E C, but the card's tune is C D E, which would be another riff if it were repeated. README.md says that it's deliberate. The ticket says that the card shows the phrase's tune.
2. **Should a preset keep the planted melody, as well as the field's text?** Paste `G F# Bb3 - E5`, then select it all and delete it. The page says that it's still planted. Press Scale, and it's gone, with nothing under "Your melodies". If you put `x` over `G F# Bb3` and press Scale, only `x` is kept.
3. **May a drift make the music stumble?** README.md says that nothing checks the timing on a real device. With a fresh page's players drifting from 1°, notes that should be 0.29 s apart were up to 0.37 s apart, and with six going round, 0.45 s. At Golden the time was exact, until the processor was slowed four times, which gave up to 0.41 s.
4. **Should "As it grew" play a family of 5 more slowly than one of 8?** At 137.965°, their notes are 0.36 s and 0.29 s apart. It's deliberate, but README.md said that more arms always play more slowly.
5. README.md's own question, on phrases in short stretches, is still open. With 8, a fresh page's harp plays phrases of only three or four seeds.

## 2027-01-08, of commit 02a9b28

This looked where the review above didn't. It's the same code, built and tried in Chromium, with phones emulated. That review's bugs and questions still stand.

- **The picture held.** At 8,524 angles from 1° to 180°, the families matched a model written for this review. So did their winding, and the places of the seeds, beads and curves. Pointing named each of the 400 seeds and its note rightly, at three angles and window sizes.
- **The live sound held.** No note was sent late from a cold start, even with six players on 32 different notes at 200 beats a minute. Ordinary pieces kept time for 100 seconds in a hidden tab. The music went on after the tab was frozen, or left and returned to. Nine minutes of play in a drift showed no leak.
- **Nothing went wrong with** blocked storage, a browser without Web Audio, half-composed text from an input method, touch drags through a regrouping, a menu held open during play, six families on a small phone, or the focus after a button goes. The chosen buttons still show in high contrast.
- **The two bugs** are small, and came from using one control just after another.

### Bugs, worst first

**1. After using a path menu, the W shortcut changes that player's path.**

- Input: on a fresh page, press Play. Click the guitar's path menu, choose Round the family, and press W.
- Right: the angle goes to 137.518°, and the paths stay. The page says "W wider", and that's what it does after a button, the tempo slider or the drift switch.
- Seen: the angle stays at 137.508°. The guitar is switched to Whole arm, and its card says "Seeds 2, 23, 44 … 380". Just opening the menu and pressing Escape is enough to set this up. P and N do nothing then, so P doesn't pause.

**2. During play, a playhead can name a note that isn't sounding.**

- Input: open `/?melody=C+D+E+F+G+A+B&arms=sky.harp.1.55&tempo=200`. Press Play, and at once click the left end of the tempo slider.
- Right: the playhead says C until the next note, B, is heard. README.md says that it names the sounding note, except in a pause.
- Seen: it says B about two seconds before that's played, while the card still lights C. It's right again from the next note.
- Also: without `&tempo=200`, press Play and then Meadow. The playhead and the card both show A3 until the next note, though the note that was played is C.

### For the owner to decide

1. **Should scrolling or zooming on a phone be able to change the piece?** At 390 by 844, an upward swipe that began on the angle's slider scrolled the page, and also took the angle from 137.508° to 64.330°. One on the tempo's slider took 104 to 58. That's how Chromium's sliders behave, but nothing brings the old value back. A pinch on the flower didn't zoom, and turned it to 136.697°.
2. **Should the four cards fit 1280 by 800 with every preset?** The ticket asks for them there, and they fit on a fresh page. With Sakura the fourth ends at 916 pixels, and only its top edge shows. It ends at 842 with Twinkle, 817 with Scale or Lucas, and 926 on a fresh page with a touch screen. Play and Phrase stay in view.
3. **How far may a tap on a seed slip?** At 390 by 844, a tap on seed 100 that moves 4 pixels chooses its arm. One that moves 5 chooses nothing, and turns the flower to 137.527°. This needs trying on a real phone.
4. **Should opening a link set your own melody aside?** Paste `G F# Bb3` over the melody, and open `/?melody=C+D` in that tab. There's nothing under "Your melodies". README.md promises that only for a preset or Clear.
5. **Should a reload keep the family that's shown?** Pick the family of 55, add its arm 3, and reload. The player is kept, but the flower and the arm buttons are back on 21.
6. **May a very sparse piece slow down in a hidden tab?** `/?melody=C+-+-+-+-+-+-+-+-+-+-+-+-&arms=sky.harp.1.55&tempo=50` should play a note every 33.6 seconds. Hidden, its second came after 39, and there was no third in the next 80. A piece with gaps of 14 seconds kept time.

# Reviews

## 2027-01-08, at 8e98c4a

Two bugs were seen. Neither touches what's stored or sent.

### What was tried

- The released page in Chromium, served from a folder: winning, going back, **Show me**, copying a
  link, watching, racing, Back and Forward, and opening a saved picture. Two fingers on the pad, at
  360 by 640, 640 by 360 and 320 by 568. The key events of other keyboard layouts.
- Two tabs setting best times, storage that's full or blocked, and stored runs that were cut short.
  Damaged links, and runs of five minutes and of one tick more. Odd characters, and a pasted name of
  95,000.
- A program that does as the advice says, with ↓ for its run-ups, and jumps after varied delays. It
  won all of some 35,000 games, on about 200 likely names and over 5,000 random ones of up to 24
  characters, and no word lacked a route. Over 22,000 of those wins were put in links, and each read
  back with its own time.
- The tests of the spark, run, game, tape, recording and link, run as the page's JavaScript. They pass.

### Bugs

**1. On a Colemak keyboard, the S key throws the run away.** That layout types "r" in the place of S.

- Input: start "ghost" on "Golden Horse Motel", jump over the g onto the o, and run on to the first l.
  Press the key between A and D, which sends `code: "KeyS", key: "r"`.
- Right answer: the spark rests at the start of the l, with the o dark and the clock running, as in the
  ticket's case 4. The page takes W, A, S and D by their place, to suit any layout, and the other three
  keys aren't affected.
- What it did: it started over. Every letter was lit again, and the clock went from 4.2 to 0.0. The key
  that types "s" there (`code: "KeyD"`) runs forward, so neither S goes back.
- Also, on a Russian layout the R key (`code: "KeyR", key: "к"`) does nothing, though the button shows R.

**2. A gray line turns green as soon as the spark is in the air.**

- Input: start "a" on "Mam", land on the first m, and press ↓. Hold ←, so that the line is gray and
  ends on the first bracket, and jump. As a link's run, that's `r30R46s30e1L20`.
- Right answer: the line stays gray. README.md says that it's gray for a jump "onto a bracket behind
  you when there's no blue letter to go back for".
- What it did: it was green for the whole flight, with "Steer in the air just as you are now", and that
  "good landing" is the dead end of question 1. A hop straight up from a bracket turns green too.

### For the owner to decide

1. **Should the page say when a run is stuck?** After the jump in bug 2, the m that the route needs is
   dark. With → held, the line is only gray or red, and the page goes on saying "jump when the dotted
   line is green" and "Press ↓ to go back for a run-up". It never suggests starting over. README.md
   promises a green line only along the route.
2. **Should ↓ take back a jump from a tube?** The ticket asks for that, and the key does nothing there,
   even while the line is red. That's the first question in README.md, and it leaves half of the
   ticket's wish unmet: most jumps begin on a tube, and a bad one can still only be watched.
3. **Should "out of room" show while → is held on a green line?** The ticket's case 1 expects it, and
   the page says "Jump now". That's the second question in README.md.
4. **Should equal times always look equal?** Play the page's own route for "a" on "Mam"
   (`r30R76R66R53`, exactly 3.75 seconds), and it says "You burned it out in 3.7 seconds. The page
   takes 3.8."
5. **Should a link outlast a change to the courses?** README.md says that moving a bracket or changing
   the rules can damage runs that were sent or stored. Nothing in a link says which version made it, so
   the friend would be told only that the run is damaged. This one wasn't tried.

## 2027-01-08, a second look, at 95e7fbd

Two small bugs were seen. Neither loses anything that's stored. The code is as the first review saw it.

### What was tried

- The released page in Chromium: keys after the focus has left the game, double clicks and taps, a
  name typed by an input method, and typing on a processor slowed four times. Long messages on phones,
  upright and on their side.
- Going Back to a cached page after a win in a newer one, and then winning there. Rubbish under each
  stored key. Nothing else that was stored was lost.
- Links with tracking parameters, fragments, and each ASCII punctuation mark at the end. A folder with
  a space, an accent and a % in its name. A saved picture and a link with & and ' in the name.
- Green jumps from each tick of a run-up, with either arrow or none, on about 1,000 courses. Each line
  stayed green and kept its end in flight, and none led to a loss or to a rail with no way on.
- Some 14,000 messages of the player's own, on random names, most of them full of awkward letters. One
  was refused for want of a route, as README.md allows: `iiid'lfld` on `lhfiiikb dj'hlfld`.

### Bugs

**1. A backtick or a backslash after a link's run loses the picture too.** A link that's copied out of
a chat's code quotes can have one.

- Input: open ``?name=mam&lit=010&says=a&run=r30R76R66R53` ``, or the same with `\` for the backtick.
- Right answer: the sign that says "a", with "The run in this link is damaged." README.md says that a
  link whose run can't be read "shows its picture, and a notice". That's what a full stop, a bracket
  or `%60` in the same place gives.
- What it did: it showed the menu, and "That link is damaged, so here's a fresh sign." So did a whole,
  good link followed by ``&x=` `` or by `#100%`.

**2. On a phone, a long message breaks the clock across two lines.**

- Input: at 360 by 640, start "wagon wheel motor in" on "Wagon Wheel Motor Inn", tap ←, and wait until
  the clock has 12.4 seconds.
- Right answer: "12.4" on one line, under "Seconds". The ticket asks that everything fits that phone.
- What it did: it showed "12." above "4", under "SECO" and "NDS". The caption breaks for shorter
  messages too, as "SECON" and "DS" for "old horse motel" on "Golden Horse Motel". With 23 m's as the
  message, even "0.0" is split. The buttons all still fit.

### For the owner to decide

1. **Should the advice steer a player into a loss that a stand-in could save?** Start "m" on "Mam", and
   land on the pink m (`r49R47s15`). Jumping whenever the page says "Jump now" then burns the other m,
   and ends in "Lights out". Going on with `r83R62` wins. README.md names this gap, but the page says
   only "That pink letter is lost", and never that the blue m would do.
2. **Should a message be told that it isn't in a name that plainly has it?** "thin inn" on "The
   Thunderbird Motor Lodge and Inn" gets "Those letters aren't all in the name, in that order", since
   "Inn" is past the 24th letter. README.md names this too, and the warning about 24 letters does show.
3. **Should starting over keep the spark in view, as going back does?** At 360 by 640, press **My turn**
   13 seconds into **Show me** for "ghost". The spark is off the screen for 0.8 seconds while the camera
   glides back. After R, a player who runs at once first sees it with 0.7 on the clock, at "Jump now".
4. **Should a double tap start the clock?** On an upright phone, **Jump** appears where **Light the
   spark** and **Race it** were. A second tap hops on the spot, and sets off the clock and the rival. The
   buttons at a run's end wait for a moment, and the pad at its start doesn't.

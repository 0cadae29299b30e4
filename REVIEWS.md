# Reviews

## 2027-01-08, at 8e98c4a

Two bugs were seen. Neither touches what's stored or sent.

### What was tried

- The released page in Chromium, served from a folder: winning, going back, **Show me**, copying a
  link, watching, racing, Back and Forward, and opening a saved picture. Two fingers on the pad, at
  360 by 640, 640 by 360 and 320 by 568. The key events of other keyboard layouts.
- Two tabs setting best times, storage that's full or blocked, and stored runs that were cut short.
  Damaged links, and runs of five minutes and of one tick more. Odd characters, and a pasted name of
  95,000.
- A program that does as the advice says, with ↓ for its run-ups, and jumps after varied delays. It
  won all of some 35,000 games, on about 200 likely names and over 5,000 random ones of up to 24
  characters, and no word lacked a route. Over 22,000 of those wins were put in links, and each read
  back with its own time.
- The tests of the spark, run, game, tape, recording and link, run as the page's JavaScript. They pass.

### Bugs

**1. On a Colemak keyboard, the S key throws the run away.** That layout types "r" in the place of S.

- Input: start "ghost" on "Golden Horse Motel", jump over the g onto the o, and run on to the first l.
  Press the key between A and D, which sends `code: "KeyS", key: "r"`.
- Right answer: the spark rests at the start of the l, with the o dark and the clock running, as in the
  ticket's case 4. The page takes W, A, S and D by their place, to suit any layout, and the other three
  keys aren't affected.
- What it did: it started over. Every letter was lit again, and the clock went from 4.2 to 0.0. The key
  that types "s" there (`code: "KeyD"`) runs forward, so neither S goes back.
- Also, on a Russian layout the R key (`code: "KeyR", key: "к"`) does nothing, though the button shows R.

**2. A gray line turns green as soon as the spark is in the air.**

- Input: start "a" on "Mam", land on the first m, and press ↓. Hold ←, so that the line is gray and
  ends on the first bracket, and jump. As a link's run, that's `r30R46s30e1L20`.
- Right answer: the line stays gray. README.md says that it's gray for a jump "onto a bracket behind
  you when there's no blue letter to go back for".
- What it did: it was green for the whole flight, with "Steer in the air just as you are now", and that
  "good landing" is the dead end of question 1. A hop straight up from a bracket turns green too.

### For the owner to decide

1. **Should the page say when a run is stuck?** After the jump in bug 2, the m that the route needs is
   dark. With → held, the line is only gray or red, and the page goes on saying "jump when the dotted
   line is green" and "Press ↓ to go back for a run-up". It never suggests starting over. README.md
   promises a green line only along the route.
2. **Should ↓ take back a jump from a tube?** The ticket asks for that, and the key does nothing there,
   even while the line is red. That's the first question in README.md, and it leaves half of the
   ticket's wish unmet: most jumps begin on a tube, and a bad one can still only be watched.
3. **Should "out of room" show while → is held on a green line?** The ticket's case 1 expects it, and
   the page says "Jump now". That's the second question in README.md.
4. **Should equal times always look equal?** Play the page's own route for "a" on "Mam"
   (`r30R76R66R53`, exactly 3.75 seconds), and it says "You burned it out in 3.7 seconds. The page
   takes 3.8."
5. **Should a link outlast a change to the courses?** README.md says that moving a bracket or changing
   the rules can damage runs that were sent or stored. Nothing in a link says which version made it, so
   the friend would be told only that the run is damaged. This one wasn't tried.

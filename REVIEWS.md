# Reviews

Bugs 1 to 4 below have since been fixed, and scrolling no longer changes a slider. The owner has
settled the rest as the page stands, and README.md gives its known limits.

## 2027-01-09, at f83a68b

I used the built page in Chromium by mouse, keys and touch, at 1280 and 390 pixels wide. I tried
holding through drags, sliders, Undo, a spray and a test, odd entries, steps taken twice, two tabs,
the Back button, a saved drill that's cut short, 37 obstacles and 300 throws.

On 2,175 random drills, the page's water times were right. In a simulation of my own, its 1,192 arcs
passed within 30 cm of the point and went no more than 3 cm into an obstacle, and its 2,796 held
lines were true. On 36 of the drills, the shading matched the verdict at every mark. Calling the
rules directly, 1,494 fits had a typical error under 0.4 m, and 16,000 offered tilts all hit.

### Bugs, worst first

**1. A double click on "Remove" deletes a second measured throw.**

- Input: on a first visit, double-click the × of the 25° throw, or double-tap it on a phone.
- Right: only that throw goes. Nobody pointed at another, and throws are measured in the field.
- Seen: the 25° and 45° throws both go, with no notice. One Undo brings back only the 45° one, and
  after a reload neither can be had. Under "Obstacles", a double click on the fuselage's "Remove"
  takes the container too.

**2. An arc is offered whose water stops on a fence before the landing point.** It's rare: about 1
in 3,000 offered arcs to points just behind the top of a fence, where the stream only grazes it.

- Input: the first truck, at 26 m, with a nozzle speed of 45 m/s, a drag of 0.80% a meter, a 10 kt
  tailwind and no gusts. The only obstacle is a blast fence at 60 m, and the landing point is at
  61.7 m and 5.9 m up. Spray the low arc, and hold it.
- Right: "Blocked", by the fence. SPEC.md offers an arc only if it clears every obstacle, and
  README.md counts a touch as a hit. A shot hits a raised point only within 1 m, before it stops.
- Seen: "Only the low arc reaches", at 9.0°, and the mark is shaded as workable. The spray and the
  held stream both stop on the fence, 1.7 m before the point. The line is "Held at 9.0°: Hit.", and
  the arc says "It goes on to hit the blast fence."
- With the first model, the truck at 15 m, still air and the point at 60.5 m and 5.9 m up, 21.4° is
  offered with no warning, and its water stops on the fence too.

**3. A slider can be let go at a wind that's shown but isn't the drill's.**

- Input: on a first visit, drag the wind to still air and let go. Drag it on to 8 kt, press Ctrl+Z
  with the button still down, drag back to still air and let go.
- Right: the drill is in still air, and is saved, as the page shows.
- Seen: the page shows "Still air", but the saved wind is a 10 kt headwind. "Test me" then starts in
  that headwind, and moving the truck by a key brings it back too.
- On a phone: on a first visit, slide the wind and have the touch interrupted (touchcancel). Pick
  "Over the fuselage", and slide to a 10 kt headwind. That's shown, and still air is saved.

### For the owner to decide

- **Should a hit count through an obstacle?** Take the first truck at 15 m in still air, a blast
  fence at 60 m, and a landing point at 59.5 m and 3 m up. Hold the low arc, and move the point 1 m
  right, behind the fence. Both arcs are "Blocked" and all the water stops on the fence, but the line
  is "Held at 16.4°: Hit.", with "Close enough for a hit". That follows the 1 m rule, as a test's
  shots do, and could teach that a sheltered spot gets wet.
- **Should "It needs 79.9°" be said of a tilt that's blocked anyway?** With the truck at 40 m in
  still air, and the point on the ground under a container at 60 m, the high arc blames only the
  nozzle's limit. Raise the limit to 85°, and it's "Blocked".
- **Should entries take two decimal places?** A throw of 41.40 or 41.45 m, a nozzle of 4.50 m and a
  shot at 12.50° are refused with just "This isn't valid."

I also tried two gaps that README.md names, and found no harm. Of 7,841 arcs with no warning, swept
by fiftieths of a knot, one grazed an obstacle, by under a centimeter. With the first truck, a held
stream that skims a container's roof ended at most 12 cm early.

## 2027-01-09, a second review, at c05c602

I looked where the first review didn't, in Chromium, at widths from 320 to 1920 pixels. I tried
double clicks that land on a slider, swipes, drags with the page scrolled, a sorted table, Ctrl+Z in
a field, German, French and Arabic settings, full or blocked storage, a frozen tab and noisy throws.
The code hasn't changed since that review, so its bugs are still open. These two are milder.

On 3,048 random drills, I searched every mark in a simulation of my own, for a clear arc that the
page had left unshaded. I found only eight, all at 60 m/s in 40 kt, where the nearest tenth is
blocked and the next is clear, as README.md allows. The longest throws agreed to 15 cm, and so did
the gust figures and warnings for points on the ground. No fit to about 150 sets of noisy throws was
beaten by a grid search. In 2,900 random clicks, drags and keys, nothing panicked, and at every
tenth step outside a test the page agreed with a fresh tab.

### Bugs, worst first

**4. A double tap on "Leave the test" changes the drill's gusts, and saves them.**

- Input: on a first visit, on a phone of 412 by 915, tap "Test me". Then double-tap the middle of
  "Leave the test".
- Right: the test ends, and the drill is as it was, with gusts of ± 4 kt. README.md says that a test
  never changes the drill, and that in a test a double click takes one step.
- Seen: the gusts are ± 12 kt, with no notice. The high arc's spread goes from 5.4 m to 16.3 m
  short, and it gains a warning about the fuselage. After a reload it's still ± 12 kt, with no Undo.
- It also happens by touch at 360 by 800 and 430 by 932, from the score at 667 by 375, and by mouse
  in windows 680, 720 and 768 wide. It didn't at 390 or 1280 wide.

**5. With the page scrolled to its end, a level drag lifts the landing point off the ground.**

- Input: on a first visit at 1280 by 800, open "Obstacles" and scroll to the end of the page. Drag
  the crosshair 130 pixels straight to the right, and let go.
- Right: the picture holds still, and the page says "Aiming at the ground, 60.2 m away", as it does
  for the same drag when it isn't scrolled. The mouse never moved up.
- Seen: the picture jumps up and down under the mouse as many as ten times, by up to 34 pixels. The
  drag ends at "Aiming 60.2 m away and 1.2 m up", and that's saved. A faster one ended 3.6 m up.

### For the owner to decide

- **Should a fit warn when the throws can't settle the model?** With only two throws in still air,
  61 m at 30° and 60 m at 40°, it gives 49.8 m/s, and a 10 kt headwind takes 14.2 m off the longest
  throw. With 59 m and 62 m, it gives 28.8 m/s, and the same wind takes 7.6 m. Both say "Typical
  error 0.0 m", with no warning, and that loss is what the page is there to teach.
- **Should scrolling on a phone be able to change the model?** At 390 wide, an up-and-down swipe
  that starts on a slider scrolls the page, and also sets the slider and saves it. One took the
  fitted 34.0 m/s to 50.3 m/s. The wind, the gusts and the drag do the same.
- **Should a lesson replace an instructor's own layout for good?** Add some obstacles, pick a lesson
  and reload, and they can't be had back. README.md counts on Undo, which a reload empties.
- **Should a throw's × be in view on a laptop?** At 1100 and 1280 wide, the whole "Remove" column is
  out of sight until the table is scrolled sideways, just under "Replace them with your own truck's."
- **Should the very edge of the pan count as "Aiming at the fire"?** In "Into the wind" with no
  gusts, move the crosshair 2 m left and spray the high arc. After 9 s the fire is untouched, though
  the low arc puts it out in 8 s.
- **Should the fire pick up the crosshair as it's moved past by keys?** In "Into the wind", put the
  crosshair at 55 m, and press Left ten times on the fire. Both end at 50 m.

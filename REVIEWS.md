# Reviews

## 2027-01-09, at f83a68b

I used the built page in Chromium by mouse, keys and touch, at 1280 and 390 pixels wide. I tried
holding through drags, sliders, Undo, a spray and a test, odd entries, steps taken twice, two tabs,
the Back button, a saved drill that's cut short, 37 obstacles and 300 throws.

On 2,175 random drills, the page's water times were right. In a simulation of my own, its 1,192 arcs
passed within 30 cm of the point and went no more than 3 cm into an obstacle, and its 2,796 held
lines were true. On 36 of the drills, the shading matched the verdict at every mark. Calling the
rules directly, 1,494 fits had a typical error under 0.4 m, and 16,000 offered tilts all hit.

### Bugs, worst first

**1. A double click on "Remove" deletes a second measured throw.**

- Input: on a first visit, double-click the × of the 25° throw, or double-tap it on a phone.
- Right: only that throw goes. Nobody pointed at another, and throws are measured in the field.
- Seen: the 25° and 45° throws both go, with no notice. One Undo brings back only the 45° one, and
  after a reload neither can be had. Under "Obstacles", a double click on the fuselage's "Remove"
  takes the container too.

**2. An arc is offered whose water stops on a fence before the landing point.** It's rare: about 1
in 3,000 offered arcs to points just behind the top of a fence, where the stream only grazes it.

- Input: the first truck, at 26 m, with a nozzle speed of 45 m/s, a drag of 0.80% a meter, a 10 kt
  tailwind and no gusts. The only obstacle is a blast fence at 60 m, and the landing point is at
  61.7 m and 5.9 m up. Spray the low arc, and hold it.
- Right: "Blocked", by the fence. SPEC.md offers an arc only if it clears every obstacle, and
  README.md counts a touch as a hit. A shot hits a raised point only within 1 m, before it stops.
- Seen: "Only the low arc reaches", at 9.0°, and the mark is shaded as workable. The spray and the
  held stream both stop on the fence, 1.7 m before the point. The line is "Held at 9.0°: Hit.", and
  the arc says "It goes on to hit the blast fence."
- With the first model, the truck at 15 m, still air and the point at 60.5 m and 5.9 m up, 21.4° is
  offered with no warning, and its water stops on the fence too.

**3. A slider can be let go at a wind that's shown but isn't the drill's.**

- Input: on a first visit, drag the wind to still air and let go. Drag it on to 8 kt, press Ctrl+Z
  with the button still down, drag back to still air and let go.
- Right: the drill is in still air, and is saved, as the page shows.
- Seen: the page shows "Still air", but the saved wind is a 10 kt headwind. "Test me" then starts in
  that headwind, and moving the truck by a key brings it back too.
- On a phone: on a first visit, slide the wind and have the touch interrupted (touchcancel). Pick
  "Over the fuselage", and slide to a 10 kt headwind. That's shown, and still air is saved.

### For the owner to decide

- **Should a hit count through an obstacle?** Take the first truck at 15 m in still air, a blast
  fence at 60 m, and a landing point at 59.5 m and 3 m up. Hold the low arc, and move the point 1 m
  right, behind the fence. Both arcs are "Blocked" and all the water stops on the fence, but the line
  is "Held at 16.4°: Hit.", with "Close enough for a hit". That follows the 1 m rule, as a test's
  shots do, and could teach that a sheltered spot gets wet.
- **Should "It needs 79.9°" be said of a tilt that's blocked anyway?** With the truck at 40 m in
  still air, and the point on the ground under a container at 60 m, the high arc blames only the
  nozzle's limit. Raise the limit to 85°, and it's "Blocked".
- **Should entries take two decimal places?** A throw of 41.40 or 41.45 m, a nozzle of 4.50 m and a
  shot at 12.50° are refused with just "This isn't valid."

I also tried two gaps that README.md names, and found no harm. Of 7,841 arcs with no warning, swept
by fiftieths of a knot, one grazed an obstacle, by under a centimeter. With the first truck, a held
stream that skims a container's roof ended at most 12 cm early.

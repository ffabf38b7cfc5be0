# Reviews

## 2027-01-09, of f01153c ("Ask before a spill")

I played the release build in Chromium, by mouse, emulated touch and keys, at some 40 window sizes.
I tried double taps, held keys, Undo during a drag, Back, odd links, a save cut short or edited, and
storage that's full or blocked. In random play on 119 nests in two tabs, about 10,000 verdicts and
1,072 questions matched a model written apart from the code. "Not yet" never changed the save, and
with the switch on, only "Take it" spilled a nest. I also compared the hints with the verdicts in
72,000 rounds.

### Bugs, worst first

1. **After a failed save of the switch, a tab spills the nest unasked while the switch is on.**
   - Input: two tabs show Forge 5, with Cedar lifted, Dogwood marked on it and the scale away. Fill
     the site's storage. In tab one, turn the switch on and off again. Free the storage. Turn the
     switch on in tab two. Choose Cedar in tab one.
   - Right: "Take Cedar?". The ticket says that with the switch on, only "Take it" spills the nest.
     README.md says that every tab shows the same switch, and that one that missed a turn asks.
   - Seen: tab one goes on showing the switch off, and its old "couldn't be saved" notice. It asks
     nothing, and spills the nest. The spill is saved, and shows in tab two, whose switch was on.
     This is rare, since it needs a save to have failed.

2. **On a phone, a message covers "Not yet" and "Take it".**
   - Input: at 390 by 800, in Bakery 15, lift Birch, mark Alder on it, dismantle, and turn the switch
     on. In the drawing, choose Birch and then Alder, which is refused as a circle. Choose Birch in
     the nest while that message shows.
   - Right: both answers can be read and tapped. A phone has no Escape or Enter.
   - Seen: the message lies over both buttons and hides their words, so a tap on "Not yet" doesn't
     answer. Only their top edges show. The message from "Share" covers over half of each, for about
     five seconds. Where the browser can't save, the notice covers 93% of each until it's dismissed,
     also at 375 by 667 and 412 by 915. It hides a newly planned stick's verdict too.

3. **The hint says to trust to luck while the plan shows a Safe stick.**
   - Input: in Abbey 750, lift Dogwood, Hazel, Alder and Ivy. Mark Fir on Alder, and Dogwood, Fir and
     Hazel on Ivy. Plan Fir, dismantle, take Dogwood and Hazel, and press "Hint".
   - Right: Fir is safe to take. No pile that gives those readings has a stick that's left on it.
   - Seen: "No stick looks sure to be safe. You may have to trust to luck.", which costs the feather.
     The plan says "Fir Safe", and following it takes Fir cleanly. This came up in 5 of the 72,000
     rounds, each with a ribbon left unlifted.

4. **On the smallest upright phones, "Take it" opens over a stick.**
   - Input: at 320 by 454, in Castle 5, dismantle, and turn the switch on. With the page at its top,
     tap the weight on Gorse's tag twice, 0.6 seconds apart.
   - Right: README.md says that on an upright phone "Take it" opens clear of the sticks.
   - Seen: the second tap answers "Take it", and the nest spills. One after 0.3 seconds is ignored.
     At 320 by 568 and the larger upright sizes that I tried, the button is clear.

### Gaps, for the owner to decide

- **A phone on its side.** README.md allows "Take it" to open over a stick there. At 667 by 375, in
  Castle 5 scrolled down 150 pixels, two taps on Fir's weight 0.6 seconds apart spill the nest.
- **"Not yet" can lie over "Follow the plan",** as at 390 by 664. A second tap after 0.7 seconds
  follows the plan, which can't spill the nest but puts the scale away for good.
- **Feathers can go unsaved after storage has recovered.** If one tab fails to save feathers and
  another then saves some, the first saves no more of them. It shows the notice, and a reload loses
  those that it had won. README.md names this limit only for the round.
- **A link gives a spilled nest back.** Spill Mill 0, see its pile, press "Try another nest", and open
  the link again. It's a new round, with every lift and no hint counted. README.md says that a spill
  ends the nest.

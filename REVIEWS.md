# Reviews

Bugs 1, 2 and 4 to 7 have since been fixed, and so has the gap about a phone on its side. Bugs 3, 8
and 9 are open.

## 2027-01-09, of f01153c ("Ask before a spill")

I played the release build in Chromium, by mouse, emulated touch and keys, at some 40 window sizes.
I tried double taps, held keys, Undo during a drag, Back, odd links, a save cut short or edited, and
storage that's full or blocked. In random play on 119 nests in two tabs, about 10,000 verdicts and
1,072 questions matched a model written apart from the code. "Not yet" never changed the save, and
with the switch on, only "Take it" spilled a nest. I also compared the hints with the verdicts in
72,000 rounds.

### Bugs, worst first

1. **After a failed save of the switch, a tab spills the nest unasked while the switch is on.**
   - Input: two tabs show Forge 5, with Cedar lifted, Dogwood marked on it and the scale away. Fill
     the site's storage. In tab one, turn the switch on and off again. Free the storage. Turn the
     switch on in tab two. Choose Cedar in tab one.
   - Right: "Take Cedar?". The ticket says that with the switch on, only "Take it" spills the nest.
     README.md says that every tab shows the same switch, and that one that missed a turn asks.
   - Seen: tab one goes on showing the switch off, and its old "couldn't be saved" notice. It asks
     nothing, and spills the nest. The spill is saved, and shows in tab two, whose switch was on.
     This is rare, since it needs a save to have failed.

2. **On a phone, a message covers "Not yet" and "Take it".**
   - Input: at 390 by 800, in Bakery 15, lift Birch, mark Alder on it, dismantle, and turn the switch
     on. In the drawing, choose Birch and then Alder, which is refused as a circle. Choose Birch in
     the nest while that message shows.
   - Right: both answers can be read and tapped. A phone has no Escape or Enter.
   - Seen: the message lies over both buttons and hides their words, so a tap on "Not yet" doesn't
     answer. Only their top edges show. The message from "Share" covers over half of each, for about
     five seconds. Where the browser can't save, the notice covers 93% of each until it's dismissed,
     also at 375 by 667 and 412 by 915. It hides a newly planned stick's verdict too.

3. **The hint says to trust to luck while the plan shows a Safe stick.**
   - Input: in Abbey 750, lift Dogwood, Hazel, Alder and Ivy. Mark Fir on Alder, and Dogwood, Fir and
     Hazel on Ivy. Plan Fir, dismantle, take Dogwood and Hazel, and press "Hint".
   - Right: Fir is safe to take. No pile that gives those readings has a stick that's left on it.
   - Seen: "No stick looks sure to be safe. You may have to trust to luck.", which costs the feather.
     The plan says "Fir Safe", and following it takes Fir cleanly. This came up in 5 of the 72,000
     rounds, each with a ribbon left unlifted.

4. **On the smallest upright phones, "Take it" opens over a stick.**
   - Input: at 320 by 454, in Castle 5, dismantle, and turn the switch on. With the page at its top,
     tap the weight on Gorse's tag twice, 0.6 seconds apart.
   - Right: README.md says that on an upright phone "Take it" opens clear of the sticks.
   - Seen: the second tap answers "Take it", and the nest spills. One after 0.3 seconds is ignored.
     At 320 by 568 and the larger upright sizes that I tried, the button is clear.

### Gaps, for the owner to decide

- **A phone on its side.** README.md allows "Take it" to open over a stick there. At 667 by 375, in
  Castle 5 scrolled down 150 pixels, two taps on Fir's weight 0.6 seconds apart spill the nest.
- **"Not yet" can lie over "Follow the plan",** as at 390 by 664. A second tap after 0.7 seconds
  follows the plan, which can't spill the nest but puts the scale away for good.
- **Feathers can go unsaved after storage has recovered.** If one tab fails to save feathers and
  another then saves some, the first saves no more of them. It shows the notice, and a reload loses
  those that it had won. README.md names this limit only for the round.
- **A link gives a spilled nest back.** Spill Mill 0, see its pile, press "Try another nest", and open
  the link again. It's a new round, with every lift and no hint counted. README.md says that a spill
  ends the nest.

## 2027-01-09, a second look, of cb00797

The code is the same as above, and I looked where that review didn't. In Chromium, on the release
build, I tried a zoomed phone, short windows, a finger on the drawing's lines, high contrast, dark
mode, other keyboard layouts, plain HTTP, and shortcuts while a dialog is open. The zoom was set
through DevTools, and the touches were emulated. These found nothing wrong:

- No stick's margin covers another's tag, number or ribbon, and the moss hides no ribbon.
- Back doesn't restore an old setting of the switch. The slowest of 600 large nests opened in 41 ms.
- In about 1,700 random changes to the plan, many cut into by Undo, a resize or another tab, both
  tabs showed the saved plan and nothing spilled.
- In 240,000 rounds that began with random lifts and then did as the hints said, no hint spilled a
  nest or said to trust to luck with a lift left. Laying out 400,000 random drawings never panicked.

### Bugs, worst first

They're numbered on from those above, which are still open.

5. **On a zoomed phone, the question loses its title, and "Take it" lands under the finger.**
   - Input: at 390 by 800, in Castle 5, dismantle, and turn the switch on. Zoom to twice the size,
     as a player might since the tags are small, and pan to the page's top right. Tap the middle of
     Fir's tag, and tap the same spot 0.6 seconds later.
   - Right: "Take Fir?" can be read, since it's how a player learns that they touched the wrong tag.
     README.md says that on an upright phone "Take it" opens clear of the sticks.
   - Seen: the first tap makes the view jump down by a whole screen. "Take Fir?" and some of the
     names are off its left edge, and "Take it" is just where Fir's tag was. The second tap spills
     the nest. One after 0.3 seconds is ignored.

6. **A phone that's zoomed in on the drawing can't get out of it by touch.**
   - Input: at 667 by 331, in Mill 0, scroll to the drawing. Zoom to 1.6 times, and pan from its edge
     until it fills the screen. Swipe on the blank paper, and pinch to zoom out.
   - Right: the page pans or zooms out, as it does over the nest.
   - Seen: neither a swipe in any direction nor a pinch moves anything, so the rest of the page is
     out of reach. Even unzoomed, a swipe that starts on the blank paper doesn't scroll, and at this
     size the paper is 283 of the window's 331 pixels.

7. **In a short, wide window, the nest's buttons are pinned below the window's edge.**
   - Input: at 915 by 412, a large phone on its side, in Castle 5, lift Alder, Fir, Gorse, Birch and
     Hazel. Plan all ten sticks, dismantle, and scroll down from the top to "Follow the plan".
   - Right: the buttons are just under the nest, so a short scroll shows them.
   - Seen: the nest stays put while the notebook goes by. "Follow the plan" comes into view only
     after 1,370 of the page's 1,477 pixels of scrolling. "Dismantle the nest", "Hint" and the remark
     on the last move are held off the screen too. It's the same with a mouse at 1093 by 500, which
     is a small laptop at 125% zoom. At 1280 by 585 the buttons show.

8. **A finger can't rub out the lines of a drawing that's six sticks tall.**
   - Input: at 390 by 800, in School 0, draw Birch on Alder, Cedar on Birch, and so on up to Fir on
     Elm. Tap a line.
   - Right: the line goes. The caption says "Click a line to erase it", and so does README.md.
   - Seen: the tap chooses a stick, as in "Birch rests on…". I tapped each pixel down all five lines,
     and 75 of the 78 taps did that. Two of the lines had no pixel that worked. Choosing a line's two
     sticks is the way round. No drawing made from the cards alone, in 300 nests, had such a line.

9. **Undo can do nothing that shows.**
   - Input: in Mill 0, lift Alder, and mark Dogwood, Cedar and Birch on it, in that order. Open "1 way
     to make 20", press the sum, which already shows as chosen, and press "Undo".
   - Right: the sum changed nothing, so Undo takes back the last change, and unmarks Birch.
   - Seen: the drawing and the card stay as they were. It takes a second Undo. Nothing is lost.

### Gaps, for the owner to decide

- **High contrast hides which feathers are won.** With forced colors, light or dark, the Bakery with
  three feathers looks just like a roof with none. In the dark scheme, the plan's handles are all but
  invisible too. The marks on the cards, the verdicts and the switch can still be read.

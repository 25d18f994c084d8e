# Reviews

## 2027-01-09, of 6ea8023

Days are the world's own, which opens on day 312. Each change is made at the very start of its day.

### Bugs, worst first

1. **A tap on either end of a haypile uses the tool, and doesn't choose the den.**
   - *Input:* in a window of 960 by 600, leave the world alone until day 460 and pause. Take the
     Snow tool, and click at (416, 399), on the red flowers at the right end of Fescue's haypile.
   - *Right answer:* Fescue's card opens and the world doesn't change, as at (405, 399). README.md
     and the page's hint both say "Tap a haypile" to see its pika.
   - *What it did:* no card opened, the snow line jumped 210 m lower, and the banner went from 2
     doomed to 10. With seed in hand no card opens either, and with Look the open card closes. The
     flowers of 146 of the 2,757 stored sprigs are drawn where a tap misses on that day, and those
     of 66 of the 618 on day 600.
2. **With no winter at all, no young pika settles for twelve weeks.**
   - *Input:* at the opening, move the snow line 520 m lower, so that all starve. On day 455, move
     it 520 m higher than usual, and play on.
   - *Right answer:* pikas return within days, as they do by day 540 with the same snow line.
     README.md says that one takes an empty den "when there's something to graze and time to
     gather", and no snow is ever coming.
   - *What it did:* on day 535 there were still no pikas, with 4,872 sprigs growing. The news said
     "Pikas will return when there's a summer, and mild flowers to graze.", while Sorrel's old den
     said "There are no weeks of winter to plan for." Two had settled by day 540, and 18 by day 565.
3. **A card can say that its pika is grazing on a bitter flower.**
   - *Input:* at 960 by 600, leave the world alone until day 315, pause, and press N twice. Pebble's
     card says "Grazing on clover." Take Gentian, and click at (238, 227), on that clover.
   - *Right answer:* anything that's true. SPEC.md says that a pika never eats a sprig that's still
     too bitter, and fresh gentian is bitter for 28 weeks.
   - *What it did:* the card said "Grazing on gentian.", and kept that while paused. Only the words
     are wrong, since the pika doesn't eat it.

### For the owner to decide

- **A feed can give a dying pika nothing while neighbors have good hay.** This is README.md's open
  question, and it does cost lives. Move the line 200 m lower at the opening, and feed Juniper on
  day 330. Its card says "The hay in Thistle's haypile is still too bitter.", and it's dead on day
  331, though Tansy, Burr and Cairn have 15 good sprigs between them. Left alone, a feed can
  give nothing, while there's good hay in another den, on 87 of the first 96 days.
- **A starving pika can sit at home for nearly three days beside flowers that would save it.** Sow
  the whole slope with gentian at the opening, and on day 328 sow clover four plots below Burr's
  door. The card says "Searching for clover.", but Burr doesn't move until the end of day 330, and
  is dead on day 331. No rule says how soon a pika with no good hay must look for food.
- **Two living pikas can have one name.** Left alone, there are two Pebbles from day 2,827, about 25
  minutes in. The news, the list and a feed's sentence give only the name.

### What was tried

- **The world, by tests that aren't committed:** 25 years left alone, and 40 runs of over two years
  with random sowing, feeds and snow lines, which made every card and the news as they went. None
  panicked, and no pika starved while it held good hay. After random meddling at any time of day,
  all of 25 outlooks came true.
- **The page, in Chromium with a software GPU:** the ticket's first feed, with the focus on the
  slider; Ctrl+F, and F behind the guide and the list, which rightly do nothing; the cards of all
  twenty dens in eleven small windows; a slope with no pikas and twenty deaths; and 150 random
  steps. Nothing was run on a real phone or GPU.
- **The proofs, on a scratch copy:** the claims of each changed file still proved when a feed didn't
  take the oldest sprig, when a pika's own meals didn't go by the earliest week, when it wasn't
  hungry until nearly empty, and when a forecast was marked with the wrong count of changes. The
  program does all four rightly, but README.md reads as if they were proved.

## 2027-01-09, of 07ef0a2

The code is as it was for the review above, so its findings still stand. Each input here starts in a
pause at the opening, and two presses are 150 ms apart.

### Bugs, worst first

1. **The second press of a double tap can land on the slope, and use the tool in hand.**
   - *Input:* at 1280 by 720, take Snow, press N, and click twice at (1187, 374), on the top of
     Sorrel's Feed button. Or at 844 by 390, take Snow and tap Lichen's haypile twice, at (295, 315).
   - *Right answer:* a feed, or Lichen's card, and nothing else, as with one press. The pointer didn't
     move between the two, and the viewer never aimed at the ground.
   - *What it did:* while Sorrel's card said "Looking ahead…", it was 20 pixels shorter, and the
     second click fell above it. The snow line went 190 m lower, and the doomed from 2 to 10. That
     happens on the top third of the button, and at 390 by 844 too. The first tap on Lichen moved the
     view, and the second put the line 410 m lower, which doomed all 20. It goes that way for 7 of
     the 19 haypiles that can be tapped in that window. A double click on the card's Close button or
     on a name in the list also moves the line. With seed in hand the second press sows, which can't
     be undone: gentian at Lichen's spoiled 20 sprigs.
2. **A tap on the five counts goes through their panel, and uses the tool.**
   - *Input:* at 375 by 667, tap "Stored", at (155, 191), with the paintbrush that the page opens
     with.
   - *Right answer:* nothing changes, as with a tap on the card's text. The panel looks just like the
     card and the toolbar, and hides the ground there.
   - *What it did:* it sowed behind the panel, and Spoiled went from 0 to 12. With Snow in hand, the
     line went 70 m lower, and the doomed from 2 to 3.
3. **After the snow line is moved in a pause, the page tells of wishes and errands that are over.**
   - *Input:* press N, and move the line 520 m higher. Or press N seven times, for Burr, and move it
     520 m lower.
   - *Right answer:* Sorrel has no wish, since README.md says that a wish is for "a flower that would
     help a week to its ration", and there are no weeks. Burr isn't gathering, since a pika that the
     snow cuts off "gives up that errand at once".
   - *What it did:* just below "With the snow this high, no pika has a winter to gather for.", the
     news said "Sorrel can't find enough paintbrush. Sow some near the den." Its card said "Searching
     for paintbrush." and "There are no weeks of winter to plan for." That lasted for the whole
     pause, and then for three days of play. Burr's card said "Gathering gentian." with the whole
     slope under snow. Only the words and the bubble are wrong.

### For the owner to decide

- **Enter acts before there's a ring to show where.** Tab to the picture, take Snow and press Enter.
  The line goes 200 m lower, to the middle of the view, and 10 are doomed.
- **Holding P down switches between Pause and Play at each repeat of the key,** so the world may be
  running when it's let go.

### What was tried

All of these went rightly. Nothing was run on a real phone or GPU.

- **The page from `stet run`, in Chromium in real time:** the slider by mouse, finger and keys; a
  pinch, a tap with two fingers, and drags that end off the picture; keys behind the list once its
  focused row has gone; a worker that can't start at first; and nearly seven years in a hurry, in
  which the page's heap didn't grow. The outlook took at most 1.3 seconds, with the whole slope sown.
- **All twenty cards in 44 windows,** from 360 by 640 to 5120 by 1300, with a tall banner and the
  line moved. No haypile was covered, no outlook was cut off, and the view always came to rest.
- **The picture, with a software GPU:** the line at both ends in November, and a window of one pixel.
- **The world, by tests that aren't committed:** three years with the line at each setting from
  520 m higher to 30 m lower, where only the two poor dens lost pikas; and three years of sowing
  whatever was wished for, which saved every pika at the usual line.

# Reviews

## 2027-01-09, at d4d7729
I read the rules, the creatures and the page, and tried these:
- Four simulated hours of random wasps, sugar, adopting, orders, letting go and waves, and 150 random steps on the page. Nothing panicked.
- A ward's life on the page, from egg to report, under changing orders. Its account balanced at each reading, and matched a world that was run outside the browser.
- Waves for wards on six leaves, at four moments: to each free ant at three rates, and to each guard at the top rate.
- Each leaf's panel in 16 more sizes of window, ten of them touch screens, and the tags on nine touch screens.

It all ran on the software GPU. Places below are pixels in a 960x600 window.

### Bugs
**1. A waved guard ignores better pay once three ants are on their way to the ward.**
- **Input.** A quarter of a second after the page opens, adopt Sorrel (850, 300), and order a rate of 6 and five guards. A second later, pause. Wave the free Ants 43, 41 and 26, at (489, 294), (203, 222) and (585, 164). Then wave Ant 34 (117, 333), who guards Vetch for 1 drop. Look at her, and unpause.
- **Right answer.** She starts to walk away, since 6 beats 1 and the ward has two places open. README.md says "if it beats her pay she starts to walk away", and "Any number can be waved over, whatever the queue". The ticket asks for a message that says why, whenever a wave doesn't set an ant on her way.
- **What it did.** She's marked, and the message says "She leaves slowly, and only for better pay." Her card reads "Remembers 6 from Sorrel". A second later it reads "Remembers no other offer", and she stays on at 1 drop, with no question mark. Without the first three waves, she does start to walk away.
- **How often.** Of 483 guards who were waved with better pay after three free ants, 460 didn't start to walk. When the guard was the only ant waved, a queue formed by itself, and 363 of the 483 dropped the offer before they were free, though the ward still had a place. README.md's "Only tested" does say that an ant writes off a caterpillar with such a queue, but its rules of waving and the message promise otherwise.

**2. On a touch screen 600 pixels high, the toolbar cuts off a tag's dots.**
- **Input.** Open the page on a touch screen at 960x600 or 1024x600. Look at the tag under Tansy, on the low leaf just left of the nest, at (345, 513).
- **Right answer.** The whole tag shows. Two earlier tickets ask that every tag be clear of the toolbar in the opening view of any window from 960x600 up.
- **What it did.** The toolbar starts at y = 519, and covers about the lower half of the row of dots, which shows the guards that it has and wants. With a mouse it's clear.

### For the owner to decide
These look deliberate, but a viewer could be caught out by them.
- **Waving to another caterpillar's guard seldom brings her,** though the ticket says that any ant drops what she's doing. With the top offer of 6, and no other wave, 73 of those 483 guards reached the ward. Bug 1 accounts for most of the rest.
- **Worse pay can turn a waved ant back,** though the ticket only names better pay. Adopt Sorrel as the page opens, order 4 and five guards, and wave Ant 41 a second later. She crosses most of the vine, forgets the offer after eight seconds, and walks back for a rate of 1, while the ward still has a place. No message says so. It's rare, at 10 or fewer of 1,401 waves to free ants.
- **On a phone that's on its side, Look's card hides the ward.** At 844x390, adopt Sorrel and look at it. The card covers it and its guards, since the ward's panel has the other side. The toolbar's hint is hidden there too, so only the Guide says that an ant can be waved over.

## 2027-01-09, at a08ef68
I looked where the review above didn't, and tried these:
- The messages, the tags' arrows, and which creature a tap picks.
- What a wave does to the ants who weren't waved, and adopting just as a life starts or ends.
- Losing the GPU four times, hiding the tab, turning a phone, shrinking the window to nothing, 2 to 144 frames a second, and the keys after a panel has gone. The world went on from where it was each time.
- Fifteen minutes of the world on the page, at high speed under wasps and sugar. Its ledger matched a world that was run outside the browser, and its memory stayed level.
- Two and a half simulated hours of peace, constant wasps, constant sugar and both. No wasp stayed over 37 seconds, no leaf was empty over 17, and no ant was stuck.

I found no fault in the syrup or in the guards' loyalty. The bugs are small, and all in what the page shows or picks. It ran on the software GPU. Places are pixels in a 960x600 window unless another is given, and times are from the page's opening.

### Bugs
**1. On a phone, messages cover the ward's panel and block its orders.**
- **Input.** On a touch screen at 390x800, pause at 0.25 s and adopt Medick (290, 530). Wave Ants 37, 43 and 1, at (105, 461), (197, 472) and (180, 613). Then touch the right end of "Guards wanted", at (360, 285).
- **Right answer.** The order changes. The ticket on adopting says that the panel stays up with any tool, and that its orders work by touch. Each message here says that the ward has all the guards that it wants, so that slider is what the viewer needs next.
- **What it did.** The three messages cover nearly all of the panel, and the touch lands on one of them. Each stays for five seconds unless it's dismissed. At 844x390 and 667x375, with Bryony as the ward, two messages cover "Let go" and three cover both sliders as well.

**2. A tag shows the arrow for a raise just after its pay has fallen.**
- **Input.** At 0.25 s adopt Sorrel (850, 300), and order a rate of 6 and five guards. Pause at 11 s.
- **Right answer.** A green arrow, or at least no orange one. A payday has just emptied its reserve, and taken its rate from 2 to 0. The Guide says that an orange arrow marks a raise in the last two seconds, "and a green one a cut".
- **What it did.** The tag has no drops, and still has the orange arrow of the raise before that.
- **How often.** In 40 seconds under those orders, 22 of its rate's 23 falls were shown with the orange arrow. It needs no ward. In ten minutes with a wasp every ten seconds, so were 112 of the vine's 624 falls.

**3. A tap on a guard can pick her caterpillar.**
- **Input.** Pause at 0.25 s. With Look, tap the head of Ant 34, at (112, 325). She stands just below Vetch, and that pixel is hers. Then adopt Sorrel, and tap the same place with Adopt.
- **Right answer.** Look shows Ant 34, as it does for a tap on her middle, and Adopt waves to her. The hints say to tap an ant for both.
- **What it did.** Look shows Vetch. Adopt says "You already have a ward. Let it go to adopt another."
- **How often.** In five minutes of a calm vine, 4 in 100 taps on the middle of a guard's head would pick the caterpillar. While she walks over it, even a tap on her own middle does, though she's drawn on top. Ant 14 at (175, 151), at 2 s, is one.

### For the owner to decide
These follow the rules as they're written, but a viewer could be caught out by them.
- **Waving far ants over can leave the ward short for longer.** They count as its queue of three, so ants who are already close write it off. At 2.25 s adopt Lupin (177, 180), and order 3 and five guards. Left alone, it has four steady guards by 5.25 s. Pause at 3.25 s instead, and wave Ants 27, 5 and 26, at (778, 203), (592, 203) and (587, 300). Ant 41, who was about to take its 3, goes off for Bryony's 1, and the ward has only three at 12.25 s. In 200 such trials, waving the three farthest free ants brought the fourth guard over a second later in 36, and over a second sooner in 27. The Guide says only that a wave is "at no cost".
- **A ward that's adopted just after it hatches pays nothing for good,** unless the viewer changes the order. It has no rate for about its first second, and its orders start at what it pays. Adopt Bryony (294, 281) at 2.25 s, and the rate reads 0. Left so, it's taken with no steady guard. A second earlier, as an egg, it gets a rate of 1.
- **A late wave can throw away the report.** Once the ward is taken, a tap that was meant for an ant adopts the leaf that she's on, and the report can't be brought back.
- **A tag has no empty ring for a guard who's walking away,** though the caterpillar is calling for one in her place. In bug 2, Sorrel has three steady guards and wants five, and shows one ring. The Guide says that the rings are the guards that it still wants.

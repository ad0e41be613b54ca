# Reviews

## 2027-01-09, at d4d7729
I read the rules, the creatures and the page, and tried these:
- Four simulated hours of random wasps, sugar, adopting, orders, letting go and waves, and 150 random steps on the page. Nothing panicked.
- A ward's life on the page, from egg to report, under changing orders. Its account balanced at each reading, and matched a world that was run outside the browser.
- Waves for wards on six leaves, at four moments: to each free ant at three rates, and to each guard at the top rate.
- Each leaf's panel in 16 more sizes of window, ten of them touch screens, and the tags on nine touch screens.

It all ran on the software GPU. Places below are pixels in a 960x600 window.

### Bugs
**1. A waved guard ignores better pay once three ants are on their way to the ward.**
- **Input.** A quarter of a second after the page opens, adopt Sorrel (850, 300), and order a rate of 6 and five guards. A second later, pause. Wave the free Ants 43, 41 and 26, at (489, 294), (203, 222) and (585, 164). Then wave Ant 34 (117, 333), who guards Vetch for 1 drop. Look at her, and unpause.
- **Right answer.** She starts to walk away, since 6 beats 1 and the ward has two places open. README.md says "if it beats her pay she starts to walk away", and "Any number can be waved over, whatever the queue". The ticket asks for a message that says why, whenever a wave doesn't set an ant on her way.
- **What it did.** She's marked, and the message says "She leaves slowly, and only for better pay." Her card reads "Remembers 6 from Sorrel". A second later it reads "Remembers no other offer", and she stays on at 1 drop, with no question mark. Without the first three waves, she does start to walk away.
- **How often.** Of 483 guards who were waved with better pay after three free ants, 460 didn't start to walk. When the guard was the only ant waved, a queue formed by itself, and 363 of the 483 dropped the offer before they were free, though the ward still had a place. README.md's "Only tested" does say that an ant writes off a caterpillar with such a queue, but its rules of waving and the message promise otherwise.

**2. On a touch screen 600 pixels high, the toolbar cuts off a tag's dots.**
- **Input.** Open the page on a touch screen at 960x600 or 1024x600. Look at the tag under Tansy, on the low leaf just left of the nest, at (345, 513).
- **Right answer.** The whole tag shows. Two earlier tickets ask that every tag be clear of the toolbar in the opening view of any window from 960x600 up.
- **What it did.** The toolbar starts at y = 519, and covers about the lower half of the row of dots, which shows the guards that it has and wants. With a mouse it's clear.

### For the owner to decide
These look deliberate, but a viewer could be caught out by them.
- **Waving to another caterpillar's guard seldom brings her,** though the ticket says that any ant drops what she's doing. With the top offer of 6, and no other wave, 73 of those 483 guards reached the ward. Bug 1 accounts for most of the rest.
- **Worse pay can turn a waved ant back,** though the ticket only names better pay. Adopt Sorrel as the page opens, order 4 and five guards, and wave Ant 41 a second later. She crosses most of the vine, forgets the offer after eight seconds, and walks back for a rate of 1, while the ward still has a place. No message says so. It's rare, at 10 or fewer of 1,401 waves to free ants.
- **On a phone that's on its side, Look's card hides the ward.** At 844x390, adopt Sorrel and look at it. The card covers it and its guards, since the ward's panel has the other side. The toolbar's hint is hidden there too, so only the Guide says that an ant can be waved over.

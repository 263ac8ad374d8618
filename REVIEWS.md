# Reviews

## 2027-01-08, of d692537

**No bug was found.**

### What was tried

All of this was on the built page in Chromium, with touch by emulation. Nobody listened to it.

- **Drawing:** letting go outside the stave, Escape, a right click or a second finger during a line, a canceled touch, a scribble of 31 strokes, and one line drawn high and low and then thrown back.
- **More time:** either side of the limits for a protest, a joke and a winding copy, a plain copy, running out of breath, Space and Enter, and a reload.
- **Saving:** storage that's blocked or really full, and two tabs that take turns, also while one is replaying, reading or asking. About 3,000 random clicks, links and reloads across two tabs gave no panic, and undid no saved reply.
- **Links:** percent-encoded, damaged and 120 KB ones, one opened over an unsaved week, Back, and a clipboard that refuses.
- **Screens:** from 320 to 1920 pixels wide. At 390 by 664, "Start another" appears just where "Start a new week" was, but a double tap doesn't press it.
- **What's called proved:** in a scratch copy, `stet prove` still passed when he kept his oldest grudge twice, and when a week counted as over between two nights. Tests catch both, and the committed code does neither.

### For the owner to decide

Each of these was seen. They follow README.md, so they aren't counted as bugs, but they could hurt a player.

1. **With "More time" on, copying him at his own speed can insult him.** Turn it on, and in The Solo draw 18, 6 in 2.2 seconds and press Plea three times. He throws that fall back in 1.1 seconds, and the stave says "To mend it, plead, or copy him." Drawing 18, 6 in 1.1 seconds is a protest: he goes from 1 3 1 to 2 5 0, and has a second sore subject. The ticket asks for that reading, but the advice doesn't say that the copy has to take over 1.8 seconds. Should it?
2. **One click erases a finished week, even if its ending was never seen.** Give Friday's last reply, reload before he answers, and press "Start a new week". Nothing asks, and the diary and the week's ending are gone. Should it ask?
3. **A reload ends a single quarrel without asking.** Press Question in The Dishes, and reload. The browser is told to ask for an unsaved week, but not for this. Should it be?
4. **Of two replies given at the same instant in two tabs, one is lost without a message.** Question in one and Protest in the other left only the protest, in both tabs and in the save. One person could hardly do this by hand.

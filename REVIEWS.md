# Reviews

## 2027-01-08, of d692537

**No bug was found.**

### What was tried

All of this was on the built page in Chromium, with touch by emulation. Nobody listened to it.

- **Drawing:** letting go outside the stave, Escape, a right click or a second finger during a line, a canceled touch, a scribble of 31 strokes, and one line drawn high and low and then thrown back.
- **More time:** either side of the limits for a protest, a joke and a winding copy, a plain copy, running out of breath, Space and Enter, and a reload.
- **Saving:** storage that's blocked or really full, and two tabs that take turns, also while one is replaying, reading or asking. About 3,000 random clicks, links and reloads across two tabs gave no panic, and undid no saved reply.
- **Links:** percent-encoded, damaged and 120 KB ones, one opened over an unsaved week, Back, and a clipboard that refuses.
- **Screens:** from 320 to 1920 pixels wide. At 390 by 664, "Start another" appears just where "Start a new week" was, but a double tap doesn't press it.
- **What's called proved:** in a scratch copy, `stet prove` still passed when he kept his oldest grudge twice, and when a week counted as over between two nights. Tests catch both, and the committed code does neither.

### For the owner to decide

Each of these was seen. They follow README.md, so they aren't counted as bugs, but they could hurt a player.

1. **With "More time" on, copying him at his own speed can insult him.** Turn it on, and in The Solo draw 18, 6 in 2.2 seconds and press Plea three times. He throws that fall back in 1.1 seconds, and the stave says "To mend it, plead, or copy him." Drawing 18, 6 in 1.1 seconds is a protest: he goes from 1 3 1 to 2 5 0, and has a second sore subject. The ticket asks for that reading, but the advice doesn't say that the copy has to take over 1.8 seconds. Should it?
2. **One click erases a finished week, even if its ending was never seen.** Give Friday's last reply, reload before he answers, and press "Start a new week". Nothing asks, and the diary and the week's ending are gone. Should it ask?
3. **A reload ends a single quarrel without asking.** Press Question in The Dishes, and reload. The browser is told to ask for an unsaved week, but not for this. Should it be?
4. **Of two replies given at the same instant in two tabs, one is lost without a message.** Question in one and Protest in the other left only the protest, in both tabs and in the save. One person could hardly do this by hand.

## 2027-01-08, a second look, of 1b28ff8

**One small bug was found, in the layout.** None was found in the rules, the saves or the links.

### The bug

**With enlarged text on a phone, tapping "More time" can mute the sound instead.**

- **Input:** on a touch screen 360 pixels wide, set the browser's font size to 24 pixels, in place of 16. Choose The Dishes, and tap the word "time" in "More time". The same happens with the usual font at 240 pixels wide, which is that phone zoomed to 150%.
- **Right answer:** the switch turns on, and the sound stays on. The ticket says that it "shows plainly whether it's on, works by keyboard and on a phone".
- **What it did:** the switch stayed off, and the sound was turned off. The switch is squeezed to about 5 pixels wide, its knob lies on the Sound button, and its words lie across that and "New quarrel". Tapping "More" does flip it. With the usual font it keeps its size from 280 pixels up, so the ticket's case at 320 isn't affected.

### What was tried

This was on the built page in Chromium, where the first review hadn't looked. Touch, font sizes and high contrast were emulated. Nobody listened to it.

- **The rules, against a separate model:** 69 weeks of about 2,500 drawn lines, which were shaky, backward, vertical or off the stave, at both paces, many within a millisecond of a limit, and with about 350 reloads. Every reading, gauge, sore subject and ending agreed, and about 1,200 throwbacks kept their intervals. None of these lines cut in.
- **Coming back:** Back from another page, with and without the browser's cache, and after a second tab had played on. The switch showed the pace that was in use, and no reply was lost.
- **Links:** copied and opened at an address with a folder, index.html or a query. Also copying, opening and declining one while both the clipboard and storage refuse.
- **Controls:** replying and reaching the ending's buttons by keyboard, drawing with the whole page selected, double clicks on the replay's and the endings' buttons at seven widths, and stepping through a replay and opening a script on a phone.
- **A slow machine:** with the processor six times slower, the last reply of a week of 37 was read rightly. The longest stall was half a second, at "Continue the week".

### For the owner to decide

Each of these was seen. Nothing rules them out, but they could hurt a player. The first review's four are still open.

5. **On a phone, a tap meant for "Next line" can erase a finished quarrel.** At 360 by 640, press Joke twice in The Solo, replay it, and tap "Next line" up to the last line. When the replay ends by itself, "Try it again" appears in that spot, and one more tap starts over without asking. The script and the link are gone. At 390 and 412 wide, the same tap did no harm. Should the button move?
6. **On a phone held sideways, the stave is out of sight.** At 844 by 340, choose The Dishes. The picture fills the screen, and nothing says to scroll down. The picture and the stave never fit together, and after "Watch with subtitles" the subtitle can be above the top of the screen. Should the picture shrink?
7. **In high-contrast mode, the three gauges and the breath bar are invisible.** With forced colors on a dark theme, "Temper", "Hurt" and "Warmth" have nothing beside them to show a level, and his line on the stave can hardly be seen. Should that mode be supported?
8. **Holding Enter on "More time" flips it at every repeat of the key.** So someone with stiff fingers may leave it either way. Should a held key count once?

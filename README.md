# Trumpet and Trombone Make Up

Two brass roommates are having a quarrel without words, and you're the trumpet. You draw the rise and fall of each reply, and the trombone answers from his mood. The page synthesizes all of its own sound.

It's written in Stet, whose pages are experimental. It has been tried only in Chromium.

    stet run --watch    # serves the page, with Node 22.15 or later
    stet prove          # proves the claims
    stet test           # runs the tests, many of them in Chromium
    stet test --scripts # also listens to the built page and measures it, with Python 3.10 or later
    stet release        # writes the site to site/dist

## How to play

Choose what it's about, let him finish, and draw a line on the stave. The page says how the line will be heard, and why, while you're still drawing it. Escape drops the line, and after four seconds you're out of breath. The five buttons play ready-made replies. A keyboard can't draw, but with those it can give every kind of reply and reach every ending.

A line is heard as the first of these that fits, so an imitation outranks a plea. It's rounded to whole semitones, and then a rise or fall of under three doesn't count. It's timed from the press to the last frame before you let go. The times in this section are with "More time" off.

1. **An imitation** has the rises and falls of his last phrase, each from half to twice the size. A copy of a winding line has to take at least a third as long as his did. A copy of one with under three rises and falls has to be quick if his was, and slow if his was.
2. **A joke** has four or more rises and falls. After 2.5 seconds it becomes a wail, which is a plea.
3. **A question** ends on the way up.
4. **A protest** is anything else that's quick, which means 0.9 seconds or less.
5. **A plea** is anything else that's slow.

He has temper, hurt and warmth, and the strongest sets his mood. In a tie he thinks the worst. He minds if you cut in, and the same tone twice running warms him half as much, rounded down.

Protests, mockery and jokes that come before he has warmed become **sore subjects**, and he throws one back in every second reply. If nothing has stung before your fourth reply, he dredges up your first. A plea or sympathy in answer mends it. From when he begins a throwback until you answer, the stave says what would do that now:

- If he isn't angry, plead, or copy him.
- If he's angry, plead, and don't copy him.
- If he's angry and his phrase is itself a plea, it adds that the same plea again is mockery, and names a shape that works at any size. That's a slow rise and then a fall if his is a plain fall, and otherwise a slow fall.

The Plea and Protest buttons' captions describe the phrase that each would play now. No advice, caption or thumbnail gives away an answer that he hasn't begun, or moves the stave. The notes beside the stage also wait for a throwback's first note before they record it, mark its subject, or list one that he dredges up.

A full temper ends in **a slammed door**, and full hurt in **a sulk**. So does midnight, which is twelve replies away. Full warmth with no sore subjects ends in **a duet**, whose bars are the last turns of your quarrel, bent to fit its chords.

From when a sulk is shown, the page calls him "sulking", whatever the gauges say. So does the direction on his last line, and in a replay the page does from that line on. A sulk at midnight says what was missing for a duet: how much warmth, which sore subjects, or both. Full hurt is blamed instead if he has it, even on the twelfth reply.

Afterward you can replay it with subtitles, read the script, or copy a link that holds the whole quarrel.

## More time

The "More time" switch is at the top of every screen. While it's on, each limit on the time that you take to draw is doubled:

- Quick means 1.8 seconds or less, and anything longer is slow.
- A joke becomes a wail after 5 seconds.
- You're out of breath after 8 seconds, and the breath bar takes that long to run down.
- A copy of a winding line has to take at least two thirds as long as his did.
- A copy of a plainer line has to be quick by your limit if his was quick, and slow by it if his was slow.

So the advice on a throwback adds that a plea needs over 1.8 seconds, and where it offers a copy, says to go at half his speed. That changes as soon as you flip the switch.

A line is recorded at half the time that it took, rounded up to a whole millisecond, and the usual rules hear that. As ever, no phrase is shorter than a tenth of a second. So he throws it back, and a replay plays it, at that speed. Saves and links don't hold the switch, and play the same whichever way it's set. It changes nothing about shapes, the buttons, his own lines or cutting in.

Flipping it drops a line that you're drawing, and counts from your next one. It stays as you set it from one quarrel or night to the next, in that tab, and is off whenever the page is opened.

These must always hold:

- **With the switch on, you have twice as long at every limit.**
- **Doing as the stave says mends a throwback, whichever way the switch is set.**
- **Someone who never touches the switch plays just as they did before there was one.**

## A week in the flat

The first screen also offers a week: Tuesday (The Dishes), Wednesday (The Solo), Thursday (The Plunger) and Friday (The Saxophone). Each night is a quarrel by the rules above, except for what he brings to it. An ending offers "Next night", and says what that will be.

- **Feelings.** He starts with the topic's own, plus 2 warmth after a duet, 2 temper after a slam, or 2 hurt after a sulk.
- **Grudges.** Of the subjects still sore when a night ends, he keeps the two that were said earliest in the week. They're sore from the start of the next night, and come first, oldest first, in his round of throwbacks. They're mended like any other, and block a duet until then. On a night that begins with one, he doesn't dredge up your first reply. A grudge is named like "Tuesday's no. 2", and its subtitle quotes what you said that night.
- **Worn tones.** After a duet, one of question, plea, joke and sympathy wears out: of those not yet worn, the one that he heard most that night, or in a tie the one heard latest. Only two can be worn, so a third frees the oldest. A worn tone adds no warmth, except the 1 for mending. It's read as before, and has all its other effects. It's marked on its button, while you draw and in the record, no hint promises warmth from it, and in the subtitles he says that he's heard it before.

After Friday he renews the lease if there were three duets or more, and otherwise moves in with the tuba. That's told with Friday's ending, and its picture takes the stage once Friday's music is over.

From Tuesday's ending on, a diary lists each night whose ending has been shown, to replay or read. After a replay you're back where you were in your week.

These must always hold:

- **A grudge is a reply of yours from an earlier night, still unmended, with every interval unchanged.**
- **Every night starts with a duet within reach of the buttons alone.**
- **A week plays the same whether it's played straight through, reloaded at any point or opened from its link.**

### Saving

The page keeps one week in the browser's storage, and sends nothing anywhere. It's saved when it's started, as each reply is given and at "Next night". "Continue the week" plays his last phrase again, or shows the ending that you'd reached.

- Leaving a saved week asks nothing. Starting another over one with a reply asks first, whether it's finished or not, and keeping is the default. The question doesn't say how far that week got, or how it ended.
- A second tab that has the week open catches up, and never undoes a reply. Catching up drops a line that's being drawn there. If it finds that it's behind only as you reply, it catches up in place of saying that reply, which answered an older phrase.
- If the browser won't save, the page says so and plays on, and tries again at each reply. Until that works, "New quarrel" and a link ask first if the week has a reply, and the browser is told to ask before a reload. If another tab takes the week a different way meanwhile, each tab keeps its own replies, and this one stays unsaved. A browser has no lock on its storage, so of two replies that are given in two tabs within a few milliseconds, only the later may be kept.
- A save that can't be read gets a message on the first screen, and a new week replaces it.

## Leaving a quarrel

This is about single quarrels. **Nothing on the page discards a quarrel under way without your saying so.** It's under way from your first reply until its ending is shown. In that time "New quarrel" asks first, and so does opening a good link in the same tab. Keeping the quarrel is the default, and Escape chooses it. You then go on from the same place, and can open that link again later. The question drops a line that you're drawing, and he finishes his answer behind it. A damaged link only gets a message.

Neither asks before your first reply, or once the ending has been shown. At the ending of a quarrel that you played, "Try it again" asks first. Keeping is the default there too, and a double tap doesn't agree: a second tap within half a second is ignored.

Nothing asks about a quarrel that someone sent, since its link still holds it. A single quarrel isn't saved or sent anywhere, so a reload ends one that's under way.

**Neither "Try it again" nor "Start a new week" discards a reply of yours until you've agreed.**

## Links

**A link that's made today always plays the same phrases, readings, feelings, throwbacks and ending.** It holds only the topic and the trumpet's phrases, and has no version. So neither the way that it's written nor the rules that play it may change, unless new links get a version and those without one keep today's rules.

That's tested against two files in site/src/rules/, and not proved. **Never edit either to make a test pass.**

- sent_links.txt has a link for every topic and ending, with all that it plays, down to the notes of the closing music.
- frozen.tests is a second statement of today's rules and format, which shares no code with the page. The two have to agree on 4,000 generated links, many of them at the edge between two readings.

In a week, "Copy a link" holds all the finished nights, and **it too always plays the same.** Whoever opens it watches them in order, and isn't told an ending before it's shown. Their own saved week is untouched. It begins with "week1", which is its version, and a save is written the same way. sent_weeks.txt and frozen_week.tests do for it what the two files above do, with four recorded weeks and 1,000 generated ones, and mustn't be edited either.

The subtitles' words, the picture and the timbre may still change.

## Small screens

The controls at the top never overlap and aren't cut off, from 320 pixels wide with a font of up to 24 pixels, or from 240 with the usual 16. If they don't fit beside the title, they take a second row.

On a phone held sideways, from 667 by 320 up to 932 by 430, the picture moves to one side. The whole picture, the reading and the whole stave are in view when a quarrel or a night begins, and the picture and the subtitle when a replay does. The rest is a scroll away.

## Known limits

- High-contrast mode isn't supported. The three gauges and the breath bar are invisible there, and his line on the stave can be hard to see.
- Holding Enter on "More time" flips it at every repeat of the key, so it may be left either way.
- A second tap that comes over half a second after the first can agree to a question, if "Start over" has come up under the finger.
- With "More time" on, only the stave's advice says to copy him at half his speed. The hint in the notes and the Imitation button don't.
- In a replay, the subtitle for a throwback comes about 0.6 seconds before his first note.

## The rules that it keeps

The left column below is **proved**, for every phrase and every quarrel. A phrase is what a line becomes once it's drawn: 25 notes in whole semitones, and the time that they take.

Three things that many of these rules rest on are only tested:

- **Turning a line into a phrase, and finding its rises and falls.** That includes getting the same intervals wherever on the stave it's drawn. A line with more than 22 rises and falls can lose its last ones.
- **What the page shows:** its words, pictures, lists and subtitles, and when they appear.
- **That nothing panics.** The proofs are about calls that return.

With "More time" on, a phrase takes half as long as its line did. So a plain, slow line of his that you trace at his own speed may be too quick to be a copy, and be heard as a protest.

| What's proved | What else is only tested |
|-|-|
| **The same phrase in the same context is read the same way.** Its context is just his mood and his last phrase. Moving it up or down changes nothing, and an exact copy of his phrase is always an imitation. The reading is recorded, and never changes afterward. | |
| A phrase is heard as the first of the five kinds in "How to play" that fits, with the sizes and times given there. | |
| **With "More time" on, a line has twice as long at every limit** that's listed under "More time". Rounding can let a winding copy be a millisecond early, and no line counts as quicker than 0.2 seconds. With it off, a line keeps its own time, from 0.1 to 4 seconds. The switch changes none of a line's notes. | That the page times your line, goes by the switch, runs the breath bar down, and ends the line when you're out of breath. |
| **Imitation is mockery when no feeling is stronger than his temper, and sympathy otherwise.** A question, protest, plea or joke is taken as just that, in any mood. | |
| **A phrase that's thrown back is an earlier one of yours, with every interval unchanged,** even at the edge of his range. His other answers are his own lines for the mood that you left him in. | How far up or down he moves it, and that it keeps its speed. |
| A quarrel's phrases are lined up to be played in order and unchanged, each by whoever said it and with time to finish. The synthesizer goes through each from start to end, in the phrase's own time. | That the page plays what's lined up, and that the sound has the right pitch at each instant, give or take 0.55 of a semitone of vibrato. |
| Every protest and mockery stings, and so does a joke unless warmth is his strongest feeling. What stings becomes a sore subject. The only others are a grudge, and your first reply, which he dredges up if he has no grudge and your first three didn't sting. | |
| While the quarrel goes on, he throws back a sore subject in every second reply, if he has one from before your latest. | Which one he picks when he has several, and that grudges come first. |
| A sore subject stays sore until it's mended, and then never comes back. A plea or sympathy mends the one that he has just thrown back, even if it cuts in. Nothing else mends anything. | |
| **A reply that follows the advice on a throwback mends it,** and doesn't sting. Every throwback gets the right one of the three kinds of advice in "How to play". If that names a shape, any slow line of that shape will do. If not, any slow fall will, with or without a rise first. With "More time" on, slow means over 1.8 seconds, and if a copy is offered, an exact one at half his speed will do. | Which shape is named when both would do, and that the stave's words give that advice, with those times. |
| A plea or sympathy that doesn't cut in never raises his temper or hurt, or lowers his warmth. A reply that stings never lowers his temper or hurt, or raises his warmth. | How far each reply moves him. |
| A quarrel ends as soon as he has full temper, full hurt, or full warmth with no sore subjects, or has had twelve replies. The first of those that holds decides the ending, so there's never a duet while a subject is sore. Nothing changes a quarrel that has ended. | That every topic can reach all three endings. |
| A week's nights come in order, each after the one before has ended. He starts each with the topic's feelings, plus the 2 for last night's ending. After Friday, he renews the lease if there were three duets or more, and otherwise moves out. | |
| **A grudge is a reply from an earlier night, note for note, that nothing has mended since.** He always keeps his oldest sore subject, and never drops an older one to keep a newer. A grudge is sore from the start of the night, and the rules for sore subjects cover it. | That he keeps the second oldest too, and not the oldest twice. |
| Only a duet wears a tone out. Of those not yet worn, it's the one that he heard most, or in a tie latest. A third frees the oldest. A worn tone adds no warmth, except the 1 for mending. | That a worn tone has all its other effects. |
| No night starts with more than two grudges or two worn tones, or with a grudge after a duet. | **That the buttons alone can reach a duet.** A search finds one for every start within those bounds. |
| **"New quarrel" and a link discard a quarrel under way, or an unsaved week with a reply, only after you've agreed in a dialog.** | Deciding that a quarrel is under way or a week unsaved, and that keeping it changes nothing. |
| **"Try it again", or anything else that begins a single quarrel, replaces one that you've replied in only after you've agreed in a dialog.** | Telling your quarrel from one that was sent, and that a double tap doesn't agree. |
| **A save replaces a week that this tab has read only if it keeps all of that week's replies, or you gave that week up for a new one.** A saved week with a reply, finished or not, is given up only after you've agreed in a dialog. | That nothing asks if it has no reply or can't be read. Also that each reply is saved and reads back the same, that tabs catch up, and what happens when storage is full or unreadable. |

The proofs about the synthesizer, leaving and saving also assume that a page runs as Stet's model of one says. That beginning a topic or a week never discards a quarrel under way, or an unsaved week with a reply, is checked on every call.

These are **only tested** too:

- that the page shows his feelings and the record, and that the reading shown while you draw is the one that's recorded;
- that each button's reply is heard as its label says, whatever he has just played, and that Plea and Protest play what their captions say;
- that tracing his curve on the stave is an imitation, if you take as long as he did, or twice as long with "More time" on;
- that flipping "More time" drops a line, that it stays set and opens off, and that it changes nothing in the buttons, cutting in, a save or a link;
- that the notes wait for a throwback's first note, in a quarrel and in its replay;
- what he's called in a sulk, and what it's put down to;
- **that a week plays the same straight through, reloaded or from its link,** for generated weeks at every point, and on the page for two that are reloaded after every step;
- that a week's link gives no ending away, and leaves the saved week alone;
- the duet's bars and harmony, the subtitles, the replay and the links;
- interrupted lines, double clicks, a second finger, a phone's screen, and that the stave holds still;
- what's said under "Small screens". test/fit.py sets the browser's font size, which a page test can't;
- the sound itself. test/listen.py plays to each ending on the built page, renders its Web Audio offline, and measures the pitches of a drawn line, of the same line thrown back, of the sulk and of the duet's last chord. It also checks that the trumpet lasts through a line of nearly eight seconds, that the door and each beat of the duet are heard, that nothing clips, and that leaving or muting brings silence. Nobody has judged the timbre by ear.

These are **checked**: the compiler refuses code that uses cookies or requests, or storage outside state/saving.stet (package.stet). A phrase's pitches, length and number of notes are checked at run time, wherever the compiler can't show that they're in range.

## The code

| In site/src/ | What it has |
|-|-|
| rules/ | Phrases, the pace of drawing, readings, feelings, the quarrel and the week, with most of the claims |
| show/ | Scenes, how a phrase is delivered, and the endings' music |
| script/ | The subtitles, and the lines that they're composed from |
| state/ | The game, the pen, playback, the replay, saving and links |
| sound/ | The synthesizer, behind a port |
| stage/, views/ | The picture, and the rest of the page |

The first three have no vars or views.

The page uses Stet's look, with its switch, and its icons, dialog and toasts. It leaves out extra/data_table, since the record of replies and the diary are short stories in order, with nothing to sort or filter; widgets/shortcuts, since its only key is Escape; and widgets/tooltips, since its hints are always in view, on a phone too.

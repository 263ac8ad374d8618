# Trumpet and Trombone Make Up

This is a short game about tone of voice. Two brass roommates are having a quarrel without words, and you're the trumpet. You draw the rise and fall of each reply, and the trombone answers from his mood. He remembers whatever stings, and plays it back at you. Your aim is to make up with him by midnight, and afterward you can watch it all with subtitles, to find out what you said.

It's a web page that synthesizes all of its own sound. It's written in Stet, whose pages are experimental.

## Running it

You need Stet, and Node 22.15 or later. This serves the page, and prints the address to open:

    stet run --watch

These check it and build it. The tests need Chromium, and the scripts need Python 3.10 or later too.

    stet prove          # proves the claims
    stet test           # runs the tests
    stet test --scripts # also runs the scripts in test/ on the built page
    stet release        # writes the site to site/dist

## A first quarrel

Choose **The Solo**. He starts out glum, and the gauges beside the stage show temper 1, hurt 7 and warmth 0. Press these buttons below the stave, and let him finish playing before each one.

| Press | Temper, hurt and warmth | What happens |
|-|-|-|
| Imitation | 1, 5, 2 | He isn't angry, so he hears your copy as sympathy. |
| Plea | 1, 4, 3 | |
| Imitation | 1, 2, 5 | He begins to thaw. |
| Joke | 0, 2, 8 | He throws your first reply back at you, as a sore subject. |
| Plea | 0, 1, 11 | That mends it. |
| Joke | 0, 1, 12 | It ends in a duet. |

Now press "Read the script". Its ninth line is what he meant by that throwback:

> “I saved you a seat, you know.” You did my voice. Is that really how I sound?

Close the script, press "Try it again" and then "Start over", and this time draw on the stave. Drag downward, and keep holding. The page calls that a protest at first, and a plea once you've held it for a second. Let go to say it.

## What is proved

A phrase is what a line becomes once it's drawn. For every phrase and every quarrel, the page is proved to follow the rules below in these things:

- It hears a phrase as the right kind, always the same way in the same context, and tells mockery from sympathy by his mood.
- It decides rightly what stings, what's sore, when he throws a phrase back and what mends it. A throwback keeps every interval.
- It picks the right kind of advice, and following that mends the throwback.
- A plea or sympathy that waits its turn never makes his feelings worse, and a sting never makes them better.
- It ends a quarrel at the right moment, with the right ending.
- "More time" doubles each limit on a line's time, apart from rounding, and changes none of its notes. With it off, a line keeps its own time.
- A week has the right nights, first feelings, worn tones and outcome, and a worn tone warms him only by mending. He keeps at most two grudges, and none after a duet. Each is a real, unmended reply, and he never drops an older one to keep a newer.
- It lines up a quarrel's phrases in order, unchanged and with time to finish, and the synthesizer goes through each in the phrase's own time.
- No button or link causes a loss that's listed under "Leaving and starting over" until you've agreed. Apart from that, a save undoes no reply that this tab has read.

The proofs are about calls that return, and the last two also assume that a page runs as Stet's model of one says.

A few things are checked instead. The compiler refuses cookies, requests, and storage outside state/saving.stet. Each call that begins a quarrel or a week checks that it discards no quarrel under way or unsaved week with a reply. A phrase's pitches, length and number of notes are checked as the page runs, wherever the compiler can't show that they're in range.

## What is only tested

Every other rule is only tested, including some that the proofs rest on.

- Drawing is only tested: timing a line, turning it into a phrase, and finding its rises and falls, with the same intervals wherever it's drawn.
- So is all that the page shows, and when. That includes the advice's words, the reading as you draw, the ready-made replies, the subtitles and the layout. Only tests say that nothing panics.
- So are how far each reply moves him, a worn tone's other effects, which sore subject he throws back, how far up or down he moves it, and that it keeps its speed. The same goes for which shape the advice names when both would do, and for his second grudge being the second oldest.
- Searches with the buttons alone find all three endings for every topic, and a duet from every way that a night can start.
- Only tests check when a quarrel is under way or a week unsaved, that nothing asks needlessly, that keeping changes nothing, and that a double tap doesn't agree.
- Only tests check that saves and links read back and play the same, that tabs catch up, and what happens when storage is full or unreadable.
- The sound and the duet's harmony are only tested. Pitches are right to within 0.55 of a semitone of vibrato, and nobody has judged the timbre by ear.

It has been tried only in Chromium, with touch emulated.

## The rules

The rules in bold must always hold.

### Replying

You reply by drawing a line on the stave, and the page says how it will be heard, and why, while you draw. Escape drops the line, and after four seconds you're out of breath. The five buttons play ready-made replies, each of which is heard as its label says, whatever he has just played. A keyboard can't draw, but with those it can give every kind of reply and reach every ending.

A line becomes a phrase of 25 notes in whole semitones, in which a rise or fall of under three doesn't count. It's timed from the press to the last frame before you let go, and no phrase is shorter than a tenth of a second. It's heard as the first of these that fits, so an imitation outranks a plea:

1. An *imitation* has the rises and falls of his last phrase, each from half to twice the size. A copy of a winding line has to take at least a third as long as his did. A copy of one with under three rises and falls has to be quick if his was, and slow if his was. So an exact copy is always an imitation, and so is tracing his curve in the time that he took.
2. A *joke* has four or more rises and falls. After 2.5 seconds it becomes a wail, which is a plea.
3. A *question* ends on the way up.
4. A *protest* is anything else that's quick, which means 0.9 seconds or less.
5. A *plea* is anything else that's slow.

**The same phrase in the same context is always read the same way.** Its context is just his mood and his last phrase. Drawing it higher or lower changes neither its intervals nor its reading. The reading that's shown is recorded, and never changes afterward.

**An imitation is mockery when no feeling is stronger than his temper, and sympathy otherwise.** The other four kinds are taken as just what they are, in any mood.

### His feelings and sore subjects

He has temper, hurt and warmth, and the strongest sets his mood. In a tie he thinks the worst. He minds if you cut in, and the same tone twice running warms him half as much, rounded down.

Every protest and mockery stings, and so does a joke unless warmth is his strongest feeling. A reply that stings never lowers his temper or hurt, or raises his warmth. A plea or sympathy that doesn't cut in never raises his temper or hurt, or lowers his warmth.

What stings becomes a sore subject. If he has no grudge and your first three replies didn't sting, he dredges up your first as one, in answer to your fourth. While the quarrel goes on, he throws one back in every second reply, if he has one from before your latest. Otherwise he plays his own line for the mood that you left him in.

**A phrase that's thrown back is an earlier one of yours, with every interval unchanged,** even at the edge of his range. It keeps its speed too.

A plea or sympathy mends the subject that he has just thrown back, even if it cuts in, and nothing else mends anything. A subject stays sore until it's mended, and then never comes back. From when he begins a throwback until you answer, the stave says what would mend it now:

- If he isn't angry, plead, or copy him.
- If he's angry, plead, and don't copy him.
- If he's angry and his phrase is itself a plea, it adds that the same plea again is mockery, and names a shape that works at any size. That's a slow rise and then a fall if his is a plain fall, and otherwise a slow fall.

**Doing as the stave says mends a throwback, and never stings, whichever way "More time" is set.** If it names no shape, any slow fall will do, with or without a rise first.

The Plea and Protest buttons' captions describe the phrase that each would play now. No advice, caption or thumbnail gives away an answer that he hasn't begun, or moves the stave. The notes beside the stage also wait for a throwback's first note before they record it, mark its subject, or list one that he dredges up. They do so in a replay too.

### Endings

A quarrel ends as soon as one of these holds, and the first decides how. Nothing changes it after that. Every topic can end in all three ways.

1. Full temper ends it in a slammed door.
2. Full hurt ends it in a sulk.
3. Full warmth with no sore subjects ends it in a duet, whose bars are the last turns of your quarrel, bent to fit its chords.
4. Midnight, which is twelve replies away, ends it in a sulk. The page then says what was missing for a duet: how much warmth, which sore subjects, or both.

From when a sulk is shown, the page calls him "sulking", whatever the gauges say. So does the direction on his last line, and in a replay the page does from that line on.

Afterward you can replay the quarrel with subtitles, read its script, or copy a link to it.

### More time

The "More time" switch is at the top of every screen. **With it on, you have twice as long at every limit:**

- Quick means 1.8 seconds or less, and anything longer is slow.
- A joke becomes a wail after 5 seconds.
- You're out of breath after 8 seconds, and the breath bar takes that long to run down.
- A copy of a winding line has to take at least two thirds as long as his did.
- A copy of a plainer line has to be quick by your limit if his was quick, and slow by it if his was slow.

With it off, a line keeps its own time. With it on, a line is recorded at half the time that it took, rounded up to a whole millisecond, and the usual rules hear that. Rounding can let a winding copy be a millisecond early, and no line counts as quicker than 0.2 seconds. He throws a line back, and a replay plays it, at its recorded speed.

So a plain, slow line of his that you trace at his own speed may be too quick for a copy, and be heard as a protest. An exact copy at half his speed always counts. The advice on a throwback adds that a plea needs over 1.8 seconds, and where it offers a copy, says to go at half his speed.

Flipping the switch changes that advice at once, drops a line that you're drawing, and counts from your next one. It stays as you set it from one quarrel or night to the next, in that tab, and is off whenever the page is opened. It has no effect on shapes, the buttons, his own lines or cutting in. Saves and links don't hold it, and play the same whichever way it's set.

### A week in the flat

The first screen also offers a week: Tuesday (The Dishes), Wednesday (The Solo), Thursday (The Plunger) and Friday (The Saxophone). Each night is a quarrel by the rules above, except for what he brings to it. An ending offers "Next night", and says what that will be.

- He starts with the topic's own feelings, plus 2 warmth after a duet, 2 temper after a slam, or 2 hurt after a sulk.
- Of the subjects still sore when a night ends, he keeps the two that were said earliest in the week, as grudges. **A grudge is a reply of yours from an earlier night, still unmended, with every interval unchanged.** Grudges are sore subjects from the start of the next night, and come first, oldest first, in his round of throwbacks. One is named like "Tuesday's no. 2", and its subtitle quotes what you said that night.
- After a duet, and only then, one of question, plea, joke and sympathy wears out. Of those not yet worn, it's the one that he heard most that night, or in a tie the one heard latest. Only two can be worn, so a third frees the oldest. A worn tone adds no warmth, except the 1 for mending, but it's read as usual and has all its other effects. It's marked on its button, while you draw and in the record. No hint promises warmth from it, and in the subtitles he says that he's heard it before.

**Every night starts with a duet within reach of the buttons alone.**

After Friday he renews the lease if there were three duets or more, and otherwise moves in with the tuba. That's told with Friday's ending, and its picture takes the stage once Friday's music is over.

From Tuesday's ending on, a diary lists each night whose ending has been shown, to replay or read. After a replay you're back where you were in your week.

### Saving

The page keeps one week in the browser's storage, and sends nothing anywhere. The week is saved when it's started, as each reply is given and at "Next night". "Continue the week" plays his last phrase again, or shows the ending that you'd reached. A single quarrel isn't saved, so a reload ends one that's under way.

**A week plays the same whether it's played straight through, reloaded at any point or opened from its link.**

**A save never undoes a reply that this tab has read, unless you gave that week up for a new one.** A second tab that has the week open catches up, which drops a line that's being drawn there. If it finds that it's behind only as you reply, it catches up in place of saying that reply, which answered an older phrase.

If the browser won't save, the page says so and plays on, and tries again at each reply. If another tab takes the week a different way meanwhile, each tab keeps its own replies, and this one stays unsaved. A save that can't be read gets a message on the first screen, and a new week replaces it.

### Leaving and starting over

**Nothing on the page discards any of these until you've agreed:**

| What would be lost | What asks first |
|-|-|
| A single quarrel that's under way, which it is from your first reply until its ending is shown | "New quarrel", or opening a good link in the same tab |
| A week that has a reply and isn't being saved | The same two, and the browser is told to ask before a reload |
| A single quarrel that you played, at its ending | "Try it again" |
| A saved week that has a reply, finished or not | "Start a new week", which doesn't say how far that week got, or how it ended |

Nothing else asks. So you can freely leave a saved week, a quarrel whose ending has been shown, or anything that was sent, since its link still holds it. A damaged link only gets a message.

Keeping is the default, and Escape chooses it. You then go on from the same place, and can open that link again later. The question drops a line that you're drawing, and he finishes his answer behind it. A double tap doesn't agree, since a second tap within half a second is ignored.

### Links

A quarrel's link holds only its topic and the trumpet's phrases. In a week, "Copy a link" holds all the finished nights. Whoever opens that watches them in order, and isn't told an ending before it's shown. Their own saved week is untouched.

**A link that's made today always plays the same phrases, readings, feelings, throwbacks and endings.** The subtitles' words, the picture and the timbre may still change. A quarrel's link has no version. A week's begins with "week1", which is its version, and a save is written the same way. So neither the way that links are written nor the rules that play them may change, unless new links get a new version and the old ones keep today's rules.

Four files in site/src/rules/ hold the page to that. **Never edit them to make a test pass.**

- sent_links.txt has a link for every topic and ending, and sent_weeks.txt has four weeks. They record all that's played, down to the notes of a quarrel's closing music.
- frozen.tests and frozen_week.tests state today's rules and formats a second time, and share no code with the page. It has to agree with them on 1,000 generated weeks and 4,000 generated links, many of which are at the edge between two readings.

### Small screens

The controls at the top never overlap and aren't cut off, from 320 pixels wide with a font of up to 24 pixels, or from 240 with the usual 16. If they don't fit beside the title, they take a second row.

On a phone held sideways, from 667 by 320 up to 932 by 430, the picture moves to one side. The whole picture, the reading and the whole stave are in view when a quarrel or a night begins, and the picture and the subtitle when a replay does. The rest is a scroll away.

## Known limits

- High-contrast mode isn't supported. The three gauges and the breath bar are invisible there, and his line on the stave can be hard to see.
- Holding Enter on "More time" flips it at every repeat of the key, so it may be left either way.
- A second tap that comes over half a second after the first can agree to a question, if "Start over" has come up under the finger.
- With "More time" on, only the stave's advice says to copy him at half his speed. The hint in the notes and the Imitation button don't.
- In a replay, the subtitle for a throwback comes about 0.6 seconds before his first note.
- A line with more than 22 rises and falls can lose its last ones.
- A browser has no lock on its storage, so of two replies that are given in two tabs within a few milliseconds, only the later may be kept.

## The code

| In site/src/ | What it has |
|-|-|
| rules/ | Phrases, the pace of drawing, readings, feelings, the quarrel and the week, with most of the claims |
| show/ | Scenes, how a phrase is delivered, and the endings' music |
| script/ | The subtitles, and the lines that they're composed from |
| state/ | The game, the pen, replying, playback, the replay, the week, saving and links |
| sound/ | The synthesizer, behind a port |
| stage/, views/ | The picture, and the rest of the page, with the wording of readings and endings in views/words.stet |

The first three have no vars or views. In state/, a view reads what the player may see from shown.stet, every control that begins something goes through beginning.stet, and leaving.stet decides what to ask first. The claims about asking are in app.stet, and the sideways layout is in site/sideways.css.

A file's tests are beside it, and the page tests share site/src/helpers.tests. The scripts in test/ do what a page test can't: listen.py measures the sound, fit.py enlarges the font, and uncopied_link.py has the clipboard refuse.

The page uses Stet's look, with its switch, and its icons, dialog and toasts. It leaves out extra/data_table, since the record of replies and the diary are short stories in order, with nothing to sort or filter. It leaves out widgets/shortcuts, since its only key is Escape, and widgets/tooltips, since its hints are always in view, on a phone too.

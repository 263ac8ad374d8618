# Trumpet and Trombone Make Up

Two brass roommates are having a quarrel without words, and you're the trumpet. You draw the rise and fall of each reply, and the trombone answers from his mood. The page synthesizes all of its own sound.

It's written in Stet, whose pages are experimental. It has been tried only in Chromium.

    stet run --watch    # serves the page, with Node 22.15 or later
    stet prove          # proves the claims
    stet test           # runs the tests, many of them in Chromium
    stet release        # writes the site to site/dist

## How to play

Choose what it's about, let him finish, and draw a line on the stave. The page says how the line will be heard, and why, while you're still drawing it. Escape drops the line, and after four seconds you're out of breath. The five buttons play ready-made replies, so a keyboard is enough too.

A line is heard as the first of these that fits. A rise or fall of under three semitones doesn't count.

1. **An imitation** has the rises and falls of his last phrase, each from half to twice the size. A copy of a winding line has to take at least a third as long as his did. A copy of one with under three rises and falls has to be quick if his was, and slow if his was.
2. **A joke** has four or more rises and falls. After 2.5 seconds it becomes a wail, which is a plea.
3. **A question** ends on the way up.
4. **A protest** is anything else that's quick, which means 0.9 seconds or less.
5. **A plea** is anything else that's slow.

He has temper, hurt and warmth, and the strongest sets his mood. In a tie he thinks the worst. He minds if you cut in, and the same tone twice running warms him half as much.

Protests, mockery and jokes that come before he has warmed become **sore subjects**, and he throws one back in every second reply. If nothing has stung before your fourth reply, he dredges up your first. Answer a sore subject with a plea or sympathy to mend it.

A full temper ends in **a slammed door**, and full hurt in **a sulk**. So does midnight, which is twelve replies away. Full warmth with no sore subjects ends in **a duet**, whose bars are the last turns of your quarrel, bent to fit its chords.

Afterward you can replay it with subtitles, read the script, or copy a link that holds the whole quarrel. Nothing is saved or sent anywhere, so a reload ends a quarrel that's under way.

## The rules that it keeps

These are **proved**, for every phrase and every quarrel:

- **The same curve in the same context is read the same way.** A curve is its pitches and how long it took. Its context is his mood and his last phrase, and nothing else. Playing it higher or lower changes nothing, and an exact copy of his phrase is always an imitation. Each turn records that reading, and no later turn alters it.
- **Imitation is mockery when no feeling is stronger than his temper, and sympathy otherwise.** Nothing else is ever taken as either.
- **A phrase that's thrown back is an earlier one of yours, with every interval unchanged,** even at the edge of his range.
- What stings becomes a sore subject, and stays one until it's mended. There's never a duet while one remains.
- A plea or sympathy that doesn't cut in never adds to his temper or hurt, or lessens his warmth.
- A quarrel ends within twelve replies, and nothing changes it after that.

These are **only tested**:

- turning a drawn line into a phrase, and which shapes and speeds get which reading;
- which remarks sting or mend, how far each moves him, when he throws a phrase back, and which ending comes. Every topic can reach all three;
- that the page shows the reading, his feelings and the sore subjects, and that a thrown-back phrase keeps its shape on the screen and on its way to the synthesizer;
- the duet's harmony, the subtitles, the replay and the links;
- interrupted lines, double clicks, a second finger and a phone's screen.

No test listens to what comes out of Web Audio. Its pitch lines and levels were checked by hand on a spectrogram, and not by ear.

## The code

| In site/src/ | What it has |
|-|-|
| rules/ | Phrases, readings, feelings and the quarrel, with all the claims |
| show/ | Scenes, how a phrase is delivered, and the endings' music |
| script/ | The subtitles, and the lines that they're composed from |
| state/ | The game, the pen, playback, the replay and links |
| sound/ | The synthesizer, behind a port |
| stage/, views/ | The picture, and the rest of the page |

The first three have no vars or views. A link holds only the topic and the trumpet's phrases, so changing the rules can change or break old links.

The page uses Stet's look, icons, dialog and toasts. It leaves out extra/data_table, since the record of replies is a short story in order, with nothing to sort or filter; widgets/shortcuts, since its only key is Escape; and widgets/tooltips, since its hints are always in view, on a phone too.

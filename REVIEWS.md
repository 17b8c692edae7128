# Reviews

## 2027-01-09, of commit 42aa03b

Two bugs, both seen in the built page in Chromium.

### 1. With "Changes only" on, ragged opening rounds get steady ringers blamed for the changes

**Input.** A touch on six, 250 ms from bell to bell, with a pause of one beat: 40 rows of rounds, 24 of Queens (135246), and 4 of rounds. In the opening rounds alone, the 1 is 60 ms late and the 2, 4 and 5 are 60 ms early. From row 41 on, no strike is more than 11 ms out. Open what this prints, and turn the switch on.

```python
print("row,bell,time_ms")
out_in_rounds = [60, -60, 0, -60, -60, 0]
for row in range(1, 69):
    order = [1, 3, 5, 2, 4, 6] if 41 <= row <= 64 else [1, 2, 3, 4, 5, 6]
    for place, bell in enumerate(order):
        due = 1000 + 250 * (6 * (row - 1) + (row - 1) // 2 + place)
        scatter = (row * row * bell + 7 * row + 5 * bell * bell) % 23 - 11
        habit = out_in_rounds[bell - 1] if row <= 40 else 0
        print(f"{row},{bell},{due + scatter + habit}")
```

**Right answer.** No habits and no stumbles. The whole band keeps the beat in every row that counts. The ticket says that the figures "describe just the changes", in place of deleting the rounds by hand, and README.md lets the two differ only "a little". It does excuse ringing in which half of the bells are out, but here all such rows are left out.

**What it did.** It finds the changes, rows 41 to 64, and then names four ringers, with no warning. One is the 6, who is never more than 11 ms out in the whole touch.

| | The switch on | The rounds deleted by hand |
|-|-|-|
| The 1 | Early at handstroke, by 38 ms, 12 times in 12 | No clear habit |
| The 2 | Late at handstroke, by 36 ms, 11 times in 12 | No clear habit |
| The 4 | Late at handstroke, by 66 ms, 10 times in 12 | No clear habit |
| The 6 | Late at handstroke, by 95 ms, 12 times in 12 | No clear habit |
| Clean strikes | 86%, with 19 stumbles | 100%, with none |
| Pace | 246 → 236 ms | 249 → 250 ms |

**How widely.** I tried every way for up to four bells to be 60 ms early or late in those rounds. Someone is given a habit in the changes in 114 of the 240 ways for four bells, in 14 of the 160 for three (such as `[0, 60, 60, 0, 0, 60]`), and in none for one or two. With only 20 opening rounds it's 1 of the 240. The file above reads correctly with no scatter, and so did all of those ways with a course of Plain Bob in place of Queens. But it does happen in a method too: after 100 rounds with the back three 60 ms late, and with a random scatter of 15 ms, a steady course of Plain Bob Minor gave someone a habit in 13 touches of 40.

### 2. A big-endian UTF-16 file is refused for a heading that it has

**Input.** The lines `row,bell,time_ms`, `1,1,0`, `1,2,250`, `1,3,500` and `1,4,750`, saved as "UTF-16 BE" with its byte-order mark, FE FF.

**Right answer.** It opens, as the little-endian file does. README.md says that a file can be UTF-16.

**What it did.** "Couldn’t open be.csv. The first line has no “row” heading. It needs row, bell and time_ms."

### For the owner to decide

README.md allows these, and names most of them, but each could hurt a user. They're on six unless they say otherwise.

- **One crossing in the opening rounds undoes the switch.** In the ticket's case 2, make the 3 late by 260 ms in row 2. The changes become rows 2 to 139, and Dan loses his habit.
- **Changes that are all broken read as "No changes".** If the 3 isn't heard in rows 21 to 139 of the ticket's touch, that's what it says, with "144 rows left out, including 119 set aside".
- **A band that waits for a slow bell shares the blame.** If it waits 60 ms for the 4 in rounds, the 5 and the 6 are "Late throughout" by 60 ms too.
- **Nothing on the page warns that half or more of the bells are out.** With the switch off, the file of bug 1 names the steady 3 and 6, and gives a pause of 1.7 beats.
- **A band that changes speed together can be marked,** which SPEC.md says never happens. On eight, 40 ms off each gap for one row's length gives 2 stumbles. On twelve, a swing of 10 ms a gap in each whole pull makes the tenor "Early at handstroke".
- **A habit that's mended late is still counted.** If the 5 and the 6 are 60 ms late for 52 rows of 60, with a scatter of 15 ms, each is late "60 times in 60".
- **One wrong time can make a whole row stumble.** The 4, 1,500 ms late once, gives 6 stumbles.
- **A stray 7 in three rows of thirty joins the band,** and the 27 good rows are set aside.
- **Times that are rounded to whole seconds are judged.** Perfect rounds get a pace of 0 ms, and the 6 is "Late throughout" by 886 ms.
- **An odd-struck bell that only one ringer rang is blamed on that ringer,** with no mark.
- **"Zoë" is listed twice** if one touch spells the ë as one character and another as two, though the names look the same.
- **A download may not reopen.** Sixty files of 1,000 rows on twelve, with long names, save as 65 MB. The page says so.

### What else I tried, and found right

- The ticket's cases, the switch by keyboard and at a phone's width, Escape from several places, and going back to my own file after a sample.
- Files with semicolons, tabs, old line endings, stray quotes, names that look like formulas, and times since 1970. Files cut short or doubled, which are refused. Downloading and reopening touches and nights, some with touches that can't be judged.
- 5,000 drawn touches on 4 to 10 bells with under half of the bells out: in rounds, methods and call changes, with drift, lilt, broken rows and habits that start or stop with the changes. No steady ringer was named for more than 25 ms, and none at all without scatter.
- One row, row 100,000, and 200,000 strikes in one row. The largest night opened in 47 s and the largest touch in 70 s, against README.md's 20 to 35 s. I timed each just once, on a machine that may be slower.

## 2027-01-09, a second review, of commit 68b865e

Three more bugs, all seen in the built page in Chromium. They're numbered on from those above. Every touch here is 250 ms from bell to bell, with a pause of one beat and no scatter, unless it says otherwise.

### 3. A fault that the whole band has in one place is put in another place, on the other side

**Input.** Three plain courses of Plain Bob Doubles, on five. Whoever leads is 60 ms early, and every other strike is exactly on the beat. Open what this prints.

```python
print("row,bell,time_ms")
order = [1, 2, 3, 4, 5]
for row in range(1, 121):
    for at in [0, 2] if row % 2 else [2] if row % 10 == 0 else [1, 3]:
        order[at], order[at + 1] = order[at + 1], order[at]
    for place, bell in enumerate(order):
        due = 1000 + 250 * (5 * (row - 1) + (row - 1) // 2 + place)
        print(f"{row},{bell},{due - (60 if place == 0 else 0)}")
```

**Right answer.** Each ringer is early when leading, by 60 ms, and the page says just that of any one of them who does it alone. Four strikes of five keep one steady beat in every row, and SPEC.md asks which bell is early or late in which situation. README.md excuses ringing in which half of the bells are out, but here only one is out at a time. It says that such strays are misread by 1 ms in changes on five.

**What it did.** It tells all five ringers to mend a place that they strike perfectly, with no warning.

| | Right | The page |
|-|-|-|
| Each ringer's habit | Early when leading, by 60 ms | Late in 2nd place, by 26 or 30 ms, 24 times in 24 |
| The bars, from the lead to 5th place | −60, 0, 0, 0, 0 | −15, +30, +15, 0, −11 |
| Clean strikes | 80%, with 120 stumbles | 100%, with none |
| Pace and pause | 250 → 250 ms, 1.0 beats | 262 → 265 ms, 0.7 beats |

**How widely.** I tried each place 30, 40 or 60 ms early or late, at either stroke or both. On five, some bar is 15 ms or more wrong in 34 of those 90 ways. With a scatter of 10 ms, the file above gives someone a habit in a place that's struck truly in 17 touches of 100. On six and eight, one place reads nearly right, but two at one end don't:

- In two courses of Plain Bob Minor with a scatter of 10 ms, make whoever is in 5th or 6th place 60 ms late. Someone gets a habit in a place that's struck truly in 100 touches of 100. In the one that I read through, all six were "Early in 4th place".
- In a course of Plain Bob Major, with twenty rounds before it and four after, make whoever is in the first two places 60 ms early. Six of the eight are "Late in 3rd place", and there are no stumbles.

### 4. If the band leaves a little gap before its backstrokes, steady ringers are blamed for another's habit

**Input.** Sixty rows of rounds on five. Each backstroke row begins 60 ms late, all together, and the ringing goes on from there. The 3 is 30 ms late at backstroke, and the other four are evenly spaced in every row.

```python
print("row,bell,time_ms")
for row in range(1, 61):
    for bell in range(1, 6):
        due = 1000 + 250 * (5 * (row - 1) + (row - 1) // 2 + bell - 1) + 60 * (row // 2)
        print(f"{row},{bell},{due + (30 if bell == 3 and row % 2 == 0 else 0)}")
```

**Right answer.** The 3 is late at backstroke by 30 ms, nobody else has a habit, and there are no stumbles. README.md says that a whole row that comes early or late together is nobody's error, and that a ringer who keeps the beat isn't blamed for another's habit. The page gives that answer without the gap. With the gap and a true 3, it names nobody. README.md does excuse a band that waits for a slow bell, but nobody here waits for the 3, and it also goes wrong if the backstrokes begin early.

**What it did.** The 3 has "No clear habit". The 2, the 4 and the 5 are "Early at backstroke" by 15, 45 and 60 ms, each 30 times in 30. There are 30 stumbles, the pace is 258 ms and the pause is 0.8 beats.

**How widely.** I tried each bell 30 or 60 ms early or late, at either stroke or both. In rounds on five, a steady ringer is named in 30 of those 60 ways, for up to 120 ms. It's 12 with a gap of 30 ms, 11 if the backstrokes begin 30 ms early, and none with no gap. On four it's 22 of 48. On six it takes some scatter: with 10 ms, and the 3 early by 60 ms at backstroke, it's 87 touches of 100, against none with no gap. I saw it in call changes too, but not in Plain Bob with one bell out and no scatter.

### 5. A file that's dropped low on a night's page isn't opened

**Input.** In a window of 1920 by 1000, open two touches with six named ringers as a night. Drop another CSV file on the empty background, 900 pixels down.

**Right answer.** It opens, as it does when it's dropped 400 pixels down. README.md and the help say to drop files on the page, and nothing marks off the bottom quarter of the window.

**What it did.** The page kept the old night and said nothing, and Chromium saved a copy of the file as a download.

### For the owner to decide

README.md allows these, but each could hurt a user. They're on six.

- **A ringer who spoils the handstroke pause is never named if the band follows.** In Plain Bob Minor, whenever the 3 leads at handstroke it comes in 200 ms early, and the rest go with it. There's no habit, and clean strikes read 100%. They do too if every row begins anywhere from 150 ms early to 500 ms late.
- **A file whose odd rows are backstrokes is judged with the strokes swapped.** A ringer who's late at backstroke is "Late at handstroke". The only sign is a pause of 0.0 beats. On four or five, such a file can set off bug 4.
- **A pause that can't be measured is shown as 1.0 beats, and can shift the blame.** Take rounds with no pause and a scatter of 10 ms, in which the treble is never heard at backstroke and the 3 is 60 ms late. Steady ringers are named in 100 touches of 100, against none with a pause of one beat.
- **Bells that all strike at once are faultless.** After twenty good rows, ten with just 3 ms from bell to bell leave clean strikes at 100%, with a pace of 250 → 3 ms.
- **One ringer can make a true bell suspect by being spelled two ways.** "Dan" and "dan" ring the 4 in two touches, 40 ms late at backstroke. The 4 is suspect, and his habit is marked "may be the bell".
- **Some nearly right files are refused whole, with a reason that doesn't help.** A last line of one space, an unquoted `Ann "Annie" Lee`, a line that leaves off its ringer and the comma before it, or two spare columns with the same heading each "can’t be read as CSV". So does a line with just a touch's name, unless it has its commas. A row written `1.0` "should be a number".

### What else I tried, and found right

- 3,600 bands that change speed together, on 4 to 16 bells: suddenly or smoothly, beside broken rows, with a hesitation, and with a pause or a lilt that changes. None got a habit. One had stumbles, on five, with a pace that swings 30 ms either way every four rows.
- 6,600 touches with a few ringers out, on 4 to 16 bells: short ones, ones with a stand, odd or uneven pauses, a wandering pace, or up to 60% of the rows broken. A steady ringer was named in four, for 20 ms at most.
- About 4,900 random clicks, files and turns of the switch. Nothing threw an error, and the counts in the filter bar, the bars, the spread and the chosen habit always agreed.
- The timeline by mouse and keyboard, sorting the night's table, the order of files, opening a file again after editing it, and long names on a phone.
- The times and pitches that the page hands to the browser's audio, both ways, and that it stops. I didn't listen.
- A row mistyped as 99,999, a night with 1,600 ringers, one ringer with 1,600 lines, and a rough peal on sixteen. None took over 5 s.

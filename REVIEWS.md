# Reviews

## 2027-01-09, of commit 42aa03b

Two bugs, both seen in the built page in Chromium.

### 1. With "Changes only" on, ragged opening rounds get steady ringers blamed for the changes

**Input.** A touch on six, 250 ms from bell to bell, with a pause of one beat: 40 rows of rounds, 24 of Queens (135246), and 4 of rounds. In the opening rounds alone, the 1 is 60 ms late and the 2, 4 and 5 are 60 ms early. From row 41 on, no strike is more than 11 ms out. Open what this prints, and turn the switch on.

```python
print("row,bell,time_ms")
out_in_rounds = [60, -60, 0, -60, -60, 0]
for row in range(1, 69):
    order = [1, 3, 5, 2, 4, 6] if 41 <= row <= 64 else [1, 2, 3, 4, 5, 6]
    for place, bell in enumerate(order):
        due = 1000 + 250 * (6 * (row - 1) + (row - 1) // 2 + place)
        scatter = (row * row * bell + 7 * row + 5 * bell * bell) % 23 - 11
        habit = out_in_rounds[bell - 1] if row <= 40 else 0
        print(f"{row},{bell},{due + scatter + habit}")
```

**Right answer.** No habits and no stumbles. The whole band keeps the beat in every row that counts. The ticket says that the figures "describe just the changes", in place of deleting the rounds by hand, and README.md lets the two differ only "a little". It does excuse ringing in which half of the bells are out, but here all such rows are left out.

**What it did.** It finds the changes, rows 41 to 64, and then names four ringers, with no warning. One is the 6, who is never more than 11 ms out in the whole touch.

| | The switch on | The rounds deleted by hand |
|-|-|-|
| The 1 | Early at handstroke, by 38 ms, 12 times in 12 | No clear habit |
| The 2 | Late at handstroke, by 36 ms, 11 times in 12 | No clear habit |
| The 4 | Late at handstroke, by 66 ms, 10 times in 12 | No clear habit |
| The 6 | Late at handstroke, by 95 ms, 12 times in 12 | No clear habit |
| Clean strikes | 86%, with 19 stumbles | 100%, with none |
| Pace | 246 → 236 ms | 249 → 250 ms |

**How widely.** I tried every way for up to four bells to be 60 ms early or late in those rounds. Someone is given a habit in the changes in 114 of the 240 ways for four bells, in 14 of the 160 for three (such as `[0, 60, 60, 0, 0, 60]`), and in none for one or two. With only 20 opening rounds it's 1 of the 240. The file above reads correctly with no scatter, and so did all of those ways with a course of Plain Bob in place of Queens. But it does happen in a method too: after 100 rounds with the back three 60 ms late, and with a random scatter of 15 ms, a steady course of Plain Bob Minor gave someone a habit in 13 touches of 40.

### 2. A big-endian UTF-16 file is refused for a heading that it has

**Input.** The lines `row,bell,time_ms`, `1,1,0`, `1,2,250`, `1,3,500` and `1,4,750`, saved as "UTF-16 BE" with its byte-order mark, FE FF.

**Right answer.** It opens, as the little-endian file does. README.md says that a file can be UTF-16.

**What it did.** "Couldn’t open be.csv. The first line has no “row” heading. It needs row, bell and time_ms."

### For the owner to decide

README.md allows these, and names most of them, but each could hurt a user. They're on six unless they say otherwise.

- **One crossing in the opening rounds undoes the switch.** In the ticket's case 2, make the 3 late by 260 ms in row 2. The changes become rows 2 to 139, and Dan loses his habit.
- **Changes that are all broken read as "No changes".** If the 3 isn't heard in rows 21 to 139 of the ticket's touch, that's what it says, with "144 rows left out, including 119 set aside".
- **A band that waits for a slow bell shares the blame.** If it waits 60 ms for the 4 in rounds, the 5 and the 6 are "Late throughout" by 60 ms too.
- **Nothing on the page warns that half or more of the bells are out.** With the switch off, the file of bug 1 names the steady 3 and 6, and gives a pause of 1.7 beats.
- **A band that changes speed together can be marked,** which SPEC.md says never happens. On eight, 40 ms off each gap for one row's length gives 2 stumbles. On twelve, a swing of 10 ms a gap in each whole pull makes the tenor "Early at handstroke".
- **A habit that's mended late is still counted.** If the 5 and the 6 are 60 ms late for 52 rows of 60, with a scatter of 15 ms, each is late "60 times in 60".
- **One wrong time can make a whole row stumble.** The 4, 1,500 ms late once, gives 6 stumbles.
- **A stray 7 in three rows of thirty joins the band,** and the 27 good rows are set aside.
- **Times that are rounded to whole seconds are judged.** Perfect rounds get a pace of 0 ms, and the 6 is "Late throughout" by 886 ms.
- **An odd-struck bell that only one ringer rang is blamed on that ringer,** with no mark.
- **"Zoë" is listed twice** if one touch spells the ë as one character and another as two, though the names look the same.
- **A download may not reopen.** Sixty files of 1,000 rows on twelve, with long names, save as 65 MB. The page says so.

### What else I tried, and found right

- The ticket's cases, the switch by keyboard and at a phone's width, Escape from several places, and going back to my own file after a sample.
- Files with semicolons, tabs, old line endings, stray quotes, names that look like formulas, and times since 1970. Files cut short or doubled, which are refused. Downloading and reopening touches and nights, some with touches that can't be judged.
- 5,000 drawn touches on 4 to 10 bells with under half of the bells out: in rounds, methods and call changes, with drift, lilt, broken rows and habits that start or stop with the changes. No steady ringer was named for more than 25 ms, and none at all without scatter.
- One row, row 100,000, and 200,000 strikes in one row. The largest night opened in 47 s and the largest touch in 70 s, against README.md's 20 to 35 s. I timed each just once, on a machine that may be slower.

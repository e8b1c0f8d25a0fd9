# Reviews

Bugs 1, 2, 4 and 5 and the tap that slips have been fixed, and 3 and 6 are still open. The owner has
settled the other questions, and README.md gives them as limits.

## 2027-01-09, at a9efe58

I ran the built site in Chromium, with real mouse, touch and Back events. "The fork rules" are
`if perch then rest, if beam and thinner 4 then thicken, if longer 5 and fewer 2 then fork 31, seek 10`.
Each case starts with nothing saved.

### Bugs, worst first

**1. A click on a star during the replay moves it, and saves that.**

- Input: My skies, New sky, and let the sky settle on the starting rules. About 0.3 s into "The
  first crack", while the picture zooms in, click Ember (the leftmost star). Keep the pointer still,
  and the button down for about 0.1 s. A tap on a phone does the same.
- Right: the sky is unchanged. Only a drag moves a star, and this pointer never moved. The same
  click a second earlier changes nothing.
- Seen, in all 9 clicks and taps that overlapped the zoom: the replay closes and Ember has moved,
  usually from −8 across and 10 up to −6 and 8, with no notice. It's now another sky, so a list entry
  of "mark 120, held thriftily on 120" has no mark, record or gold. Undo mends it until a reload.
  After that, the player has to know where the star was, or open the link again.

**2. After Back, a link's borrowed rules earn a record, and replace the player's own.**

- Input: hold the Crown with rules of your own (I had 194). In one tab, open `/?autumn=1&rules=` with
  the fork rules, and then `/?autumn=2&rules=extend`. Press Back, and watch to the end.
- Right: "These rules are borrowed, so they set no record", as it says without the second link. The
  address and the editor have exactly the link's rules, which were never the player's saved ones
  (README.md, "Whose rules they are").
- Seen: "That’s thrifty, and earns a gold star." The Crown's saved record is now the friend's rules
  on 120, the player's 194 is gone, and the gold outlasts a reload. Two "My antlers" links to skies,
  with different rules, do the same, and a challenge on 120 is then offered. Chromium restored the
  first page from its back/forward cache, and didn't load it again.

**3. A new player's own link calls their rules borrowed.**

- Input: My skies, New sky, and remove every star but Haw and Sloe. Don't touch the rules. Open
  Share's "My antlers" link in a second tab of the same browser, and watch to the end.
- Right: a record of 200, as the first tab gives. README.md says that a link's rules aren't borrowed
  if they're "those that the editor would have opened with", and these are.
- Seen: "Both stars rest on 200 units of bone. These rules are borrowed, so they set no record", also
  after a reload, and there's no challenge. Once the player has picked Oak and then Red deer, which
  is the same rules again, the link isn't borrowed.

### Gaps that README.md names, for the owner to decide

- **Raising a ration can still make a record vanish, with no notice.** The ticket makes no
  exception, but a record whose antlers ran out of bone stays behind. It's easy to meet: the starting
  rules hold the Haw and Sloe sky above on 200 of 200, and at 250 there's no record. In my own model
  of the game, 108 of 371 random skies and rules that held used all their bone. The record is still
  at its old ration.
- **With two tabs, an edit can remove an entry from Patterns for good.** With the fork rules in tab
  A, pick Oak, and open tab B. In A, pick "My earlier rules 1". Move a slider in B, and then in A.
  The fork rules' entry is gone, and the entry of that name now has B's rules. The only notice is
  "Your other rules are now under Patterns."
- The ticket accepts these two, and both happen as described. A link edited to `mark=2` takes away a
  sky's gold for good, even if the sky is deleted and added again. And when two tabs ended their
  replays up to 30 ms apart, a record of 124 replaced one of 120. At 200 ms it didn't.

### Tried, with nothing found

- 300 links, each with a random sky and rules, against a separate model written in Python. Bone
  used, stars within reach, cracks and fallen stars all agreed. They had up to 12 stars, rations of
  20 to 400, and up to 20 cracks. With the 290 skies that this left, the page reloaded in 0.3 s.
- Raising and lowering a ration round a record's figure, Undo, and the challenge in another browser.
- Names with `%25`, `#`, `&`, quotes, flags and `__proto__` through a link, and huge, empty and
  fractional numbers in the ration.
- Leaving a half-typed field for another control, the Undo key under a dialog, a double click on an
  entry's bin, dropping a star outside the picture, and Back between two skies with the same rules.

## 2027-01-09, a second look, at 78957c5

The code hasn't changed since the review above, so I didn't try its bugs again. I ran the built site
in Chromium, and looked mostly at phones, half-typed fields and storage. The phones were emulated,
with touch events, and I had no real one. Each case starts with nothing saved.

### Bugs, worst first

**4. On a phone, scrolling through the rules can change them, and saves that.**

- Input: at 390 × 844, write the fork rules. Put a finger on the fork's slider, four fifths of the
  way along, and swipe straight up to scroll. The sliders take nearly half of the screen's width.
- Right: the page scrolls, and the rules stay as they are. The finger never moved sideways.
- Seen: the page scrolls, and the fork goes from 31° to 75°, with no notice. The bone used goes from
  120 to 196, and that outlasts a reload. Undo doesn't always mend it: set the fork to 32° and then
  swipe, and Undo gives 31°, and Redo 75°.
- It also makes a friend's rules the player's. With a record of 194 on the Crown, I opened a link to
  the fork rules, scrolled from near the left end of the last slider, and watched. The record became
  144, where borrowed rules should set none.
- A slider on a bare page does the same in this Chromium, so other browsers may differ.

**5. After typing in a sky's field, the next drag of a star does nothing.**

- Input: My skies, New sky. Type 150 as the ration, and don't press Enter. With the mouse, drag Ember
  three hands down.
- Right: the ration is 150, and Ember is 7 up, as it is if Enter is pressed first.
- Seen: the ration is 150, but Ember is still 10 up, and no reason is given. A second drag works.
  Typing the sky's name does the same.

**6. On a phone that's held sideways, the picture's edges keep old paint.** This is only its look.

- Input: at 844 × 390, let the Crown settle on the starting rules, and skip to the end.
- Right: the scene fills the picture, and the ruler goes when the replay starts.
- Seen: about 30 pixels on each side are bare, and the page's text shows through them as it scrolls.
  Most of the ruler stays, with "14 hands" cut to "nds". If the replay is left to play, the zoom
  leaves streaks there, which stay after the sky is lifted.

### For the owner to decide

- **A tap that slips a little moves a star.** A tap is how a phone shows a star's figures, but half
  a hand counts as a drag. A slip of 8 pixels was enough at 390 × 844, 6 at 360 × 640, and 4 at
  844 × 390. Chromium counted each of those as a tap. Ember went from 10 up to 9, with no notice, and
  after a reload its sky showed no mark, record or gold. Unlike bug 1, this needs no replay.
- **The entry that two tabs can drop from Patterns can go with one tab, too.** Write the fork rules,
  open a link to other rules in that tab, and move a slider, which sets the fork rules aside. Press
  Back, and move a slider. Their entry is gone. README.md names this gap only for two tabs.
- **An autumn's link that's cut short can open as other rules, with no warning.** Without its last
  character, a link to the fork rules opens with `seek 1`. A sky's link that's cut is refused.

### Tried, with nothing found

- About 14,700 random clicks, double clicks, drags and keys, with Undo and other keys in mid-drag.
  Nothing panicked, and the sliders, their figures, the ration and the saved rules kept in step.
- Records and marks after Back to a cached page, a tab that was frozen while another changed its
  sky, a restart of the browser, and a browser that blocks all storage.
- A challenge cut at 62 places, and links with huge numbers, broken escapes or a line break in a name.
- The ration's spin buttons, held and let go outside the field, the wheel over it, the Undo key while
  typing, and getting from a sky of one's own to the autumns by Tab.
- Twelve stars of 9 stones on a ration of 400, under seven sets of rules with up to 11 cracks. The
  replay kept to about 60 frames a second.

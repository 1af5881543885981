# Reviews

## 2027-01-08, of 105beb2

### What I tried
- **The built server:** a visitor, a stranger and a guest at 14 calls, a repeated call, 40 races between finalizing and a change, and a kill and restart. All were right.
- **The order:** 400 drawn dinners, half with many tied prices, against a model written afresh from NOTES.md. Every order's kind, dishes and shares agreed.
- **Size:** 30 diners with 100 dishes that were made to be slow (2.4 s at worst), and a menu edit under 520 open dinners (0.3 s).
- **Names:** 36 pairs of an avoided and a listed name, in several scripts.
- **The page:** about 40 scenes, with slow and lost calls, double presses, reloads, a dish edited in two places, a change behind the Finalize question, and "Same as last time" amid other changes.
- I didn't try data from an earlier release, or a browser in another language or time zone.

### Bugs, worst first
Each starts from `two_weeks()` in src/last_time.tests, with Bo on her plate at Week two. The first example of 1 and of 2 also happened in Chromium.

**1. An allergy that can't be saved vanishes with no message, and she's served it.**
- Input: Bo has accepted Satay (peanuts). In "Ingredients you avoid" she types `peanuts and anything cooked in peanut oil`, which has 41 characters, and goes straight to "I'm done choosing".
- Right: it stays in its field with the reason, as NOTES.md says of "one that's too long, or one too many".
- Seen: the screen goes to the order, with no message, and the text is gone from her plate. Ann sees her as done and avoiding nothing, and finalizes 1 Satay. Without the last word, the name is saved and takes back her acceptance.
- It's also lost if she clicks "The order", even after the reason was shown, or if she types `peanuts` as a 31st name.
- If she already avoids `peanuts`, clicks that chip, lengthens it to the same text and clicks "The order", the saved `peanuts` goes too. She then avoids nothing, and isn't told.

**2. On a slow network her last press is dropped, so she's served a dish that she refused.**
- Input: after `tab.set_network(:late_reply(1.5s))`, Bo clicks Refuse, Accept and Refuse on Curry, 600 ms apart. Or she does so 3 s apart while offline, and the network comes back.
- Right: Curry is refused, as it is on a quick network, or she's told that a press wasn't taken. Her plate says "Your answers are saved as you go".
- Seen: Curry ends up accepted, with no notice, and Ann finalizes 1 Curry for her at $15.00.
- The host's ticks do the same. At a final dinner, after `:late_request(1.9s)`, Ann ticks "bo, $15.00" and unticks it 700 ms later. The tick comes back, and Bo is recorded as having paid, with no notice.

**3. A Chinese or Arabic comma doesn't separate the names that she avoids.**
- Input: Satay lists `花生酱`. Bo types `花生，虾` and Enter, with the comma that a Chinese keyboard gives.
- Right: she avoids two things, and Satay is ruled out. The field says "Type, with commas between", and NOTES.md says that 花生 rules out 花生酱.
- Seen: it's saved as one name. Satay is offered with no warning on it, and she can accept it and be served it. Her plate does say "No dish lists 花生，虾 by that name". `、` doesn't separate names either, and a saved `بيض، حليب` doesn't find `حليب جوز`.

**4. A plural in -ves brings no lookalike warning.** This one is minor.
- Input: she avoids `bay leaves`, and a dish lists `bayleaf`. Or it's `loaves` and `meatloaf`, either way round.
- Right: the dish has a warning. NOTES.md says that a lookalike ignores spaces and plurals, and leaf and leaves count as one word in ruling a dish out.
- Seen: the dish has none, though `berries` and `strawberry` get one. Her plate only says that no dish lists that name.

### For the owner to decide
I saw each of these. They follow README.md or NOTES.md, but could hurt someone.
- **Two presses of "Same as last time" can swap an answer that she gave here.** Last time she avoided egg and refused Eggplant. Here she accepts Eggplant. One press takes that back, and a second makes it refused. NOTES.md allows this, but its rule 11 and the ticket say "never". Nor is she told that the first press took anything back, which it does even to a dish that she accepted both times.
- **A mistyped year hides her real last time.** A final dinner dated 2072 was "last time" for a later dinner in 2027, so the press left out the peanuts that she'd avoided at her real last one.
- **A dish that's deleted and entered again warns nobody.** Bo avoids peanuts, and her final order has Rice. Ann deletes Rice and enters it again with peanuts, and Bo gets no warning.
- **Close names are missed, with no warning on the dish:** `goat milk` and `goat's milk`, `sesame seeds` and `sesame oil`, `peanuts and shrimp` and `peanut sauce`, `えび` and `エビ`, `shellfish` and `shrimp`. The notice that no dish lists a name goes as soon as any one dish does.
- **A dish's own name isn't looked at.** "Peanut noodles", listing only wheat, is offered to someone who avoids peanuts, with no warning.
- **Some safe dishes are ruled out,** and she can't accept them: `gluten` rules out `gluten-free pasta`, and `cá` (fish) rules out `cà chua` (tomato).
- **The search misses an order that fits even for one diner.** She wants 4 portions, and accepts A ($6 for 3) and B ($5 for 2), with a $10 budget. It shows $11, though 2 B is $10. Leaving A out finds that.
- **At a table of two, "Someone's share is over a limit" gives her away.** The other guest learns that she has a limit, and that it's below the share that's shown.
- **Someone who is removed can come back by the link,** with nothing on her list of what she avoids.
- **A change of price alone, even a cut, stops an acceptance from coming over.** That's NOTES.md's open question.
- **One slow menu held up another account's save for 2.3 s,** about as README.md warns.

## 2027-01-08, of c5848ef

The code is the same as in the review above, so its four bugs are still open. This one looked elsewhere.

### What I tried
- **Earlier releases' data:** open, final and paid dinners, and one whose restaurant was deleted, saved by ff35c5e, b8ab9e1 and cd2a8b1. Nothing was lost, and reopening and "Same as last time" worked on them.
- **Other places:** five browser languages, three time zones, and ten ways of writing a limit. No day or amount was misread.
- **The page, in scenes and in Chromium:** the limit field on a slow or dead network, an ended session, Back, a Japanese input method, drafts, two edits of one dish's ingredients, a phone, and sorting and paging at 30 diners.
- **Odd text:** 31 pairs of names, with ligatures, soft hyphens and other encodings of the same letters. Also markup and control characters in names, and the year 9999.
- **Size:** 30 live tabs on the largest dinner (0.3 s for a save and its screen), and a full account of 725 dinners through a restart and a deletion (0.2 s at worst).
- **Accounts and storage:** staff inviting or withdrawing someone whom they shouldn't, a second server on the same folder, and a journal that's cut short. The second server waited, and the rest were refused with a reason.

### Bugs
**5. She's served the very ingredient that she avoids, if its letters are encoded another way.** Unicode can write ピ as one character (U+30D4) or as two (U+30D2 U+309A). They look the same, and pasted text can have either.
- Input: Ann pastes `ピーナッツ` (peanuts), with the two-character ピ, as Satay's ingredient. That's `"ピーナッツ".normalize("NFD")` in JavaScript. Bo types `ピーナッツ` as usual in "Ingredients you avoid", and presses Accept on Satay.
- Right: Satay is ruled out, by NOTES.md's rule 3, as it's the same word. `jalapeño`, `sữa` and `йогурт` are found when they're encoded that way.
- Seen, in Chromium: Satay is offered with no warning, her acceptance is saved, and Ann finalizes it for her. Her plate says that no dish lists ピーナッツ. If another dish lists it in the usual form, she's told nothing at all.
- Correcting a final order's dish with that form warns neither of them (rule 8), though the usual form does.
- The same happens with `エビ` (shrimp), Korean `땅콩` (peanut) and Hindi `ज़` (U+095B against U+091C U+093C), none of which rules out or warns of its other form.

### For the owner to decide
I saw each of these. An owner could fairly accept them, but they could hurt someone.
- **Two diners with one name can't tell whose food is whose.** One Sam avoids peanuts and gets Rice, and the other gets Satay, each for $12.50. The final screen says "Sam" under both dishes and in both rows of what's owed. Only the guest list says "(you)", her plate is gone, and nobody can change their name.
- **A warning about a final order doesn't show in her list of dinners.** After Ann adds what Bo avoids to Bo's dish, its tile just says "Final". She only finds out if she opens that dinner again.
- **A final order shows a guest no ingredients,** so she can't check them when the food comes.
- **A reload drops a name that she's still typing, with no notice.** She has accepted Satay, types `peanuts` with no comma or Enter, and reloads. The field is empty, and Satay can be finalized for her. The limit field and the new-dish form quote what was lost.
- **"Same as last time" carries forward an acceptance that never had its warning.** Under ff35c5e, Bo accepted Pancakes (buttermilk) and avoided milk, and was shown no warning. A press at a new dinner accepts them again. Her plate now shows the warning, but rule 9 only excuses an acceptance that an earlier release saved.
- **A full account can't add an allergen to a dish.** The edit is refused with "Your account is full", so its eaters aren't warned until the host makes room.
- **"Keep mine" is offered without showing what it would drop.** Ann adds peanuts to a dish on her phone while adding egg on her laptop. The laptop says only "Ingredients: This changed while you were editing", and peanuts aren't shown.
- **More forms of a name are missed, with no warning on the dish:** half-width `ｴﾋﾞ` for `エビ`, decorative `𝐩𝐞𝐚𝐧𝐮𝐭𝐬`, and a listed 🌶 for an avoided 🌶️, which has U+FE0F after it.

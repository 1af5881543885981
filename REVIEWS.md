# Reviews

## 2027-01-08, of 105beb2

### What I tried
- **The built server:** a visitor, a stranger and a guest at 14 calls, a repeated call, 40 races between finalizing and a change, and a kill and restart. All were right.
- **The order:** 400 drawn dinners, half with many tied prices, against a model written afresh from NOTES.md. Every order's kind, dishes and shares agreed.
- **Size:** 30 diners with 100 dishes that were made to be slow (2.4 s at worst), and a menu edit under 520 open dinners (0.3 s).
- **Names:** 36 pairs of an avoided and a listed name, in several scripts.
- **The page:** about 40 scenes, with slow and lost calls, double presses, reloads, a dish edited in two places, a change behind the Finalize question, and "Same as last time" amid other changes.
- I didn't try data from an earlier release, or a browser in another language or time zone.

### Bugs, worst first
Each starts from `two_weeks()` in src/last_time.tests, with Bo on her plate at Week two. The first example of 1 and of 2 also happened in Chromium.

**1. An allergy that can't be saved vanishes with no message, and she's served it.**
- Input: Bo has accepted Satay (peanuts). In "Ingredients you avoid" she types `peanuts and anything cooked in peanut oil`, which has 41 characters, and goes straight to "I'm done choosing".
- Right: it stays in its field with the reason, as NOTES.md says of "one that's too long, or one too many".
- Seen: the screen goes to the order, with no message, and the text is gone from her plate. Ann sees her as done and avoiding nothing, and finalizes 1 Satay. Without the last word, the name is saved and takes back her acceptance.
- It's also lost if she clicks "The order", even after the reason was shown, or if she types `peanuts` as a 31st name.
- If she already avoids `peanuts`, clicks that chip, lengthens it to the same text and clicks "The order", the saved `peanuts` goes too. She then avoids nothing, and isn't told.

**2. On a slow network her last press is dropped, so she's served a dish that she refused.**
- Input: after `tab.set_network(:late_reply(1.5s))`, Bo clicks Refuse, Accept and Refuse on Curry, 600 ms apart. Or she does so 3 s apart while offline, and the network comes back.
- Right: Curry is refused, as it is on a quick network, or she's told that a press wasn't taken. Her plate says "Your answers are saved as you go".
- Seen: Curry ends up accepted, with no notice, and Ann finalizes 1 Curry for her at $15.00.
- The host's ticks do the same. At a final dinner, after `:late_request(1.9s)`, Ann ticks "bo, $15.00" and unticks it 700 ms later. The tick comes back, and Bo is recorded as having paid, with no notice.

**3. A Chinese or Arabic comma doesn't separate the names that she avoids.**
- Input: Satay lists `花生酱`. Bo types `花生，虾` and Enter, with the comma that a Chinese keyboard gives.
- Right: she avoids two things, and Satay is ruled out. The field says "Type, with commas between", and NOTES.md says that 花生 rules out 花生酱.
- Seen: it's saved as one name. Satay is offered with no warning on it, and she can accept it and be served it. Her plate does say "No dish lists 花生，虾 by that name". `、` doesn't separate names either, and a saved `بيض، حليب` doesn't find `حليب جوز`.

**4. A plural in -ves brings no lookalike warning.** This one is minor.
- Input: she avoids `bay leaves`, and a dish lists `bayleaf`. Or it's `loaves` and `meatloaf`, either way round.
- Right: the dish has a warning. NOTES.md says that a lookalike ignores spaces and plurals, and leaf and leaves count as one word in ruling a dish out.
- Seen: the dish has none, though `berries` and `strawberry` get one. Her plate only says that no dish lists that name.

### For the owner to decide
I saw each of these. They follow README.md or NOTES.md, but could hurt someone.
- **Two presses of "Same as last time" can swap an answer that she gave here.** Last time she avoided egg and refused Eggplant. Here she accepts Eggplant. One press takes that back, and a second makes it refused. NOTES.md allows this, but its rule 11 and the ticket say "never". Nor is she told that the first press took anything back, which it does even to a dish that she accepted both times.
- **A mistyped year hides her real last time.** A final dinner dated 2072 was "last time" for a later dinner in 2027, so the press left out the peanuts that she'd avoided at her real last one.
- **A dish that's deleted and entered again warns nobody.** Bo avoids peanuts, and her final order has Rice. Ann deletes Rice and enters it again with peanuts, and Bo gets no warning.
- **Close names are missed, with no warning on the dish:** `goat milk` and `goat's milk`, `sesame seeds` and `sesame oil`, `peanuts and shrimp` and `peanut sauce`, `えび` and `エビ`, `shellfish` and `shrimp`. The notice that no dish lists a name goes as soon as any one dish does.
- **A dish's own name isn't looked at.** "Peanut noodles", listing only wheat, is offered to someone who avoids peanuts, with no warning.
- **Some safe dishes are ruled out,** and she can't accept them: `gluten` rules out `gluten-free pasta`, and `cá` (fish) rules out `cà chua` (tomato).
- **The search misses an order that fits even for one diner.** She wants 4 portions, and accepts A ($6 for 3) and B ($5 for 2), with a $10 budget. It shows $11, though 2 B is $10. Leaving A out finds that.
- **At a table of two, "Someone's share is over a limit" gives her away.** The other guest learns that she has a limit, and that it's below the share that's shown.
- **Someone who is removed can come back by the link,** with nothing on her list of what she avoids.
- **A change of price alone, even a cut, stops an acceptance from coming over.** That's NOTES.md's open question.
- **One slow menu held up another account's save for 2.3 s,** about as README.md warns.

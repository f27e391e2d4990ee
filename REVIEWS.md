# Reviews

The ticket "Five misreadings that get a client the wrong follow-up" settled every bug and question in the two reviews of 2027-01-09. README.md and NOTES.md say what holds now.

## 2027-01-09, of commit 2f50094

Tried on the built server:
- README.md's example, and about 150 odd replies against choices, ranges and wordings.
- Fixing questions: bad bodies and numbers, swapping two texts, going back to an earlier one, and reminders afterwards.
- Another manager, a client's key and no token on 15 of the manager's routes, and repeats with an `idempotency-key`.
- About 58,000 random replies, corrections, fixes and notes from 8 callers at once, with 12 kills while busy. No message was lost or changed, nobody got a question's words twice, and no restart moved a reply.
- A second server on the same data, and a journal cut short. Both refuse to start.
- 1,000 clients with 30 rounds of 2,000-character replies, 31,000 clients in all, and 600 open notes. The slowest request or start, on replies made to be slow, took 4 s.

### Bugs, worst first

**1. A minus sign with a space after it is dropped, and the wrong follow-up is sent at once.**
- Input: a question with no choices has the groups Cut, `{"max": -1}`, and Rise, `{"min": 1}`, each with a follow-up. A client replies "− 5%", with the true minus sign, U+2212. "We want − 5%" and "− $500" do the same.
- Right answer: Cut's follow-up, which "−5%" gets, or else the reply waits. The number is negative, and that sign is no dash or bullet. README.md also says that a symbol counts as a word, so this isn't a plain 5.
- What it did: it put the reply in Rise, and sent Rise's follow-up, which can't be taken back.

**2. Sorting by wording can make a group that holds one reply.** This is minor, as nothing is sent.
- Input: a question with no choices has seven replies: "The price is high", "The dental price is high", "The dental price is high this year", "The dental price is high again this year", and the last three with "vision" for "dental". Then `POST …/questions/1/sort` with `{"by": "wording"}`.
- Right answer: each group that it makes holds two replies or more. NOTES.md says "One by wording needs at least two replies."
- What it did: it made three groups that overlap. "The price is high" is alone in its group, and "The dental price is high" and "The vision price is high" wait as `fits_several`.

### For the owner to decide

Each of these follows the rules as they're written, but could hurt a client. All were seen.

1. **Should "No" without a comma reverse what follows it?** "No we are cancelling" and "No thanks we are cancelling" are plain for the wording "We are not cancelling", and get its follow-up at once, even when another group has "We are cancelling". "No I want to renew" gets the one for "We will not renew". Sorting by wording also makes one group of such opposites. With the comma, the reply waits. This comes of ignoring fillers and taking one negation for another, but it sends the follow-up for the opposite answer.
2. **Should these be plain?** "We haven't renewed" gets the follow-up for "We will not renew", "We were going to renew" for "We will renew", "We will sign" for "We have signed", and "That's final" for "That's fine". "£500" gets the one for the choice "$500". "- 5%" and "(5%)" count as a rise of 5, and "1.200" as 1.2.
3. **Should an answer to a question's earlier text get a follow-up at once?** Acme is sent "Sign by 3 March?", which is then fixed to "Sign by 13 March?". Acme still sees 3 March, replies "Yes", and gets "Thanks for agreeing to 13 March". The board shows that "Yes" under the new text, with no sign that Acme saw another. This bears on the first open question in NOTES.md.
4. **Should a client who has changed their mind go on down the old branch?** Acme replies "Yes", answers "Which plan?" with "Gold", and then replies "No" to question 1, which waits as `wrote_again`. A follow-up to Gold, "Sign for Gold", still goes to Acme, even with an empty `seen`. The board of question 2 gives no warning.
5. **Is it all right that a lost response loses every new key?** A retry of `POST …/clients` with its `idempotency-key` gets 409 `already_done`, and no keys. The clients exist, so the manager has to replace up to 250 keys, one request each.

## 2027-01-09, a second review, of commit 2d7fe0b

The code is the same, so the bugs and questions above are still open. Tried on the built server, where that review didn't look:
- Data written by four earlier releases (58078d8, 49dbe27, e834054 and 0db2a2b), opened by this one directly and through each in turn, with 13,000 random actions. No exchange changed, no reply was lost, no placed one moved, and the inbox stayed in order.
- Writes that fail at a file size limit or the memory limit, and a data folder that's reached by a link or replaced while in use. Nothing that was acknowledged was lost. With memory full, a large board got 503.
- Eleven odd values of `JOIN_CODE`. None let a stranger in.
- 450 replacements of one key from 16 callers, 1,000 clients each replying twice from 500 connections, a retry across a restart, and ids from the manager's other conversation.
- 1,000 clients with 500 questions, 100 reminders and 100 notes each. The slowest request that I timed took 0.4 s. The data took 1.9 GB on disk, and a start after a kill took 20 s.
- About 120 replies with spellings, symbols, numbering and choices that overlap, and rules with extreme numbers.

Not tried: a start that can't save its moves. Under my file size limit, the server didn't start at all.

### Bugs, worst first

**1. £, € and $ are dropped even when they're the whole answer, and the wrong follow-up is sent at once.**
- Input: a question with no choices has a group with the rule `{"wording": "Please bill us in £"}`, and the follow-up "We will bill you in sterling". A client replies "Please bill us in €", or "Please bill us in $".
- Right answer: the reply waits, as "Please bill us in ¥" does. README.md says that a symbol counts as a word. NOTES.md ignores the currency of a number, but there's no number here.
- What it did: it took the reply as plain, and sent that follow-up. Likewise, "In €" gets the follow-up for the choice "In £", and sorting by wording makes one group of the £ and € replies.

**2. "Cancelling" and "cancelled" aren't read as "cancel", so a client who is leaving is grouped with those who are staying.**
- Input: a question with no choices has the replies "The medical and dental plans", "Medical and dental plans, please" and "We are cancelling the medical and dental plans". Then `POST …/questions/1/sort` with `{"by": "wording"}`, and a follow-up to the group.
- Right answer: the third waits, as it does when it's spelled "canceling". README.md says that wordings have to agree on "words such as 'cancel'", and that "endings such as -s and -ing are ignored".
- What it did: it put all three in one group, and all three got the follow-up. It does the same with "We have cancelled…", "Cancellation of…" and "We want more medical and dental plans", though "Fewer…" is kept apart.
- It goes wrong the other way too. A late "We are cancelling" or "We have cancelled" should get the follow-up for the wording "We will cancel" at once, as "We are canceling" does, but waits as `fits_none`. So does "deferring" for "We will defer", and "We will transfer" for "We are transferring".

### For the owner to decide

Each of these follows the rules as they're written, but could hurt a client. All were seen.

1. **Should a client's open note hold back a follow-up?** Acme replies "Yes", and then writes the note "Ignore my yes, we are leaving". The board shows only "Yes", and a follow-up to Yes goes to Acme, even with an empty `seen`. Only the inbox and Acme's exchange have the note.
2. **Should these be plain?** "1. Yes" and "1) Yes" get the follow-up for `{"choice": "Yes", "min": 1, "max": 50}`, as if the client had one employee. "No, we do want to" gets the one for No. "Yes, we were going to" and "Yes*" get the one for Yes.
3. **Should a number inside a choice count toward a range?** With groups for `{"choice": "Tier 2", "min": 1, "max": 50}` and `{"choice": "Tier 2", "min": 51}`, and no follow-ups yet, "Tier 2" alone joins the first. "Tier 2, 120" fits neither, since the 2 is below 51, so the second group stays empty. NOTES.md says that such a number doesn't count, but that holds only for what's plain.
4. **Should a board show the answer that a second reply replaced?** After "No, we are leaving" and then "Thanks", the board has only "Thanks", as `wrote_again`. The answer is in the client's exchange, and comes back only if "Thanks" is set aside.
5. **Is it all right that a client can confirm a guess at another's reply?** The manager moves "We are merging with Bolt" to a group with `learn`. Another client who writes "Merging with Bolt" gets that group's follow-up at once, and one who writes "Merging with Crane" gets nothing. NOTES.md allows this, but README.md's line on `learn` gives no warning.

# Reviews

## 2027-01-09, of commit 2f50094

Tried on the built server:
- README.md's example, and about 150 odd replies against choices, ranges and wordings.
- Fixing questions: bad bodies and numbers, swapping two texts, going back to an earlier one, and reminders afterwards.
- Another manager, a client's key and no token on 15 of the manager's routes, and repeats with an `idempotency-key`.
- About 58,000 random replies, corrections, fixes and notes from 8 callers at once, with 12 kills while busy. No message was lost or changed, nobody got a question's words twice, and no restart moved a reply.
- A second server on the same data, and a journal cut short. Both refuse to start.
- 1,000 clients with 30 rounds of 2,000-character replies, 31,000 clients in all, and 600 open notes. The slowest request or start, on replies made to be slow, took 4 s.

### Bugs, worst first

**1. A minus sign with a space after it is dropped, and the wrong follow-up is sent at once.**
- Input: a question with no choices has the groups Cut, `{"max": -1}`, and Rise, `{"min": 1}`, each with a follow-up. A client replies "− 5%", with the true minus sign, U+2212. "We want − 5%" and "− $500" do the same.
- Right answer: Cut's follow-up, which "−5%" gets, or else the reply waits. The number is negative, and that sign is no dash or bullet. README.md also says that a symbol counts as a word, so this isn't a plain 5.
- What it did: it put the reply in Rise, and sent Rise's follow-up, which can't be taken back.

**2. Sorting by wording can make a group that holds one reply.** This is minor, as nothing is sent.
- Input: a question with no choices has seven replies: "The price is high", "The dental price is high", "The dental price is high this year", "The dental price is high again this year", and the last three with "vision" for "dental". Then `POST …/questions/1/sort` with `{"by": "wording"}`.
- Right answer: each group that it makes holds two replies or more. NOTES.md says "One by wording needs at least two replies."
- What it did: it made three groups that overlap. "The price is high" is alone in its group, and "The dental price is high" and "The vision price is high" wait as `fits_several`.

### For the owner to decide

Each of these follows the rules as they're written, but could hurt a client. All were seen.

1. **Should "No" without a comma reverse what follows it?** "No we are cancelling" and "No thanks we are cancelling" are plain for the wording "We are not cancelling", and get its follow-up at once, even when another group has "We are cancelling". "No I want to renew" gets the one for "We will not renew". Sorting by wording also makes one group of such opposites. With the comma, the reply waits. This comes of ignoring fillers and taking one negation for another, but it sends the follow-up for the opposite answer.
2. **Should these be plain?** "We haven't renewed" gets the follow-up for "We will not renew", "We were going to renew" for "We will renew", "We will sign" for "We have signed", and "That's final" for "That's fine". "£500" gets the one for the choice "$500". "- 5%" and "(5%)" count as a rise of 5, and "1.200" as 1.2.
3. **Should an answer to a question's earlier text get a follow-up at once?** Acme is sent "Sign by 3 March?", which is then fixed to "Sign by 13 March?". Acme still sees 3 March, replies "Yes", and gets "Thanks for agreeing to 13 March". The board shows that "Yes" under the new text, with no sign that Acme saw another. This bears on the first open question in NOTES.md.
4. **Should a client who has changed their mind go on down the old branch?** Acme replies "Yes", answers "Which plan?" with "Gold", and then replies "No" to question 1, which waits as `wrote_again`. A follow-up to Gold, "Sign for Gold", still goes to Acme, even with an empty `seen`. The board of question 2 gives no warning.
5. **Is it all right that a lost response loses every new key?** A retry of `POST …/clients` with its `idempotency-key` gets 409 `already_done`, and no keys. The clients exist, so the manager has to replace up to 250 keys, one request each.

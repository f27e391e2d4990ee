# Notes

## Rules that must always hold
1. **Who sees what.** A client never sees another's reply or note, or learns who is in their group. No other manager can see or change a manager's conversations.
2. **What may be sent.** A client is sent a follow-up only if the manager wrote it to a group that they were in, or moved or merged their reply there, or the reply is plain and fits that group alone. With `seen`, writing or merging counts only for the replies that the manager listed or placed. A reply that fits several groups or none waits for the manager, and nothing is sent because of it.
3. **Nobody is missed.** A client gets the follow-up that was written for their group, however late they join it, and at once if their late reply is plain and fits one group. Leaving a reply out of `seen` never loses it: it's in the group and its client has had any follow-up, or it waits where the manager can see it.
4. **Nothing comes twice.** A client gets each follow-up at most once, however often they're regrouped.
5. **History is fixed.** What a client was sent, and what they wrote, never changes. Whoever is sent a question gets its latest text, however they come to be sent it.
6. **The manager's decisions stand.** The service never moves a reply that the manager placed or held. That goes for a start too, which reads the stored replies the new release's way, and sends nothing.
7. **No sign is dropped.** No follow-up is sent on a reading that dropped a true minus sign before a number, or a currency sign that's beside none.
8. **Notes, reminders, setting aside and fixes send no follow-up.** Of those, only setting aside moves a reply, and only for the clients whose replies the manager names.
9. **A note stays open.** A client's note, or a reply that's set aside, is open until the manager closes it by its id.
10. **Only the silent are reminded.** Nobody is reminded of a question that they weren't sent, or have an answer to.
11. **Joining needs the code.** While `JOIN_CODE` is set, nobody becomes a manager without it.

## Other rules

### Accounts and clients
- A `join-code` header that's sent twice counts as wrong. Wrong ones aren't slowed down, so the code should be random. One with a space at either end can't be sent, so nobody could join.
- Nothing is erased: no conversation, client or account can be deleted.
- A client belongs to one conversation, and their name is unique in it, whatever its case. The manager is shown their key, so could write as them.
- A client never sees the conversation's title. Follow-ups are sent as written, so keeping other clients' words and names out of them is up to the manager.
- A follow-up that arrives at once does show a client that it was written beforehand.

### Replies and groups
- A client who gives a second, different answer to a message leaves their group and waits for the manager, unless all of their earlier ones were set aside. That also stops them from trying answers to find out what others have said.
- A reply that's the same as the client's last one to that message, apart from any that are set aside, is a retry. It gets 200, and isn't saved again. One that repeats an `idempotency-key` gets its first status, with the exchange as it is now.
- A client who reaches a follow-up that they've already had is sent nothing, and their earlier answer to it stands.
- Regrouping a reply, or setting it aside, doesn't move the client's replies to other questions.
- Any change to a question's groups or their rules sorts its replies again, apart from those that the manager placed or held, or whose client wrote again. A plain one that then fits a single group gets its follow-up at once.
- Writing or withdrawing a follow-up doesn't sort the waiting replies again, so one that needs a check goes on waiting while the follow-up is rewritten, even if it's listed in `seen`.
- If a start moves a reply to a group whose follow-up its client hasn't had, the reply needs a check even if it's plain.
- A reply that was waiting because it fitted both groups of a merge isn't brought along. It's only sorted again, so it may need a check.
- When a group is removed, the replies that were placed in it by hand wait.
- A group that has a follow-up can only be merged into one with the same follow-up. Otherwise the manager withdraws it first.
- Moving a reply, or setting it aside, gets 409 `stale_reply` if it's no longer on the board, as when its client has since replied again.
- Groups that the service finds have no follow-up yet, and never take a reply that's in another group or needs a check for one. One by wording is found from at least two replies, but such groups may overlap. A reply that fits several waits, which can leave one with a single reply.
- Learning from a reply that has no words, such as "...", moves it and adds no rule.
- A `seen` that's null counts as left out, and not as an empty list.

### Notes and reminders
- An earlier reply that comes back to the board has the id that it had there. One that was replaced before there were notes gets a new id, since its old one wasn't kept.
- A reply that's set aside takes its place in the inbox by when it was written. That can't be undone, and nor can closing a note. A rule that was learned or found from the reply stays.
- A manager's note or reminder has no `choices`. A reminder's are those of the message that `reminds_of` names.
- Once a follow-up is withdrawn, a reminder of it skips that group's clients, though they can still answer it.

### Reading a reply
- "No please change" states the choice "No change", but isn't plain for it, since a filler follows its "no".
- A choice or a number that's said twice, as in "Yes, yes", isn't plain for a rule that asks for it once.
- A choice's own numbers are those in the clauses that state it, however often. So "Tier 2, Tier 2" has no other number, but "Tier 2, we like tier 2" does. If the choice is just a number, a repeat of it is another number, as in "50, 50".
- A doubled l or r before an ending is undone only for the verbs that src/wording.stet lists, such as "cancel", "defer" and "prefer". "Cancellation" is read as "cancel", but "termination", "left" and the like aren't read as their verbs, though wordings have to agree on them too.
- A number has at most four decimal places, with commas for thousands, and its units are ignored. A dash just before one, as in "Hi -120", is a minus sign, and a reply such as "40 -60" or "0,500" has no clear number.
- A dash or a true minus sign is before a number if no word comes between, even across a line break. A true minus sign is never a hyphen there, so "We want−5%" is -5, and "40−60" and "−(5%)" have no clear number.
- A currency sign is beside a number only if nothing but spaces on one line come between, and "Q3" isn't a number. So "500 in €" and "500 in ¥" fit a range, but aren't plain for it.

### Sizes and quotas
- A name, a title or a choice has up to 200 characters, a reply, a client's note or a rule's wording 2,000, and a question, a manager's note or a reminder 4,000. A question comes with up to 20 choices, which have to differ in more than case. Sorting can be asked for 1 to 20 groups. A request's body has up to 1 MiB.
- Past a quota, a request gets 409 `too_many`. Besides those on notes, they are 1,000 conversations for a manager, 1,000 clients and 500 questions in a conversation, 500 groups and 500 rules for a question, and 500 replies from a client. A reply that's set aside still counts among the 500, and closing a note makes no room for another.

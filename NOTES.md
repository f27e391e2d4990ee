# Notes

## Open questions about the spec
None.

## Rules that must always hold
1. I never see another client's reply, or learn who is in my group.
2. I get each follow-up at most once, however often I'm regrouped.
3. If my reply fits several groups or none, it waits for the manager, and I'm sent nothing because of it.
4. What I was sent, and what I wrote, never changes.
5. I get the follow-up that was written for my group, however late I join it. If my late reply is plain and fits one group, I get it at once.
6. Once I've placed a reply by hand, the service doesn't move it.
7. No other manager can see or change my conversations.
8. I'm sent a follow-up only if the manager wrote it to a group that I was in, or moved or merged my reply there, or my reply is plain and fits that group alone.
9. When I give `seen`, a client is sent nothing for a reply that I neither listed nor placed, unless it's plain and fits that group alone.
10. Leaving a reply out of `seen` never loses it: it's in the group and its client has had any follow-up, or it waits where I can see it.
11. While `JOIN_CODE` is set, nobody becomes a manager without it.
12. Notes, reminders and setting aside send no follow-up. Only setting aside changes a board, and only for the clients whose replies I name.
13. A client's note, or a reply that I set aside, stays open until I close it by its id.
14. A note is seen only by its client and me, and nobody is reminded of a question that they weren't sent, or have an answer to.
15. Fixing a question sends nothing, and moves no reply. Only its manager can fix it.
16. Whoever is sent a question gets its latest text, however they come to be sent it.
17. No follow-up is sent on a reading that dropped a true minus sign before a number, or a currency sign that's beside none.
18. Stored replies are read the new way at the next start, which sends nothing and leaves my own decisions alone.

## Other rules
- A `seen` that's null is the same as none, as for any optional field.
- A `join-code` header that's sent twice counts as wrong. Wrong ones aren't slowed down, so the code should be random. One with a space at either end can't be sent, so nobody could join.
- Nothing is erased: no conversation, client or account can be deleted.
- A client who gives a second, different answer to a message leaves their group and waits for the manager, unless all of their earlier ones were set aside. That also stops them from trying answers to find out what others have said.
- A client belongs to one conversation, and their name is unique in it, whatever its case. The manager is shown their key, so could write as them.
- A client never sees the conversation's title. Follow-ups are sent as written, so keeping other clients' words and names out of them is up to the manager.
- A follow-up that arrives at once does show a client that it was written beforehand.
- A reply that's the same as the client's last one to that message, apart from any that are set aside, is a retry. It gets 200, and isn't saved again. One that repeats an `idempotency-key` gets its first status, with the exchange as it is now.
- Two questions in a conversation can't have the same text, apart from case and spacing. The second gets 409 `already_written`, and the manager can send the first instead.
- A client who reaches a follow-up that they've already had is sent nothing, and their earlier answer to it stands.
- Regrouping a reply, or setting it aside, doesn't move the client's replies to other questions.
- Any change to a question's groups or their rules sorts its replies again, apart from those that the manager placed or held, or whose client wrote again. A plain one that then fits a single group gets its follow-up at once.
- Writing or withdrawing a follow-up doesn't sort the waiting replies again, so one that needs a check goes on waiting while the follow-up is rewritten, even if it's listed in `seen`.
- When the service starts, a reply that the new release reads differently moves to where it now fits. Nothing is sent, so if that group has a follow-up, the reply needs a check even if it's plain.
- A merge brings along the replies that were in the merged group, or with `seen`, those that were listed or placed. Any other, even one that was waiting because it fitted both groups, is only sorted again, and needs a check if it isn't plain and would be sent a follow-up.
- "No please change" states the choice "No change", but isn't plain for it, since a filler follows its "no".
- A choice or a number that's said twice, as in "Yes, yes", isn't plain for a rule that asks for it once.
- A choice's own numbers are those in the clauses that state it, however often. So "Tier 2, Tier 2" has no other number, but "Tier 2, we like tier 2" does. If the choice is just a number, a repeat of it is another number, as in "50, 50".
- When a group is removed, the replies that were placed in it by hand wait.
- A group that has a follow-up can only be merged into one with the same follow-up. Otherwise the manager withdraws it first.
- Moving a reply, or setting it aside, gets 409 `stale_reply` if it's no longer on the board, as when its client has since replied again.
- An earlier reply that comes back to the board has the id that it had there. One that was replaced before there were notes gets a new id, since its old one wasn't kept.
- A reply that's set aside takes its place in the inbox by when it was written. That can't be undone, and nor can closing a note. A rule that was learned or found from the reply stays.
- A manager's note or reminder has no `choices`. A reminder's are those of the message that `reminds_of` names.
- Once a follow-up is withdrawn, a reminder of it skips that group's clients, though they can still answer it.
- Groups that the service finds have no follow-up yet, and never take a reply that's in another group or needs a check for one. One by wording is found from at least two replies, but such groups may overlap. A reply that fits several waits, which can leave one with a single reply.
- A doubled l or r before an ending is undone only for the verbs that src/wording.stet lists, such as "cancel", "defer" and "prefer". "Cancellation" is read as "cancel", but "termination", "left" and the like aren't read as their verbs, though wordings have to agree on them too.
- A number has at most four decimal places, with commas for thousands. Its units and currency are ignored. A dash just before one, as in "Hi -120", is a minus sign, and a reply such as "40 -60" or "0,500" has no clear number.
- A dash or a true minus sign is before a number if no word comes between, even across a line break. A true minus sign is never a hyphen there, so "We want−5%" is -5, and "40−60" and "−(5%)" have no clear number.
- A currency sign is beside a number only if nothing but spaces on one line come between, and "Q3" isn't a number. So "500 in €" and "500 in ¥" fit a range, but aren't plain for it.
- A name, a title or a choice has up to 200 characters, a reply or a client's note 2,000, and a question, a manager's note or a reminder 4,000. A question comes with up to 20 choices. A request's body has up to 1 MiB.
- Quotas, past which a request gets 409 `too_many`: 1,000 conversations for a manager, 1,000 clients and 500 questions in a conversation, 500 groups and 500 rules for a question, 500 replies and 100 notes from a client, and 100 notes to them, counting reminders. A reply that's set aside still counts among the 500, and closing a note makes no room for another.

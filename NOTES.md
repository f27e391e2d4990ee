# Notes

## Open questions about the spec
1. **Should "plain" be stricter?** Fillers and endings are ignored, as you asked, but they can carry the meaning. With the choices A and B, "B, and A" gets B's follow-up at once, since "a" is a filler. So are "US", "IT" and "in". "We have a plan" is plain for "We want plan A", and "The price is final" for "The price is fine". The alternative is to count those, so that more replies need a check.
2. **Should there be a limit on what one account can cost?** Anyone may sign up, and the quotas multiply to far more than a machine holds, so a stranger could fill the store and stop everyone's replies. Nothing limits a rate either, and sorting the largest question over and over delays others' writes by about 0.3 s each. The alternatives are to sign up by invitation, or to give each account a total size and a rate.
3. **Is it all right that a client can test one guess at another's wording?** If a group's rule was learned or found from a reply, a client who writes the same gets its follow-up at once, and may infer that someone said it. They don't learn who. The alternative is that such rules never send without a check.
4. **Should a follow-up go only to the replies that the manager has seen?** One that isn't plain may join a group after the manager has looked it over, and it gets the follow-up that they then write. The alternative is that they name the replies they saw, and the others need a check.

## Rules that must always hold
1. I never see another client's reply, or learn who is in my group.
2. I get each follow-up at most once, however often I'm regrouped.
3. If my reply fits several groups or none, it waits for the manager, and I'm sent nothing because of it.
4. What I was sent, and what I wrote, never changes.
5. I get the follow-up that was written for my group, however late I join it. If my late reply is plain and fits one group, I get it at once.
6. Once I've placed a reply by hand, the service doesn't move it.
7. No other manager can see or change my conversations.
8. I'm sent a follow-up only if the manager wrote it to a group that I was in, or moved or merged my reply there, or my reply is plain and fits that group alone.

## Other rules
- Anyone who can reach the service may sign up as a manager.
- Nothing is erased: no conversation, client or account can be deleted.
- A client who gives a second, different answer to a message leaves their group and waits for the manager. That also stops them from trying answers to find out what others have said.
- A client belongs to one conversation, and their name is unique in it, whatever its case. The manager is shown their key, so could write as them.
- A client never sees the conversation's title. Follow-ups are sent as written, so keeping other clients' words and names out of them is up to the manager.
- A follow-up that arrives at once does show a client that it was written beforehand.
- A reply that's the same as the client's last one to that message is a retry. It gets 200, and isn't saved again. One that repeats an `idempotency-key` gets its first status, with the exchange as it is now.
- Two questions in a conversation can't have the same text, apart from case and spacing. The second gets 409 `already_written`, and the manager can send the first instead.
- A client who reaches a follow-up that they've already had is sent nothing, and their earlier answer to it stands.
- Regrouping a reply doesn't move the client's replies to other questions, so they stay in the later groups of a branch that they've left, until the manager moves them.
- Any change to a question's groups or their rules sorts its replies again, apart from those that the manager placed or held, or whose client wrote again. A plain one that then fits a single group gets its follow-up at once.
- Writing or withdrawing a follow-up doesn't sort replies again, so one that needs a check goes on waiting while the follow-up is rewritten.
- When the service starts, a reply that the new release reads differently moves to where it now fits. Nothing is sent, so if that group has a follow-up, the reply needs a check even if it's plain.
- A merge brings along the replies that were in the merged group. One that was waiting, even because it fitted both groups, is only sorted again, and needs a check if it isn't plain.
- A choice or a number that's said twice, as in "Yes, yes", isn't plain. Nor does a number inside a choice, as in "Tier 2", count as the one that a range asks for.
- When a group is removed, the replies that were placed in it by hand wait.
- A group that has a follow-up can only be merged into one with the same follow-up. Otherwise the manager withdraws it first.
- Moving a reply gets 409 `stale_reply` if its client has since written again.
- Groups that the service finds have no follow-up yet, and never take a reply that's in another group or needs a check for one. One by wording needs at least two replies.
- A number has at most four decimal places, with commas for thousands. Units and currencies are ignored. A dash just before one, as in "Hi -120", is a minus sign, and a reply such as "40 -60" or "0,500" has no clear number.
- A name, a title or a choice has up to 200 characters, a reply 2,000 and a question 4,000, with up to 20 choices. A request's body has up to 1 MiB.
- Quotas, past which a request gets 409 `too_many`: 1,000 conversations for a manager, 1,000 clients and 500 questions in a conversation, 500 groups and 500 rules for a question, and 500 replies from a client.

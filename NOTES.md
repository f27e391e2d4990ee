# Notes

## Open questions about the spec
- **Are late responders "offered" a follow-up, or is the manager asked first?** It's sent to them at once, if their reply fits exactly one group. A message can't be taken back, so replies are read cautiously, and a doubtful one waits.
- **What if a client answers the same message twice?** They may have changed their mind, so they leave their group and wait for the manager. That also stops a client from trying answers to find out what others have said.
- **Who may be a manager?** Anyone who can reach the service may sign up, and sees only their own conversations.
- **May anything be erased?** Sent history never changes, so no conversation, client or account can be deleted. A duty to erase personal data would need an exception to that rule.

## Rules that must always hold
1. I never see another client's reply, or learn who is in my group.
2. I get each follow-up at most once, however often I'm regrouped.
3. If my reply fits several groups or none, it waits for the manager, and I'm sent nothing because of it.
4. What I was sent, and what I wrote, never changes.
5. I get the follow-up that was written for my group, however late I answer.
6. Once I've placed a reply by hand, the service doesn't move it.
7. No other manager can see or change my conversations.

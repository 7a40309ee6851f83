# Notes

## Open questions about the spec
- **Who makes a quorum when people come and go during a vote?** The spec doesn't say. Here a member
  takes part if the chair saw their vote, or if they were with the chair from the motion to the
  close. The quorum is the most of those who were in the room at one moment.
- **Is a returning nickname the same person?** Logs can't always tell. Here someone who arrives
  under a nickname that its member has already used, from an address that isn't known to be theirs,
  isn't counted. The minutes say so, and the secretary can vouch for them in the membership list.
- **Which logs?** The spec names no chat system. Nicknames and splits suggest IRC, so the program
  reads the logs of irssi, WeeChat and ZNC.

## Rules that must always hold
1. A member counts once, however many nicknames or connections they use.
2. Someone who takes over my nickname doesn't get my vote, and can't change it.
3. People on opposite sides of a split are never added together to make a quorum.
4. A vote that the chair couldn't see is never in the tally, and the minutes always report it.
5. No motion is minuted as carried without its quorum and its majority.

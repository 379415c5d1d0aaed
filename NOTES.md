# Notes

## Open questions
- **Is a packet that's 20 or more behind late, or from a sender that restarted?** E1.31 takes it for
  a restart and accepts it, but SPEC.md says that a late packet never overwrites newer levels. We
  follow SPEC.md: a packet counts only if it's 1 to 127 ahead. So a sender that restarts its count
  can go unheard for up to the 2.5 s timeout, and is out of step meanwhile. One that restarts under
  20 behind looks late, so its old levels can be called ready or marked until its count catches up
  or the timeout passes. E1.31 ignores those packets too.
- **Should one packet be trusted when it can't be told from a late one?** We say yes. A packet
  that's over 128 behind looks new, and after the timeout any number starts a new stream. So if its
  desk sends nothing more, a very late packet's levels count for 2.5 s, and can be called ready.
  Waiting for a second packet would delay every new sender by up to a second.
- **Should lost packets start the hold again?** We say no, since a sender is live until its timeout.
  So if the network or a full socket queue drops a change, the old levels can be called ready or
  marked until the next packet. A stall of a second at 64 universes does that. A hold of over 2.5 s
  rides out a single dropout, but doesn't protect a mark.
- **Does a universe that wasn't in the exposure matter?** We say yes, since a lamp that has come on
  spoils the frame. It has to be dark or have no sender, and its tied senders have to agree.
- **Do tied senders get the tolerance?** We say no. They have to agree exactly.

## Rules that must always hold
1. I'm told "ready" when, and only when, the lights have matched my last exposure for the whole hold
   time. Even a flicker starts the hold again.
2. Only the highest-priority live senders of a universe are judged, and if they disagree, the set
   isn't ready.
3. A sender that has been silent past the timeout, or has said that it's stopping, has no control.
4. A saved universe with no sender never matches, even if it was saved dark.
5. A late or repeated packet never overwrites newer levels, even when its number wraps to zero.
6. Once I'm told "marked", those levels are the ones to match until the next mark, even after a crash.
7. No datagram, however malformed, stops the server.
8. A desk that has sent two packets since its count jumped back by 20 or more is never judged or
   marked by its old levels.
9. No status or mark overlooks a packet that is queued on the server's socket, even after a stall.
10. Only `mark anyway` ever makes an exposure that lacks a universe of the exposure before it, even
    when operators mark at once.
11. A refused mark leaves the exposure, its number and the running hold as they were.
12. No exposure is saved until the server has listened long enough to hear every live sender.

## Other rules
- A sender is known by its CID in each universe, and not by its address.
- The channels that a short packet leaves out count as 0.
- A preview, or a packet with an alternate start code such as per-channel priority, advances its
  sender's count. It doesn't set levels or keep old ones live.
- A late or repeated packet doesn't keep its sender live, and can't undo a stop within the timeout.
- A sender is out of step once it has sent a packet that's 20 or more behind, and then a later one
  that's still behind. That lasts until it sends levels or a stop in order, or for 2.5 s after the
  last such packet. It holds up the set unless it's outranked at both its old and its new priority.
- A packet's levels apply at once, even if it names a synchronization universe.
- Malformed packets, priorities over 200, universes outside 1 to 63,999 and datagrams over 1,500
  bytes are dropped silently. Padding after a packet is ignored.
- The hold starts no earlier than the mark. For an exposure from before a restart, it starts no
  earlier than 2.5 s after the server begins to listen, so that every live sender has been heard.
- While a mark is still being saved, another `mark` has to cover that exposure and the one before it.
- The set counts as overloaded for 2.5 s after a packet that there was no room for, since its sender
  may have control. The hold starts again after that.
- Senders of previews and stops count toward the limits on universes and senders too.
- If several things are wrong, the status names one of them.
- A watcher that falls behind skips to the latest status. With a hold of under 20 ms, it can miss a
  flicker. A client that closes its sending side gets its replies, and then its watch ends.
- A line that isn't a command gets `error unknown-command`, and closes the connection. A client may
  stay silent for as long as it likes once it has sent a command, and for 60 s before that or
  partway through a line.

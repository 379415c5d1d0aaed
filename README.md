# Stage Lighting Hold Receiver
Receives sACN (ANSI E1.31) lighting data over UDP, and tells a stop-motion camera operator when the
lights match the previous exposure.

    stet build
    tmp/main --sacn 127.0.0.1:5568 --control 127.0.0.1:5569 --hold 2s

| Option | Meaning |
|-|-|
| `--sacn HOST:PORT` | Where the desk sends unicast sACN. For a desk on another machine, use this one's address on the lighting network |
| `--control HOST:PORT` | Where the operator connects, over TCP. There's no sign-in, so anyone who can reach it can mark |
| `--hold TIME` | How long the lights have to match (1s by default) |
| `--tolerance N` | How far each channel may be from its saved level, out of 255 (0 by default) |
| `--data FOLDER` | Where the latest exposure is kept across restarts (data by default) |

## Marking and watching
The operator sends a line for each command. With the desk running, try this in bash:

    exec 3<>/dev/tcp/127.0.0.1/5569
    printf 'mark\nwatch\n' >&3
    cat <&3

It prints `marked 1` and `holding 1`, and two seconds later `ready 1`.

- `mark` saves the current levels as exposure N, and replies `marked N`. Or it replies `refused`
  with `no-senders`, `conflict universe U` or `overloaded`. If the disk fails, it replies
  `error not-saved` or `error maybe-saved`.
- `status` replies with one of the lines below.
- `watch` does too, and from then on sends the status again when it changes, which is checked every
  20 ms. The connection still takes commands.

| Status | Meaning |
|-|-|
| `unmarked` | There's no exposure yet |
| `ready N` | The lights have matched exposure N for the hold time |
| `holding N` | They match, but haven't for long enough |
| `waiting N differs universe U channel C` | That channel is outside the tolerance |
| `waiting N conflict universe U` | Its highest-priority senders disagree |
| `waiting N no-sender universe U` | Its senders have stopped, or been silent for over 2.5 s |
| `waiting N overloaded` | There are over 1,024 universes, or over 16 senders in one |

## What's proved
These are about the rules in src/universe.stet and src/stage.stet, for any packets and times that
they're given.
- The status is ready only if every universe matches, and the hold time has passed since the last
  mismatch. No later packet or timeout makes a mismatch be forgotten.
- A universe is judged by exactly its highest-priority live senders. It doesn't match if they
  disagree, if a channel is outside the tolerance, or if it was saved and has no sender.
- A sender's levels stop counting 2.5 s after they arrived, or when it says that it's stopping.
- A repeated packet, or one that's up to 128 behind, leaves its sender's live levels alone, wherever
  the count wraps. NOTES.md says what one byte can't tell.
- The levels that are taken for a mark are exactly those in control of each universe with a sender.
- Reading a datagram and applying these rules can't crash.

## What's only tested
- That ready comes as soon as it should, which is compared with a slow model.
- Reading each field of a packet, and the limits on senders and universes.
- The operator's protocol, and connecting the rules to the network and the clock.
- That a mark starts a new hold, and that a confirmed one survives a crash or a power loss.

When measured, 1,024 full universes at 44 frames a second took a fifth of one core and 10 MB. With
16 such senders in every universe, datagrams were lost, though the operator still got replies.

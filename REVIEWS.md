# Reviews
The bugs below have been fixed, except for the restart whose first two packets arrive swapped, which
README.md now gives as a limit. The question about tied desks and `--ignore` is settled too.

## 2027-01-06, at 7fd4247
Everything here was seen on the built server, with the default hold of 1 s unless it says otherwise.
A "stall" is SIGSTOP and then SIGCONT, as with Ctrl-Z and `fg`. Desks send ten times a second.

### Bugs, worst first
**1. After a stall, a desk that died during it is called ready, and is marked.**
- Input: a desk sends universe 1 at level 200. Send `mark`, and `watch` until `ready 1`. Stall the
  server. The desk sends for 0.3 s more, and then goes silent for good. Resume 10 s after that. The
  socket drops nothing.
- Right answer: `waiting 1 no-sender universe 1`, and never `ready`. By SPEC.md and rules 3 and 4, a
  sender that's silent past the timeout has no control, and a saved universe without one never
  matches. README.md's table only excuses a stall whose queue overflows.
- What it did: the watcher got `holding 1` at 10.0 s after the desk's last packet, `ready 1` at
  11.0 s, and `no-sender` only at 12.5 s. Resumed after 1.5 s instead, it kept `ready 1` until 4.0 s.
- The same with a backup: the main desk has priority 150 and level 200, and a backup has priority 100
  and level 50. The main desk dies 0.3 s into a stall of 4.3 s. At 5.2 s after its last packet,
  `status` gave `ready 1`, where `waiting 1 differs universe 1 channel 1` is right. Then `mark` gave
  `marked 2` and saved the dead desk's level, so the backup's unchanged 50 later gave `differs`.

**2. A desk that restarts and sends per-channel priority (start code 0xDD) is judged and marked by its
old levels for longer than rule 8 allows.**
- Input: mark level 200, and wait for `ready 1`. Say the desk's last count was N. It now sends a 0xDD
  packet with count N-20, and then ten packets of level 9 with counts N-19 to N-10, over a second.
  Send `status` and `mark`.
- Right answer: `waiting 1 out-of-step universe 1`, and a refusal. Rule 8 says that a desk that has
  sent two packets since its count jumped back by 20 or more is never judged or marked by its old
  levels, and README.md's table says "until its second packet".
- What it did: `ready 1` and `marked 2`, after eleven packets. Exposure 2 has the old level, so the
  desk's unchanged 9 later gave `waiting 2 differs universe 1 channel 1`.
- A further jump shows it more briefly. From N-50, with 0xDD and levels in turn, `status` gave
  `ready 1` after the second and third packets, and `out-of-step` only after the fourth.

**3. `status` and `mark` overlook a packet that's queued behind many oversized datagrams.**
- Input: mark level 200, and wait for `ready 1`. Stall the server, and send it 300 datagrams of 1,501
  bytes, and then the desk's next packet, at level 7. Send `status` or `mark`, and resume at once. The
  socket drops nothing.
- Right answer: `waiting 1 differs universe 1 channel 1`, or a mark of level 7. Rule 9 says that no
  status or mark overlooks a packet that's queued on the socket, even after a stall.
- What it did: `ready 1`, and the next `status` gave `differs`. Or `marked 2`, which saved the old
  level, so the next `status` gave `waiting 2 differs universe 1 channel 1`. With 70 such datagrams
  `status` was wrong too, and with 40 it was right. It takes other traffic on the sACN port.

### For the owner to decide
- **Tied desks and `--ignore`** (NOTES.md's open question). With `--ignore 1/2`, tied desks at 200, 10
  and 200, 11 give `conflict`, and `mark` is refused. It's wider than the question says: two desks
  that send the *same* changing levels on channel 2, back to back, stayed `holding 1` for all of a 5 s
  trial, with no reason given. So a mirrored backup at the same priority defeats the option, though
  the ticket says that nothing on a listed channel starts the hold again.
- **A pass's first mark can lack a dead universe.** Mark universes 1 and 2 in pass 1, and let 2 go
  silent. `mark` is refused there, but after `pass 2` it gives `marked 2` and then `ready 2`, with no
  warning that those lamps are dead.
- **A second `--ignore` replaces the first, silently.** With `--ignore 1/2 --ignore 1/3`, channel 2 is
  judged. `--ignore junk --ignore 1/3` starts, though the ticket calls a bad list a bad option.
- **A log that's cut short after a crash loses confirmed marks, and the server still starts.** After
  five marks and a kill, I cut state.1 to half of its text. The server logged that it had removed an
  incomplete line, `pass` gave `pass 1 exposure 1`, and the next mark was `marked 2` again, with other
  levels. After a clean stop, the same cut exits with 4. A bad copy of the folder could do this.
- **A data folder that's replaced while in use takes one more mark.** I moved it aside and put a copy
  in its place. `mark` gave `marked 2`, and then `error not-saved`. A restart had only exposure 1.
- **The gaps in README.md's table are real.** A restart 15 behind gave `ready` and a mark of the old
  level 0.8 s later. A stray packet 140 behind, from a desk that sent no more, gave `ready`. So did a
  change that was lost when the queue overflowed. The queue overflowed here without any stall, when
  two tied desks each sent 1,024 universes 44 times a second and an operator kept marking.

### Tried, with no bug found
- 4,800 random marks, switches and cutbacks with an ignored channel and eight kills, against a model
  that keeps every exposure. Each reply, and the levels of each exposure returned to, were right.
- 30 operators who mark and switch at once, and `cutback 1` cut off before its newline.
- 250 one-packet flickers beside an ignored channel, with a hold of 40 ms. A watcher heard of each.
- Odd lists, holds, tolerances and folder names, and a second server on the same UDP port or folder.
- Each data file removed, emptied, cut or with a bit flipped, after a kill and after a clean stop. A
  folder that's linked, removed while in use or from the older server, and writes that fail at a
  limit on file size and then work again.
- 1,200 marks of 1,024 universes at 44 frames a second, with a changing ignored channel in each. The
  slowest took 15 ms, a cutback of 100 took 10 ms, and a restart 0.5 s.

## 2027-01-06, a second review, at 7b84999
The code is the same as above, so those bugs stand, and I looked elsewhere. Everything here was seen
on the built server, with the default options. The socket dropped nothing in bug 1.

### Bugs, worst first
**1. A stall that begins partway through a mark makes it save the backup desk, or drop live
universes.**
- Input: a main desk sends universes 1 to 32 every 0.9 s, at priority 150 and level 200. A backup
  sends them ten times a second, at priority 100 and level 50. Neither ever stops or changes. One
  operator sends `mark` again after each reply. About 0.7 s after a frame from the main desk, stall
  the server for 2.1 s, and send no more marks.
- Right answer: the last mark saves 200. The main desk is live and has the highest priority, and its
  packets are queued on the socket (rules 2 and 9).
- What it did: it replied `marked N`, and saved the backup's 50, which was never in control. From then
  on the unchanged lights gave `waiting N differs universe 1 channel 1`. That happened in 6 of 70
  stalls, and in 10 of 70 with four operators.
- With just one desk, which sends 200 universes every 0.9 s, and stalls of 3 s: `mark` gave
  `refused no-sender universe 33` in 6 of 50. In 2 of 50, `mark anyway` replied `marked N` and left
  that live universe out, so the next `status` gave `waiting N differs universe 33 channel 1`.
- The moment is short, so it's rare on a set. I didn't see it with one universe (70 stalls), or when
  `mark` was sent during the stall (50 stalls).

**2. After a desk restarts, its backup is marked in its place, later than README.md says is safe.**
- Input: a main desk has priority 150 and level 200, and a backup has priority 100 and level 50. The
  main desk sends its packet with count 20, and 30 ms later restarts from count 1. As desks do with
  steady levels, it sends three packets quickly and then one every 0.8 s: at 0, 0.025, 0.05, 0.85,
  1.65, 2.45 and 3.25 s. Send `mark` at 3.1 s.
- Right answer: a mark of 200, or a refusal. The main desk has never been silent for more than 0.8 s,
  so it has control (SPEC.md and rule 2). README.md's table gives this restart "at most 2.5 s", in
  which only the desk's own old levels are used, and it says that waiting 3 s is enough.
- What it did: `marked 2`, which saved the backup's 50. At 3.4 s, `status` gave
  `waiting 2 differs universe 1 channel 1`.
- It gives a wrong `ready` too. With the backup at 200, and the main desk restarting at level 9,
  `status` still gave `ready 1` at 2.7 s and at 3.1 s.

**3. A desk that restarts is judged by its old levels if its first two packets arrive swapped.**
- Input: mark level 200, and wait for `ready 1`. Say the desk's last count was N. It restarts at
  level 9, and its first two packets arrive as N-49 and then N-50. Before its third, send `status`
  and `mark`.
- Right answer: `waiting 1 out-of-step universe 1`, and a refusal, by rule 8. README.md's table says
  "until its second packet".
- What it did: `ready 1` and `marked 2`, 0.7 s after both packets. Exposure 2 has the old level. It's
  a small one, and unlike the first review's bug 2, it needs no 0xDD packet.

### For the owner to decide
- **A slow disk can leave a watcher at `ready`.** I held up the disk's calls with strace, sent `mark`,
  and changed the lights 0.5 s later. With each sync taking 4 s, a watcher on the connection that had
  marked stayed at `ready 1` for 3.5 s more, though other watchers were told at once. With each write
  taking 4 s, the whole server stalled, and every watcher stayed at `ready 1` for 7.5 s more. So a
  stall doesn't need Ctrl-Z.
- **A slow watcher reads old statuses.** NOTES.md says that one that falls behind skips to the latest.
  But one that didn't read for 8 s then got the old lines in turn, including `ready 1` while the lights
  differed. A camera script that reads one line between shots could fire on that.
- **Levels are lost if a 0xDD packet overtakes them.** Level 9 with count N+1 arrived just after a
  0xDD packet with count N+2. Half a second later, `status` still gave `ready 1` for the old 200,
  though no newer levels had been sent. E1.31 drops that packet too, but README.md's table lacks it.
- **The end of a preview stops the live output.** A packet with both the preview and the stop bit took
  control from the main desk that sent it, and a `mark` before its next packet saved the backup.

### Tried, with no bug found
- 78,000 changes of level, each followed at once by `status`, while two more clients kept asking.
- Floods of about 600,000 datagrams a second: junk, oversized and valid. A watcher heard of a change
  within 35 ms. Also 300,000 damaged packets, and datagrams of 0, 1 and 65,507 bytes.
- A mark, a switch and a cutback with failing syncs, failing writes and a full disk, then a recovery
  and a kill. Also syncs that take 40 s.
- 6,750 marks of 256 universes, with 45 kills. The data folder rose and fell, up to about 124 MB.
- A folder from the real older server, upgraded and then given back to it, and a data folder that
  holds other files.
- 900 watchers, clients that are silent for 150 s, a watcher partway through a line, a shutdown with a
  watcher connected, and IPv6 addresses.

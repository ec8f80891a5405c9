# Notes

## Rules that must always hold
1. A repeated or late report never adds usage twice.
2. A session's daily shares add up exactly to its byte count, and none is negative.
3. A session without a stop record ends at its last report, and is marked incomplete.
4. A counter that overflows loses no usage, and nobody is billed for more than the router counted, or for a wrap that its own Gigawords deny.
5. An outage covers only time when enough subscribers of one router, who dropped together, are offline. Nobody is credited twice for a second, with `--until-back` or without.
6. A damaged block is never used or dropped silently, and doesn't spoil the others.
7. Where a router gives true dates, delays and ages, a session is never joined to one that ended over 5 minutes before it began.
8. From the same files and options, a subscriber's bytes and seconds for two adjoining periods add up exactly to those for both together.
9. No second is credited during its router's maintenance. A credit is never negative or above the fee, and credit plus due is exactly the fee.
10. A cause never changes a session or its usage, even when copies of a Stop disagree on it.
11. `--until-back` never lowers a subscriber's credit, and never changes their bytes.

## Other rules
These add to README.md, which also explains *age*, *both dates* and *Stop of all zeros*.

### Logs
- A router is known by its NAS-IP-Address, or else its NAS-IPv6-Address or NAS-Identifier. A subscriber is a User-Name. Text that isn't UTF-8 is read as Latin-1.
- Accounting-On and Accounting-Off both count as a restart. Records of tunnels and failed logins are ignored.
- A report is dated by its Event-Timestamp. Timestamp less Acct-Delay-Time is used instead if the Event-Timestamp is unreadable, before 2000, over 5 minutes ahead of that, or behind it by over 5 minutes if a delay is given, and over a year if not. The heading, read in `--zone`, is the last resort.
- A block is damaged if it lacks a status, router, session id or time, has a bad number, a stray line or two values for an attribute, implies a start before 2000, or breaks off inside a line, either where the log ends or where the next heading follows on that line. It's damaged too if it has neither a Timestamp nor a blank line after it, and an earlier block of its log had a Timestamp. A line is stray if it isn't an attribute, has a zero byte, or has a tab inside its name or value. An attribute whose value is an unquoted date in a heading's style is damage. A value that's read is bad if it has lost a quote. Of a restart, only the router and the time are read.
- An Acct-Terminate-Cause is garbled if it has lost a quote, or if its block also gives a different one. The block is still used.
- The logs cover a period by the dates of their reports and restarts, repeats and Stops of all zeros included. A start that's only implied by an age doesn't count, and nor does a damaged block. An `ongoing` outage, or the wait of someone who never comes back, is measured to the last session's end, restart or Stop of all zeros, which a repeat doesn't move.

### Sessions
A report *implies* a start at its date less its age, and a Start's age is zero. Two starts *agree* if they're within 5 seconds. A report is *firm* if it has an age and both dates.

- A session may start before the logs begin. Each report's time is its session's start plus its age, and one with no age keeps its own.
- A report whose age is caught jumping is placed as one with no age is, and keeps its bytes. Its age still tells it from a repeat. In catching that, a Start that shares the subscriber's earliest second counts as their earliest report. So if the id's first report is a Stop with an age of over 5 minutes, and the next session's Start shares its second, the first session keeps its bytes but lasts no time.
- A report that counts some bytes is a repeat if it differs from another only in its time or its cause. A Stop that has the same bytes as an earlier Stop is that Stop again, whatever its age, unless a Start that's confirmed, as below, shows a new session.
- A Stop of all zeros that comes up to 5 seconds after its subscriber's Start ends that session, if no report was made after it. Any other changes no session's times, bytes or status, so a session with only a Start stays incomplete, and it's neither a drop nor a return. It still gives its cause to a complete session that it came during, short of the last 5 seconds, or to one that lasted no time, up to 5 minutes afterward.
- A reused id is a new session in these three cases. In any other, reports that fit an earlier session are taken as late, and a lone Start as a repeat.
  1. **After a gap.** A firm report implies a start over 5 minutes after the session's last report. Reports that agree with its start go with it.
  2. **After a restart or a Stop.** A firm Start follows a restart, or the Stop of the subscriber's previous session with its id, even within the same second. A later firm report that implies a start from 5 minutes before that Start to 5 seconds after never joins the earlier session, unless it repeats one of that session's. The new session comes out as if it had its own id, so it may seem to begin before the earlier one ends.
     - Reports that agree with its start go with it, and so do copies of its Stop, however they're dated. A firm one that implies a later start does if it fits, and otherwise may still be a late report of the earlier session (rule 1).
     - A Stop with no bytes is the earlier one's again if it has the same age or start. A Stop in the Start's own second is the earlier session's, if that has no other and the Stop has an age or that session began within 5 seconds.
  3. **After the last report.** The reports began after the last session's last one, and either their Start is *confirmed*, by a report that agrees with it or by a restart, or they fit no earlier session. They don't fit if joining would bill more than keeping them apart, and there's a sign that they're new: they have an Acct-Delay-Time or an Event-Timestamp that's used, either side has Gigawords, or both have an update of one age with different counts. After a restart, that last sign is enough by itself.
- A late report goes to the latest session that it fits, unless one that began within the hour before already spans it with no new wrap. It may seem up to 5 seconds after a restart and still join the session before it. An Accounting-On that came after its session seems to have begun may be a repeat, so that keeps it out only if a wrap would be added. A counter that fell or a Stop that was passed within a session doesn't keep it out.
- A report with no User-Name goes to whoever had its id. After a restart, that's the subscriber of the first firm Start, if the report is firm and its age reaches no more than 5 minutes before that Start. If nobody had the id, its usage is listed under a blank name, and it's left out of outages.
- In finding suspect sessions, two blank names count as the same subscriber.

### Bytes
- Upload is the router's input, and download its output.
- A counter of zero is a lost count, and not a wrap.
- The next report with Gigawords denies a wrap that would put the count, then or at a report in between, above what it states. The fall then adds nothing until the count passes its earlier high. A count of zero is passed over for the next one. Within one second, a Stop comes last, and otherwise the lower counts come first.
- Bytes are spread evenly over the time between two reports, and a byte that midnight divides goes to the later day.

### Outages
- A subscriber is offline from a Stop until their next session on any router.
- At a Stop, a newer session may still be going if it has no Stop, restart or overdue update by then. It decides whether, when and on which router they dropped, though never before that Stop, whose cause then doesn't count. Newer means begun in a later second, and of several, the one that was heard last decides.
- Without a Stop, they're offline from when the router was last heard, before it restarted and before their next report was due. An Accounting-Off counts as being heard. A report is due after their last interval or the router's usual one, whichever is longer. With no restart and no later session, they may still be online, and aren't counted.
- A subscriber's latest session is the last to begin. If it has only a Start, other sessions' updates never make it overdue at an Accounting-Off, but an older session of theirs that outlasts it still keeps them online.
- If they come back before any restart is logged, what the router sent after all its sessions had fallen silent doesn't count. That finds a crash with no Accounting-On, if the router sends updates.
- `--ignore-cause` goes by the session whose end left the subscriber offline. If several that were open together end in that second, a listed cause on any of them is enough. Every Stop of a complete session counts, even one from after its end.
- A *group* is at least `--min-subscribers` who all dropped within one `--window`, and are offline in the same second. A *wave* is a window with that many subscribers' drops, joined with every other such window that shares a drop with it. Separate waves have separate outages, even if they overlap.
- An outage lasts while its wave has a group, and has just the disconnections that are ever in a group during it.
- `orphaned_by_restart` counts a restart only if it's dated no later than the outage's end, so a late, undated Accounting-On isn't counted.
- `outage_seconds` is the part of a subscriber's time offline that falls inside the outage.
- One disconnection is in several outages if its group breaks up, and new drops within its window make another. With `--until-back`, an outage that's too short to be listed, or doesn't have that disconnection, doesn't stop an earlier one's wait.

### Bills
- Usage under a blank name gets a row, which can have no plan, and so a warning.
- A period that's just a day which `--zone` skipped is refused as impossible.
- In the plans and maintenance files, headers are exact and cells aren't trimmed. A cell of only spaces is blank, and a row of blank cells, which is how a spreadsheet saves an empty row, is a blank line. LINE counts every line of the file.
- A window's times need the `T`, whole seconds and an offset, which may be `Z`.

### Tables
- A cell that a spreadsheet would run as a formula gets a leading `'`, and control characters are replaced.

# Notes

## Open questions
- **How many subscribers are "many", and what is "together"?** For now, an outage takes 5 subscribers of one router who dropped within 5 minutes, and were all offline for a minute. Options change all three. People who switch off one by one at night aren't an outage.
- **Where does a day end?** For now at midnight in America/Sao_Paulo. Brazil has four time zones, so `--zone` changes it.
- **What do the logs look like?** There was no sample, so they're taken to be FreeRADIUS "detail" files.
- **Does every router send Gigawords?** Without them, a counter that falls is taken to have wrapped once. A counter that was reset looks the same, and a second wrap between two reports can't be seen.

## Rules that must always hold
1. A repeated or late report never adds usage twice.
2. A session's daily shares add up exactly to its byte count, and none is negative.
3. A session without a stop record ends at its last report, and is marked incomplete.
4. A counter that overflows loses no usage, and nobody is billed for more than the router counted.
5. An outage covers only time when many subscribers of one router were offline, and nobody is credited twice for the same time.
6. A damaged block is never used or dropped silently, and doesn't spoil the others.

# Notes

## Open questions
- **What should happen to a move whose original date the series doesn't have,** say after a split or a new holiday? Showing it could invent an appointment, and dropping it could lose one. So a call that would show it fails and names the move, and other calls ignore it.
- **Do two series clash if they're in different rooms?** They may share a dentist, so they do, unless the call names a room.
- **Should the server keep a calendar?** The spec has the screens supply everything, so it saves nothing, shares nothing between connections and has no sign-in.

## Rules that must always hold
1. Every appointment in my room and dates appears exactly once, even if it was moved in from elsewhere or its series was split. One that was skipped or moved away doesn't appear.
2. Appointments arrive in time order.
3. My screen never gets more appointments than it asked for.
4. A 09:00 appointment is still at 09:00 after the clocks change. One in an hour that's skipped or repeated happens once.
5. A rule that never gives a date doesn't hold up my other streams, or anyone else's, and its own stream ends.
6. The clash that I'm told about is real and is the first. If I'm told that there's none, there's none.

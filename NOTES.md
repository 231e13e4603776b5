# Notes

## Open questions
- **What is the broadcast server's real API?** SPEC.md gives none, so README.md defines one. Rule 3
  needs two things of it: one revision for the whole schedule, and a log that says how far it's
  complete. With a revision for each hour, two runs could put the same play in different hours.
- **Where do the requests come from?** SPEC.md only reads the hours and the log from the server, so
  the announcements and each community's dialects come from a file.
- **Is the number requested for each dialect, or for all together?** It's taken as the total, which
  exceeds neither reading.
- **May filler music be cut at any second?** It's assumed that the server fades it. Otherwise few
  hours could keep their exact length.

## Rules that must always hold
1. A saved hour is exactly as long as it was, to the second.
2. The news stays where it was, and so does all else that isn't filler or one of our announcements.
3. No play is added that takes aired and scheduled plays past the number requested. A missed play
   is made up, and one that aired is never made up.
4. No announcement is scheduled to end after it expires.
5. No announcement is scheduled in a dialect that its community didn't request.
6. A host's edit is never overwritten by a plan that was made before it.

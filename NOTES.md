# Notes

## Open questions about the spec
- **Is the allotment of polls for each offline device, or for all of them?** Here it's for all of
  them together, and each gets at most one poll in a cycle, so both readings hold.
- **Does a probe flip the bit?** Here it doesn't. It keeps the bit of the request that went
  unanswered, since a flipped bit would confirm an event that the master may never have received.
- **What is a full read?** Here it's every read that the user listed for the device.
- **Which frames?** The spec names no standard, so the format is this package's own.

## Rules that must always hold
1. Only one exchange is open on the link at a time.
2. A command never runs twice. A retry carries the same bit and gets the saved reply.
3. No event is lost, repeated or reordered while both ends keep running. A device drops an event
   only after the next request confirms it.
4. Offline devices never take more than their allotted polls in a cycle.
5. A device is never called fresh on old values, or on values from before it was found to have
   restarted or gone offline.
6. Every command that's accepted ends with exactly one outcome, and that outcome is true.
7. No device, however busy or broken, keeps the others from being polled.

# Representative Council Election

An HTTP service that elects a council from approval ballots by Phragmén's method, with guaranteed
places for regions and disability groups. SPEC.md is the brief, and NOTES.md has the rules.

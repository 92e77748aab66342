# Ensemble tempo peer

A UDP peer that keeps several composers' sequencers on one beat timeline.

// These tests compare all that's printed for a night.

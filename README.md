# Shard Owner Lookup

A UDP server that tells storage clients which machines own a key. SPEC.md describes it.

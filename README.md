# Pilgrim group departure times

A Stet library, with a small command, that shares preferred departure times among pilgrim groups
whose routes use the same walkways.
